// Examples of when a partly heard message goes quiet, and what it then gives way to.

import warncast { Receiver }
import ./helpers/broadcast { dargo, fillers, first, first_pieces, home, second, warning, whole }
import ./helpers/display { alert, hear, on_display, send }

test "a partly heard emergency gives way to another after five minutes of quiet" {
  var receiver = Receiver.new(home)
  expect hear(edit receiver, first_pieces([1, 2, 3, 4]) + fillers(1872) + whole([5])) == [alert(5)]
}

test "a partly heard emergency doesn't give way a block sooner" {
  var receiver = Receiver.new(home)
  expect hear(edit receiver, first_pieces([1, 2, 3, 4]) + fillers(1871) + whole([5])).is_empty()
  expect hear(edit receiver, first(5)) == [alert(5)]
}

test "a quiet emergency keeps its slot and its pieces against a less urgent warning" {
  var receiver = Receiver.new(home)
  expect hear(edit receiver, first_pieces([1, 2, 3, 4]) + fillers(3000)).is_empty()
  expect hear(edit receiver, whole([5], :watch_and_act)).is_empty()
  expect hear(edit receiver, second(1)) == [alert(1)]
}

test "a quiet message gives way before a warning on the display" {
  var receiver = Receiver.new(home)
  expect hear(edit receiver, whole([1]) + first_pieces([2, 3, 4]) + fillers(2000) + whole([5]))
    == [alert(1), alert(5)]
  expect on_display(receiver).sorted() == ["1 {dargo}", "5 {dargo}"]
}

test "a quiet message gives way to a warning that has been announced before" {
  var receiver = Receiver.new(home)
  expect hear(edit receiver, whole([1]) + first_pieces([2, 3, 4]) + fillers(300) + whole([5, 1]))
    == [alert(1), "displaced 1", alert(5)]
  expect hear(edit receiver, fillers(2000) + whole([1])) == ["restored 1.1 emergency {dargo}"]
  expect on_display(receiver).sorted() == ["1 {dargo}", "5 {dargo}"]
}

test "a quiet message keeps its heading if a station reuses its revision" {
  var receiver = Receiver.new(home)
  expect hear(edit receiver, first(7) + fillers(2000)).is_empty()
  expect send(edit receiver, [warning(7, text: "Reused")]).is_empty()
  expect hear(edit receiver, second(7)) == [alert(7)]
}
