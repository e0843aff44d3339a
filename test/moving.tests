// Examples of what a move to another district keeps, drops and picks up.

import warncast { Receiver, Urgency }
import ./helpers/broadcast {
  cancellation, dargo, fillers, first, garbled, home, label, misleading, piece, second, warning,
  whole,
}
import ./helpers/display { alert, drop_stale, feed_bits, hear, move_to, on_display, send }
import ./helpers/signal { to_bits }

test "a move withdraws just the warnings that don't cover the new district" {
  var receiver = Receiver.new(home)
  expect send(edit receiver, [warning(1), warning(2, districts: [3, 4])]) == [alert(1), alert(2)]
  expect move_to(edit receiver, 4) == ["moved 1"]
  expect on_display(receiver) == ["2 {dargo}"]
  expect send(edit receiver, [warning(1)]).is_empty()
}

test "the new district's warnings are collected from the pieces that arrive after the move" {
  var receiver = Receiver.new(home)
  ahead = warning(1, districts: [0])
  expect send(edit receiver, [ahead]).is_empty()
  expect move_to(edit receiver, 0).is_empty()
  expect not receiver.is_assembling()
  expect hear(edit receiver, piece(ahead, 1)).is_empty()
  expect hear(edit receiver, piece(ahead, 0)) == [alert(1)]
}

test "a partly heard message is kept or silently dropped, and repair stays on or off" {
  repair = each(true, false)
  var receiver = Receiver.new(home, repair)
  both = warning(2, districts: [3, 4])
  expect hear(edit receiver, first(1) + piece(both, 0)).is_empty()
  expect move_to(edit receiver, 4).is_empty()
  expect hear(edit receiver, second(1, [70]) + second(1)).is_empty()
  expected: List<Text> = if repair { [alert(2)] } else { [] }
  expect hear(edit receiver, piece(both, 1, [70])) == expected
  expect receiver.is_assembling() == not repair
}

test "staying put does nothing, and a move withdraws the most urgent warning first" {
  var receiver = Receiver.new(home)
  expect send(edit receiver, [warning(1, :advice), warning(2), warning(3, :watch_and_act)])
    == [alert(1, :advice), alert(2), alert(3, :watch_and_act)]
  expect move_to(edit receiver, 3).is_empty()
  expect move_to(edit receiver, 15) == ["moved 2", "moved 3", "moved 1"]
}

test "warnings are withdrawn in the order that they were listed, whatever their urgencies" {
  var receiver = Receiver.new(home), expected = List<Text>()
  for number in [9, 2, 63, 0] {
    _ = send(edit receiver, [warning(u8(number), each(Urgency.all))])
  }

  receiver.each_warning(shown => expected.push("moved {shown.number}"))
  expect expected.size == 4
  expect move_to(edit receiver, 4) == expected
}

test "a block that's partway in is judged by the district at its last bit" {
  var receiver = Receiver.new(home)
  ahead = warning(1, districts: [4])
  (bits, before) = (to_bits(piece(ahead, 0)), each(0..=192))
  expect feed_bits(edit receiver, bits[..before]).is_empty()
  expect move_to(edit receiver, 4).is_empty()
  expect feed_bits(edit receiver, bits[before..]).is_empty()
  expected: List<Text> = if before < 192 { [alert(1)] } else { [] }
  expect hear(edit receiver, piece(ahead, 1)) == expected
}

test "a wrong repair is still put right after a move" {
  var receiver = Receiver.new(home)
  both = warning(1, districts: [3, 4])
  expect hear(edit receiver, piece(both, 0) + piece(both, 1, misleading))
    == [alert(1, text: garbled)]
  expect move_to(edit receiver, 4).is_empty()
  expect hear(edit receiver, piece(both, 1)) == ["corrected 1.1 emergency {dargo}"]
}

test "a warning is fresh for just as long across a move" {
  var receiver = Receiver.new(home)
  expect send(edit receiver, [1, 2, 3, 4].map(number => warning(u8(number), districts: [3, 4])))
    == [alert(1), alert(2), alert(3), alert(4)]
  expect hear(edit receiver, fillers(193)).is_empty()
  expect move_to(edit receiver, 4).is_empty()
  expect hear(edit receiver, piece(warning(5, districts: [3, 4]), 0)).is_empty()
  expect hear(edit receiver, piece(warning(5, districts: [3, 4]), 1)) == ["displaced 1"]
}

test "a warning goes stale just as soon across a move" {
  var receiver = Receiver.new(home)
  expect send(edit receiver, [warning(1, districts: [3, 4])]) == [alert(1)]
  expect hear(edit receiver, fillers(10)).is_empty()
  expect move_to(edit receiver, 4).is_empty()
  expect drop_stale(edit receiver, 10).is_empty()
  expect drop_stale(edit receiver, 9) == ["stale 1"]
}

test "a slot that a move frees can go to a less urgent warning" {
  var receiver = Receiver.new(home)
  ahead = warning(5, :advice, districts: [4])
  shared = [2, 3, 4].map(number => warning(u8(number), districts: [3, 4]))
  expect send(edit receiver, [warning(1)] + shared + [ahead])
    == [alert(1), alert(2), alert(3), alert(4)]
  expect move_to(edit receiver, 4) == ["moved 1"]
  expect send(edit receiver, [ahead]) == [alert(5, :advice)]
}

test "a listener who comes back collects a warning again, with no second alert" {
  var receiver = Receiver.new(home)
  expect hear(edit receiver, whole([1]) + first(2)) == [alert(1)]
  expect move_to(edit receiver, 4) == ["moved 1"]
  expect move_to(edit receiver, 3).is_empty()
  expect hear(edit receiver, second(1) + second(2)).is_empty()
  expect hear(edit receiver, first(1) + first(2)) == ["restored 1.1 emergency {dargo}", alert(2)]
}

test "a move doesn't bring back a warning that was revised or cancelled, wherever that was heard" {
  var receiver = Receiver.new(home)
  ending = each(cancellation(label(1, 2)), piece(warning(1, revision: 2), 0))
  expect move_to(edit receiver, each(3, 4)).is_empty()
  expect hear(edit receiver, ending).is_empty()
  expect move_to(edit receiver, 4).is_empty()
  expect move_to(edit receiver, 3).is_empty()
  expect hear(edit receiver, whole([1])).is_empty()
}

test "a slot that a move has emptied isn't emptied again" {
  var receiver = Receiver.new(home)
  expect hear(edit receiver, whole([1]) + first(2)) == [alert(1)]
  expect move_to(edit receiver, 4) == ["moved 1"]
  expect hear(edit receiver, fillers(1)).is_empty()
  expect drop_stale(edit receiver, 0).is_empty()
  expect move_to(edit receiver, 5).is_empty()
  expect on_display(receiver).is_empty() and not receiver.is_assembling()
}
