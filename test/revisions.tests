// Examples of how pieces make one revision of a warning, and how it's replaced or cancelled.

import warncast { Receiver }
import ../station { Label, Message }
import ./helpers/reference { framed }
import ./helpers/broadcast { cancellation, first, home, label, piece, second, warning, whole }
import ./helpers/display { alert, hear, on_display, send }

// Two revisions of two pieces each. Any mixture of them would make sense, and be wrong.
const earlier = warning(7, text: "Fire: north. Go south.")
const later = warning(7, text: "Fire: south. Go north.", revision: 2)

test "a warning is announced, revised and cancelled" {
  var receiver = Receiver.new(home)
  expect send(edit receiver, [warning(7, :advice, "Smoke")]) == ["announced 7.1 advice Smoke"]
  expect send(edit receiver, [warning(7, :emergency, "Go", revision: 2)])
    == ["revised 7", "announced 7.2 emergency Go"]
  expect hear(edit receiver, cancellation(label(7, 2))) == ["cancelled 7"]
  expect on_display(receiver).is_empty()
}

test "pieces from different passes make a warning, which is announced once" {
  var receiver = Receiver.new(home)
  expect hear(edit receiver, second(7) + second(7)).is_empty()
  expect hear(edit receiver, first(7)) == [alert(7)]
  expect hear(edit receiver, whole([7, 7])).is_empty()
}

test "a piece's padding may be any printable character, and isn't part of the text" {
  var receiver = Receiver.new(home)
  padded = framed(concat([second(1)[..19], "!"]))
  expect hear(edit receiver, first(1) + padded) == [alert(1)]
  expect hear(edit receiver, second(1)).is_empty()
}

test "revisions aren't mixed, and a late piece of the old one is ignored" {
  var receiver = Receiver.new(home)
  mixture = piece(earlier, 0) + piece(later, 1) + piece(earlier, 1) + piece(earlier, 0)
  expect hear(edit receiver, mixture).is_empty()
  expect hear(edit receiver, piece(later, 0)) == [alert(7, text: later.text, revision: 2)]
}

test "a revision's first piece withdraws the old text" {
  var receiver = Receiver.new(home)
  _ = send(edit receiver, [earlier])
  expect hear(edit receiver, piece(later, 0)) == ["revised 7"]
  expect hear(edit receiver, piece(later, 1)) == [alert(7, text: later.text, revision: 2)]
}

test "a revision that no longer covers the listener withdraws the warning" {
  var receiver = Receiver.new(home)
  _ = send(edit receiver, [earlier])
  expect send(edit receiver, [Message { ..later, districts: [4] }, earlier]) == ["revised 7"]
}

test "a revision that covers no district withdraws the warning, and takes no slot" {
  var receiver = Receiver.new(home)
  expect hear(edit receiver, whole([1])) == [alert(1)]
  nowhere = framed(piece(warning(1, revision: 2), 0, [45])[..20])  // Bit 45 is district 3.
  expect hear(edit receiver, nowhere) == ["revised 1"]
  expect on_display(receiver).is_empty() and not receiver.is_assembling()
  expect hear(edit receiver, whole([1])).is_empty()
}

test "a cancelled warning stays away, until its number is used for a higher revision" {
  var receiver = Receiver.new(home)
  _ = send(edit receiver, [earlier])
  ending = cancellation(label(7, each(1, 2)))
  expect hear(edit receiver, ending + ending) == ["cancelled 7"]
  expect send(edit receiver, [earlier]).is_empty()
  expect hear(edit receiver, station.encode(warning(7, text: "Flood", revision: 3)) + ending)
    == [alert(7, text: "Flood", revision: 3)]
}

test "a cancellation stops a warning that's partly heard, or not yet heard" {
  var receiver = Receiver.new(home)
  expect hear(edit receiver, first(7).repeat(each(0, 1)) + cancellation(label(7)) + whole([7]))
    .is_empty()
}

test "the same number in another region is another warning" {
  var receiver = Receiver.new(home)
  _ = send(edit receiver, [earlier])
  other = Label { region: 306, number: 7, revision: 9 }
  expect send(edit receiver, [Message { ..earlier, label: other }]).is_empty()
  expect hear(edit receiver, cancellation(other)).is_empty()
}

test "revisions run from 0 to 65,535, may skip, and don't wrap" {
  var receiver = Receiver.new(home)
  lowest = warning(63, text: "lowest", revision: 0)
  highest = warning(63, text: "highest", revision: 65_535)
  expect send(edit receiver, [lowest, highest, lowest])
    == ["announced 63.0 emergency lowest", "revised 63", "announced 63.65535 emergency highest"]
}
