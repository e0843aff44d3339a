// What a receiver says is on the display. Each other subject has a file in test/.

import ./station { Message }
import ./test/helpers/broadcast { bushfire, cancellation, home, label, piece, warning }
import ./test/helpers/display { hear, move_to, on_display, send }

test "the display has only complete warnings, the most urgent first" {
  var receiver = Receiver.new(home)
  _ = send(edit receiver, [warning(1, :advice, "Smoke"), warning(2, :emergency, "Fire")])
  _ = hear(edit receiver, station.encode(warning(3, :emergency, bushfire))[..48])
  _ = send(edit receiver, [warning(4, :watch_and_act, "Flood")])
  expect on_display(receiver) == ["2 Fire", "4 Flood", "1 Smoke"]
}

test "a warning for somewhere else takes no slot" {
  var receiver = Receiver.new(home)
  elsewhere = each(warning(7, districts: [2, 4]), Message {
    ..warning(7),
    label: Label { ..label(7), region: 306 },
  })

  expect send(edit receiver, [elsewhere]).is_empty()
  expect on_display(receiver).is_empty() and not receiver.is_assembling()
}

test "the gap between two revisions can be told from an all clear" {
  var receiver = Receiver.new(home)
  revision = station.encode(warning(7, :emergency, bushfire, revision: 2))
  _ = send(edit receiver, [warning(7, :advice, "Smoke")])
  expect not receiver.is_assembling()
  _ = hear(edit receiver, revision[..24])
  expect on_display(receiver).is_empty() and receiver.is_assembling()
  _ = hear(edit receiver, each(revision, cancellation(label(7, 2))))
  expect not receiver.is_assembling()
}

// A slot that has never been used has this label, urgency and size.
test "a new receiver's slots aren't taken for the lowest warning of region 0" {
  var receiver = Receiver.new(Area { region: 0, district: 0 })
  expect on_display(receiver).is_empty() and not receiver.is_assembling()
  expect move_to(edit receiver, 1).is_empty() and move_to(edit receiver, 0).is_empty()
  lowest = Message {
    label: Label { region: 0, number: 0, revision: 0 },
    districts: [0],
    urgency: :advice,
    text: "A",
  }

  expect hear(edit receiver, piece(lowest, 0, [70])).is_empty()
  expect send(edit receiver, [lowest]) == ["announced 0.0 advice A"]
  expect hear(edit receiver, cancellation(lowest.label)) == ["cancelled 0"]
  expect send(edit receiver, [lowest]).is_empty()
}
