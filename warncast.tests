// What a receiver says is on the display. Each other subject has a file in test/.

import ./station { Message }
import ./test/helpers/broadcast { bushfire, cancellation, home, label, warning }
import ./test/helpers/display { hear, on_display, send }

test "the display has only complete warnings, the most urgent first" {
  var receiver = Receiver.new(home)
  _ = send(edit receiver, [warning(1, :advice, "Smoke"), warning(2, :emergency, "Fire")])
  _ = hear(edit receiver, station.encode(warning(3, :emergency, bushfire))[..48])
  _ = send(edit receiver, [warning(4, :watch_and_act, "Flood")])
  expect on_display(receiver) == ["2 Fire", "4 Flood", "1 Smoke"]
}

test "a warning for somewhere else takes no slot" {
  var receiver = Receiver.new(home)
  elsewhere = each(warning(7, districts: [2, 4]), Message {
    ..warning(7),
    label: Label { ..label(7), region: 306 },
  })

  expect send(edit receiver, [elsewhere]).is_empty()
  expect on_display(receiver).is_empty() and not receiver.is_assembling()
}

test "the gap between two revisions can be told from an all clear" {
  var receiver = Receiver.new(home)
  revision = station.encode(warning(7, :emergency, bushfire, revision: 2))
  _ = send(edit receiver, [warning(7, :advice, "Smoke")])
  expect not receiver.is_assembling()
  _ = hear(edit receiver, revision[..24])
  expect on_display(receiver).is_empty() and receiver.is_assembling()
  _ = hear(edit receiver, each(revision, cancellation(label(7, 2))))
  expect not receiver.is_assembling()
}
