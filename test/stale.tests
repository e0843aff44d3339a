// Examples of what `drop_stale` drops, and when.

import random
import warncast { Receiver }
import ../station { Message }
import ./helpers/broadcast { bushfire, cancellation, fillers, home, label, piece, warning }
import ./helpers/display { alert, describe, drop_stale, hear, send }

test "warnings that have left the loop are dropped, which makes room for less urgent ones" {
  var receiver = Receiver.new(home)
  for number in 0..4 {
    _ = send(edit receiver, [warning(u8(number), :emergency, "Fire")])
  }

  pass = [warning(2, :emergency, "Fire"), warning(9, :advice, "Smoke")]
  for _ in 0..6 { expect send(edit receiver, pass).is_empty() }
  expect drop_stale(edit receiver, 10) == ["stale 0", "stale 1", "stale 3"]
  expect send(edit receiver, pass) == ["announced 9.1 advice Smoke"]
  expect send(edit receiver, [warning(0, :emergency, "Fire")]) == ["restored 0.1 emergency Fire"]
}

test "partly heard messages that have left the loop are dropped silently, and make room" {
  var receiver = Receiver.new(home)
  for number in 0..4 {
    _ = hear(edit receiver, piece(warning(u8(number), :emergency, bushfire), 0))
  }

  leave = station.encode(warning(9, :emergency, "Go"))
  expect hear(edit receiver, leave).is_empty() and receiver.is_assembling()
  expect drop_stale(edit receiver, 0).is_empty()
  expect not receiver.is_assembling()
  expect hear(edit receiver, leave) == ["announced 9.1 emergency Go"]
}

test "by default, a warning is stale after an hour of clean signal, and no sooner" {
  var receiver = Receiver.new(home), lines = List<Text>()
  other = cancellation(label(9, 1))
  hour_size = 3600 * 1200 / 8
  _ = send(edit receiver, [warning(7, :emergency, bushfire)])
  _ = hear(edit receiver, other.repeat(hour_size / other.size))
  receiver.drop_stale(event => lines.push(describe(event)))
  expect lines.is_empty()
  _ = hear(edit receiver, other)
  receiver.drop_stale(event => lines.push(describe(event)))
  expect lines == ["stale 7"]
}

test "losing the station doesn't make a warning stale" {
  var receiver = Receiver.new(home), rng = random.new(1)
  _ = send(edit receiver, [warning(7, :emergency, bushfire)])
  _ = hear(edit receiver, rng.bytes(10_000))
  expect drop_stale(edit receiver, 0).is_empty()
}

test "only a piece with the slot's own heading keeps its message from going stale" {
  var receiver = Receiver.new(home)
  held = warning(7, districts: [3, 4])
  _ = send(edit receiver, [held])
  other = each(
    Message { ..held, districts: [3] },
    Message { ..held, urgency: :advice },
    Message { ..held, text: "Fire." },
    Message { ..held, label: label(7, 0) },
    Message { ..held, label: label(8) },
  )

  _ = hear(edit receiver, piece(other, 0))
  expect drop_stale(edit receiver, 0) == ["stale 7"]
}

test "stale warnings aren't dropped in order of urgency, and the longest patience drops none" {
  var receiver = Receiver.new(home)
  expect send(edit receiver, [warning(1, :advice), warning(2), warning(3, :watch_and_act)])
    == [alert(1, :advice), alert(2), alert(3, :watch_and_act)]
  expect hear(edit receiver, fillers(1)).is_empty()
  expect drop_stale(edit receiver, 4_294_967_295).is_empty()
  expect drop_stale(edit receiver, 0) == ["stale 1", "stale 2", "stale 3"]
}
