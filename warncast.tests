import codec
import random
import ./station { Message }
import ./test/helpers/broadcast {
  bushfire, cancellation, dargo, fillers, first, first_pieces, home, label, piece, second, warning,
  whole,
}
import ./test/helpers/display {
  alert, describe, drop_stale, feed, feed_bits, hear, on_display, send,
}
import ./test/helpers/footprint { size_of }
import ./test/helpers/signal { to_bits, to_bytes }

test "a warning is announced, revised and cancelled" {
  var receiver = Receiver.new(home)
  expect send(edit receiver, [warning(7, :advice, "Smoke")]) == ["announced 7.1 advice Smoke"]
  expect send(edit receiver, [warning(7, :emergency, "Go", revision: 2)])
    == ["revised 7", "announced 7.2 emergency Go"]
  expect hear(edit receiver, cancellation(label(7, 2))) == ["cancelled 7"]
  expect on_display(receiver).is_empty()
}

test "a listener can tune in at any bit of the loop" {
  pass = to_bits(station.encode(warning(7, :emergency, "Grass fire. Leave now.")))
  for start in 0..pass.size {
    var receiver = Receiver.new(home)
    expect hear(edit receiver, to_bytes(pass[start..] + pass))
      == ["announced 7.1 emergency Grass fire. Leave now."]
  }
}

// The second noise passes the check together with the first 20 bytes of the block.
test "noise that passes the check doesn't hide the block that it overlaps" {
  noise = each("64356a26", "64356a27")
  signal = try codec.from_hex("{noise}26238000800461404c65617665206e6f772e2020873c2019")
  var receiver = Receiver.new(home)
  expect hear(edit receiver, signal) == ["announced 7.1 emergency Leave now."]
}

test "a block that lost its last bit doesn't hide the block that finishes it" {
  smoke = to_bits(station.encode(warning(6, :advice, "Smoke")))
  leave = to_bits(station.encode(warning(7, :emergency, "Go")))
  expect smoke[191] == leave[0]
  var receiver = Receiver.new(home)
  expect hear(edit receiver, to_bytes(smoke[..191] + leave))
    == ["announced 6.1 advice Smoke", "announced 7.1 emergency Go"]
}

test "bits and bytes can be mixed" (start: u8, size: u8) {
  bits = to_bits(station.encode(warning(7, :emergency, bushfire)))
  end = Int(start) + 8 * Int(size % 100)
  var receiver = Receiver.new(home)
  var lines = feed_bits(edit receiver, bits[..start])
  lines += feed(edit receiver, to_bytes(bits[start..end]))
  lines += feed_bits(edit receiver, bits[end..])
  expect lines == ["announced 7.1 emergency {bushfire}"]
}

test "a warning gets through when only one piece survives each pass" {
  // It takes three wrong bits to lose a piece that could be repaired.
  (repair, damage) = each((false, u8(0b1)), (true, u8(0b111)))
  var receiver = Receiver.new(home, repair)
  for survivor in [4, 0, 5, 2, 1, 3] {
    expect on_display(receiver).is_empty()
    var pass = station.encode(warning(7, :emergency, bushfire))
    for index in 0..6 {
      if index != survivor { pass[24 * index + 10] ^= damage }
    }

    expect hear(edit receiver, pass).size == Int(survivor == 3)
  }

  expect on_display(receiver) == ["7 {bushfire}"]
}

test "the display has only complete warnings, the most urgent first" {
  var receiver = Receiver.new(home)
  _ = send(edit receiver, [warning(1, :advice, "Smoke"), warning(2, :emergency, "Fire")])
  _ = hear(edit receiver, station.encode(warning(3, :emergency, bushfire))[..48])
  _ = send(edit receiver, [warning(4, :watch_and_act, "Flood")])
  expect on_display(receiver) == ["2 Fire", "4 Flood", "1 Smoke"]
}

test "a warning that gets its slot back is restored, and not announced" {
  var receiver = Receiver.new(home)
  smoke = station.encode(warning(9, :advice, "Smoke"))
  _ = hear(edit receiver, smoke)
  for number in 0..4 {
    _ = send(edit receiver, [warning(u8(number), :emergency, bushfire)])
  }

  expect hear(edit receiver, cancellation(label(0, 1)) + smoke)
    == ["cancelled 0", "restored 9.1 advice Smoke"]
}

test "static changes nothing" {
  var receiver = Receiver.new(home), rng = random.new(1)
  _ = send(edit receiver, [warning(7, :emergency, bushfire)])
  expect hear(edit receiver, rng.bytes(100_000)).is_empty()
  expect on_display(receiver) == ["7 {bushfire}"]
}

test "warnings that have left the loop are dropped, which makes room for less urgent ones" {
  var receiver = Receiver.new(home)
  for number in 0..4 {
    _ = send(edit receiver, [warning(u8(number), :emergency, "Fire")])
  }

  pass = [warning(2, :emergency, "Fire"), warning(9, :advice, "Smoke")]
  for _ in 0..6 { expect send(edit receiver, pass).is_empty() }
  expect drop_stale(edit receiver, 10) == ["stale 0", "stale 1", "stale 3"]
  expect send(edit receiver, pass) == ["announced 9.1 advice Smoke"]
  expect send(edit receiver, [warning(0, :emergency, "Fire")]) == ["restored 0.1 emergency Fire"]
}

test "partly heard messages that have left the loop are dropped silently, and make room" {
  var receiver = Receiver.new(home)
  for number in 0..4 {
    _ = hear(edit receiver, piece(warning(u8(number), :emergency, bushfire), 0))
  }

  leave = station.encode(warning(9, :emergency, "Go"))
  expect hear(edit receiver, leave).is_empty() and receiver.is_assembling()
  expect drop_stale(edit receiver, 0).is_empty()
  expect not receiver.is_assembling()
  expect hear(edit receiver, leave) == ["announced 9.1 emergency Go"]
}

test "by default, a warning is stale after an hour of clean signal, and no sooner" {
  var receiver = Receiver.new(home), lines = List<Text>()
  other = cancellation(label(9, 1))
  hour_size = 3600 * 1200 / 8
  _ = send(edit receiver, [warning(7, :emergency, bushfire)])
  _ = hear(edit receiver, other.repeat(hour_size / other.size))
  receiver.drop_stale(event => lines.push(describe(event)))
  expect lines.is_empty()
  _ = hear(edit receiver, other)
  receiver.drop_stale(event => lines.push(describe(event)))
  expect lines == ["stale 7"]
}

test "losing the station doesn't make a warning stale" {
  var receiver = Receiver.new(home), rng = random.new(1)
  _ = send(edit receiver, [warning(7, :emergency, bushfire)])
  _ = hear(edit receiver, rng.bytes(10_000))
  expect drop_stale(edit receiver, 0).is_empty()
}

test "the gap between two revisions can be told from an all clear" {
  var receiver = Receiver.new(home)
  revision = station.encode(warning(7, :emergency, bushfire, revision: 2))
  _ = send(edit receiver, [warning(7, :advice, "Smoke")])
  expect not receiver.is_assembling()
  _ = hear(edit receiver, revision[..24])
  expect on_display(receiver).is_empty() and receiver.is_assembling()
  _ = hear(edit receiver, each(revision, cancellation(label(7, 2))))
  expect not receiver.is_assembling()
}

test "a partly heard emergency gives way to another after five minutes of quiet" {
  var receiver = Receiver.new(home)
  expect hear(edit receiver, first_pieces([1, 2, 3, 4]) + fillers(1872) + whole([5])) == [alert(5)]
}

test "a partly heard emergency doesn't give way a block sooner" {
  var receiver = Receiver.new(home)
  expect hear(edit receiver, first_pieces([1, 2, 3, 4]) + fillers(1871) + whole([5])).is_empty()
  expect hear(edit receiver, first(5)) == [alert(5)]
}

test "a quiet emergency keeps its slot and its pieces against a less urgent warning" {
  var receiver = Receiver.new(home)
  expect hear(edit receiver, first_pieces([1, 2, 3, 4]) + fillers(3000)).is_empty()
  expect hear(edit receiver, whole([5], :watch_and_act)).is_empty()
  expect hear(edit receiver, second(1)) == [alert(1)]
}

test "a quiet message gives way before a warning on the display" {
  var receiver = Receiver.new(home)
  expect hear(edit receiver, whole([1]) + first_pieces([2, 3, 4]) + fillers(2000) + whole([5]))
    == [alert(1), alert(5)]
  expect on_display(receiver).sorted() == ["1 {dargo}", "5 {dargo}"]
}

test "a quiet message gives way to a warning that has been announced before" {
  var receiver = Receiver.new(home)
  expect hear(edit receiver, whole([1]) + first_pieces([2, 3, 4]) + fillers(300) + whole([5, 1]))
    == [alert(1), "displaced 1", alert(5)]
  expect hear(edit receiver, fillers(2000) + whole([1])) == ["restored 1.1 emergency {dargo}"]
  expect on_display(receiver).sorted() == ["1 {dargo}", "5 {dargo}"]
}

test "an emergency on the display gives way to another after half a minute" {
  var receiver = Receiver.new(home)
  expect hear(edit receiver, whole([1, 2, 3, 4])) == [alert(1), alert(2), alert(3), alert(4)]
  expect hear(edit receiver, fillers(194) + whole([5])) == ["displaced 1", alert(5)]
}

test "an emergency on the display doesn't give way a block sooner" {
  var receiver = Receiver.new(home)
  expect hear(edit receiver, whole([1, 2, 3, 4])) == [alert(1), alert(2), alert(3), alert(4)]
  expect hear(edit receiver, fillers(193) + first(5)).is_empty()
  expect hear(edit receiver, second(5)) == ["displaced 1"]
  expect hear(edit receiver, first(5)) == [alert(5)]
}

test "a warning that has had its time gives way before a fresh one, even if it has just repeated" {
  var receiver = Receiver.new(home)
  expect hear(edit receiver, whole([1]) + fillers(300) + whole([2, 3, 4]))
    == [alert(1), alert(2), alert(3), alert(4)]
  expect hear(edit receiver, whole([1, 5])) == ["displaced 1", alert(5)]
}

test "a fresh warning gives way to a more urgent one at once" {
  var receiver = Receiver.new(home)
  numbers: [Number; 4] = [1, 2, 3, 4]
  expect hear(edit receiver, whole(numbers, :watch_and_act))
    == numbers.map(number => alert(number, :watch_and_act))
  expect hear(edit receiver, whole([5])) == ["displaced 1", alert(5)]
}

test "a restored warning gets its half a minute again" {
  var receiver = Receiver.new(home)
  _ = hear(edit receiver, whole([1]) + fillers(300))
  expect drop_stale(edit receiver, 0) == ["stale 1"]
  expect hear(edit receiver, first_pieces([2, 3, 4]) + whole([1]))
    == ["restored 1.1 emergency {dargo}"]
  expect hear(edit receiver, fillers(199) + first(5)).is_empty()
  expect hear(edit receiver, first(5)) == ["displaced 1"]
}

// Returns a line of ones that drops to 0 for 128 bits.
fn dropout() -> List<u8> { concat([[u8(255); 24], [u8(0); 16], [u8(255); 24]]) }

test "a dropout cancels nothing, in any region that a radio can be given" {
  for candidate in 0..=2048 {
    region = Region.of(candidate) else continue
    var receiver = Receiver.new(Area { region, district: 3 })
    var message = Message {
      label: Label { region, number: 63, revision: 1 },
      districts: [3],
      urgency: :emergency,
      text: "Go",
    }

    expect hear(edit receiver, station.encode(message) + dropout())
      == ["announced 63.1 emergency Go"]
    message.label.revision = 2
    expect hear(edit receiver, station.encode(message))
      == ["revised 63", "announced 63.2 emergency Go"]
  }
}

test "a dropout doesn't count as a block" {
  var receiver = Receiver.new(home)
  expect hear(edit receiver, whole([1]) + dropout()) == [alert(1)]
  expect drop_stale(edit receiver, 0).is_empty()
  expect hear(edit receiver, fillers(1)).is_empty()
  expect drop_stale(edit receiver, 0) == ["stale 1"]
}

// Any block, for any region, would make the warning stale. A longer fault than these never has both
// of its ends in one block.
test "no dropout or burst on a steady line is taken for a block" {
  (level, size) = (each(false, true), each(0..=192))
  steady = List.filled(192, level)
  var receiver = Receiver.new(home)
  _ = hear(edit receiver, whole([1]))
  expect hear(edit receiver, to_bytes(steady + List.filled(size, not level) + steady)).is_empty()
  expect drop_stale(edit receiver, 0).is_empty()
}

test "a receiver and the check's tables take under two kilobytes" {
  table_size = 480  // check.tests measures this.
  expect size_of(Receiver.new(home)) + table_size < 2000
  expect size_of(Receiver.new(home)) == 1480  // README.md gives this figure.
}
