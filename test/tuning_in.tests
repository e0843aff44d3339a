// Examples of finding the blocks that survive, wherever they start and whatever is beside them.

import codec
import random
import warncast { Receiver }
import ../station
import ./helpers/broadcast { bushfire, home, warning }
import ./helpers/display { feed, feed_bits, hear, on_display, send }
import ./helpers/signal { to_bits, to_bytes }

test "a listener can tune in at any bit of the loop" {
  pass = to_bits(station.encode(warning(7, :emergency, "Grass fire. Leave now.")))
  for start in 0..pass.size {
    var receiver = Receiver.new(home)
    expect hear(edit receiver, to_bytes(pass[start..] + pass))
      == ["announced 7.1 emergency Grass fire. Leave now."]
  }
}

// The second noise passes the check together with the first 20 bytes of the block.
test "noise that passes the check doesn't hide the block that it overlaps" {
  noise = each("64356a26", "64356a27")
  signal = try codec.from_hex("{noise}26238000800461404c65617665206e6f772e2020873c2019")
  var receiver = Receiver.new(home)
  expect hear(edit receiver, signal) == ["announced 7.1 emergency Leave now."]
}

test "a block that lost its last bit doesn't hide the block that finishes it" {
  smoke = to_bits(station.encode(warning(6, :advice, "Smoke")))
  leave = to_bits(station.encode(warning(7, :emergency, "Go")))
  expect smoke[191] == leave[0]
  var receiver = Receiver.new(home)
  expect hear(edit receiver, to_bytes(smoke[..191] + leave))
    == ["announced 6.1 advice Smoke", "announced 7.1 emergency Go"]
}

test "bits and bytes can be mixed" (start: u8, size: u8) {
  bits = to_bits(station.encode(warning(7, :emergency, bushfire)))
  end = Int(start) + 8 * Int(size % 100)
  var receiver = Receiver.new(home)
  var lines = feed_bits(edit receiver, bits[..start])
  lines += feed(edit receiver, to_bytes(bits[start..end]))
  lines += feed_bits(edit receiver, bits[end..])
  expect lines == ["announced 7.1 emergency {bushfire}"]
}

test "a warning gets through when only one piece survives each pass" {
  // It takes three wrong bits to lose a piece that could be repaired.
  (repair, damage) = each((false, u8(0b1)), (true, u8(0b111)))
  var receiver = Receiver.new(home, repair)
  for survivor in [4, 0, 5, 2, 1, 3] {
    expect on_display(receiver).is_empty()
    var pass = station.encode(warning(7, :emergency, bushfire))
    for index in 0..6 {
      if index != survivor { pass[24 * index + 10] ^= damage }
    }

    expect hear(edit receiver, pass).size == Int(survivor == 3)
  }

  expect on_display(receiver) == ["7 {bushfire}"]
}

test "static changes nothing" {
  var receiver = Receiver.new(home), rng = random.new(1)
  _ = send(edit receiver, [warning(7, :emergency, bushfire)])
  expect hear(edit receiver, rng.bytes(100_000)).is_empty()
  expect on_display(receiver) == ["7 {bushfire}"]
}
