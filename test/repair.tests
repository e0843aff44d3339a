// Examples of what's repaired, what isn't, and how a wrong repair is put right.

import warncast { Area, Receiver }
import ../station { Label, Message }
import ./helpers/broadcast {
  cancellation, dargo, fillers, first, garbled, home, label, misleading, piece, second, warning,
  whole,
}
import ./helpers/display { alert, drop_stale, feed, hear, on_display }
import ./helpers/signal { to_bits, to_bytes }

test "a piece with one or two wrong bits is repaired at any position, unless repair is off" {
  wrong: List<Int> = each([70, 150], [0], [32, 63], [160, 191], [70, 100, 150])
  (repair, strays) = (each(true, false), each(0..8))
  var receiver = Receiver.new(home, repair)
  bits = to_bits(first(1)) + List.filled(strays, true) + to_bits(second(1, wrong))
  expected: List<Text> = if repair and wrong.size <= 2 { [alert(1)] } else { [] }
  expect hear(edit receiver, to_bytes(bits)) == expected
}

test "the wrong bits may be any one or two of the 192" {
  var waiting = Receiver.new(home)
  _ = hear(edit waiting, first(1))
  for earlier in 0..192 {
    for later in earlier..192 {
      var receiver = copy waiting
      wrong: List<Int> = if earlier == later { [earlier] } else { [earlier, later] }
      expect feed(edit receiver, second(1, wrong)) == [alert(1)]
    }
  }
}

test "only an intact piece starts a message" {
  var receiver = Receiver.new(home)
  expect hear(edit receiver, first(1, [70]) + second(1, [70])).is_empty()
  expect not receiver.is_assembling()
  expect hear(edit receiver, second(1)).is_empty()
  expect hear(edit receiver, first(1, [70])) == [alert(1)]
  expect hear(edit receiver, first(1)).is_empty()
}

test "a damaged cancellation or revision does nothing, even if it bears the old heading" {
  var receiver = Receiver.new(home)
  revision = warning(1, text: "Fire near Dargo. Hurry.", revision: 2)
  disguised = piece(revision, 1, [31, 32])
  expect disguised[..8] == second(1)[..8]
  expect hear(edit receiver, first(1) + cancellation(label(1), [170]) + disguised).is_empty()
  expect hear(edit receiver, second(1, [70])) == [alert(1)]
}

test "a damaged piece displaces nothing" {
  var receiver = Receiver.new(home)
  expect hear(edit receiver, whole([1, 2, 3, 4], :watch_and_act))
    == [1, 2, 3, 4].map(number => alert(u8(number), :watch_and_act))
  expect hear(edit receiver, first(5, [70])).is_empty()
  expect hear(edit receiver, second(5)) == ["displaced 1"]
  expect hear(edit receiver, first(5, [70])) == [alert(5)]
}

test "the first intact copy corrects a wrong repair, and stays" {
  var receiver = Receiver.new(home)
  expect hear(edit receiver, first(1) + second(1, misleading)) == [alert(1, text: garbled)]
  expect hear(edit receiver, second(1, [70])).is_empty()
  expect hear(edit receiver, second(1)) == ["corrected 1.1 emergency {dargo}"]
  expect hear(edit receiver, second(1) + second(1, misleading + [143, 188])).is_empty()
  expect on_display(receiver) == ["1 {dargo}"]
}

test "a repair counts as a block and as hearing its message, and other damaged pieces don't" {
  var receiver = Receiver.new(home)
  signal = whole([2]) + first(1) + first(1, [70]) + second(1, [70]) + second(1, [70])
  expect hear(edit receiver, signal) == [alert(2), alert(1)]
  expect drop_stale(edit receiver, 2).is_empty()
  expect drop_stale(edit receiver, 1) == ["stale 2"]
  expect drop_stale(edit receiver, 0).is_empty()
  expect hear(edit receiver, first(2) + second(2, [70])) == ["restored 2.1 emergency {dargo}"]
}

test "a corrected warning keeps its place in the list, and isn't fresh for any longer" {
  var receiver = Receiver.new(home)
  wait = each(192, 193)
  expect hear(edit receiver, first(1) + second(1, misleading) + whole([2, 3, 4]))
    == [alert(1, text: garbled), alert(2), alert(3), alert(4)]
  expect hear(edit receiver, fillers(wait) + second(1)) == ["corrected 1.1 emergency {dargo}"]
  expect on_display(receiver) == [1, 2, 3, 4].map(number => "{number} {dargo}")
  expected: List<Text> = if wait == 193 { ["displaced 1"] } else { [] }
  expect hear(edit receiver, first(5)) == expected
}

test "a wrong repair in an incomplete message is put right with no event" {
  var receiver = Receiver.new(home)
  long = warning(1, text: "Fire near Dargo. Leave. Go east.")
  expect hear(edit receiver, piece(long, 0) + piece(long, 1, misleading) + piece(long, 1))
    .is_empty()
  expect hear(edit receiver, piece(long, 2)) == [alert(1, text: long.text)]
}

test "a quiet message is repaired, but not one that has been dropped" {
  var receiver = Receiver.new(home)
  expect hear(edit receiver, first(1) + first(2) + fillers(2000)).is_empty()
  expect drop_stale(edit receiver, 2000).is_empty()
  expect hear(edit receiver, second(1, [70]) + second(2, [70])) == [alert(2)]
}

// These two are crafted so that piece 10 of the first, read ten bits late, is two bits from piece 1
// of the second.
const far_text = "DSLZWRUTPNIY".repeat(15) + "..."
const near_text = "M1i]IUQA9%d^".repeat(6)

const far = Message {
  label: Label { region: 228, number: 21, revision: 50_113 },
  districts: [2, 4, 6, 7, 8, 9, 11, 13, 14],
  urgency: :emergency,
  text: far_text,
}

const near = Message {
  label: Label { region: 348, number: 15, revision: 1455 },
  districts: [0, 1, 2, 4, 5, 7, 8, 9, 12, 14],
  urgency: :advice,
  text: near_text,
}

fn all_but(message: Message, index: Int) -> List<u8> {
  var bytes = station.encode(message)
  bytes.remove_range(24 * index, 24 * index + 24)
  bytes
}

test "a piece is repaired even if it ends ten bits after an intact block" {
  bits = to_bits(piece(far, 10)) + to_bits(piece(near, 1, [59, 176]))[182..]
  expect to_bytes(bits[10..]) == piece(near, 1, [59, 176])
  var receiver = Receiver.new(Area { region: 348, district: 2 })
  other = Message { ..near, label: Label { ..near.label, number: 1 } }
  _ = hear(edit receiver, all_but(near, 1) + station.encode(other))
  expect hear(edit receiver, to_bytes(List.filled(each(0..8), false) + bits))
    == ["announced 15.1455 advice {near.text}"]

  // Both were counted, and the repair came second.
  expect drop_stale(edit receiver, 2).is_empty()
  expect drop_stale(edit receiver, 1) == ["stale 1"]
  expect drop_stale(edit receiver, 0).is_empty()
}

test "an intact block is heard even if it ends ten bits after a repaired piece" {
  bits = to_bits(piece(far, 10))[..10] + to_bits(piece(near, 1))
  expect to_bytes(bits[..192]) == piece(far, 10, [69, 186])
  var receiver = Receiver.new(Area { region: 228, district: 2 })
  _ = hear(edit receiver, all_but(far, 10))
  expect hear(edit receiver, to_bytes(List.filled(each(0..8), false) + bits))
    == ["announced 21.50113 emergency {far.text}"]
  expect drop_stale(edit receiver, 1).is_empty()
  expect drop_stale(edit receiver, 0) == ["stale 21"]
}
