// Examples of what's repaired, what isn't, and how a wrong repair is put right.

import warncast { Area, Event, Number, Receiver, Urgency }
import ../signal { flip_bits, to_bits, to_bytes }
import ../station { Label, Message }
import ./helpers {
  alert, dargo, describe, fillers, first, garbled, hear, home, listed, misleading, piece, second,
  tidy, warning, whole,
}

test "a piece with one or two wrong bits is repaired at any position, unless repair is off" {
  wrong: List<Int> = each([70, 150], [0], [32, 63], [160, 191], [70, 100, 150])
  (repair, strays) = (each(true, false), each(0..8))
  var receiver = Receiver.new(home, repair)
  bits = to_bits(first(1)) + List.filled(strays, true) + to_bits(second(1, wrong))
  expected: List<Text> = if repair and wrong.size <= 2 { [alert(1)] } else { [] }
  expect hear(edit receiver, to_bytes(bits)) == expected
}

test "the wrong bits may be any one or two of the 192" {
  var waiting = Receiver.new(home)
  _ = hear(edit waiting, first(1))
  for earlier in 0..192 {
    for later in earlier..192 {
      var receiver = copy waiting, lines = List<Text>()
      wrong: List<Int> = if earlier == later { [earlier] } else { [earlier, later] }
      receiver.feed(second(1, wrong), event => lines.push(describe(event)))
      expect lines == [alert(1)]
    }
  }
}

test "only an intact piece starts a message" {
  var receiver = Receiver.new(home)
  expect hear(edit receiver, first(1, [70]) + second(1, [70])).is_empty()
  expect not receiver.is_assembling()
  expect hear(edit receiver, second(1)).is_empty()
  expect hear(edit receiver, first(1, [70])) == [alert(1)]
  expect hear(edit receiver, first(1)).is_empty()
}

test "a damaged cancellation or revision does nothing, even if it bears the old heading" {
  var receiver = Receiver.new(home), cancellation = station.encode_cancellation(warning(1).label)
  flip_bits(edit cancellation, [170])
  var revision = Message { ..warning(1), text: "Fire near Dargo. Hurry." }
  revision.label.revision = 2
  disguised = piece(revision, 1, [31, 32])
  expect disguised[..8] == second(1)[..8]
  expect hear(edit receiver, first(1) + cancellation + disguised).is_empty()
  expect hear(edit receiver, second(1, [70])) == [alert(1)]
}

test "a damaged piece displaces nothing" {
  var receiver = Receiver.new(home)
  expect hear(edit receiver, whole([1, 2, 3, 4], :watch_and_act))
    == [alert(1), alert(2), alert(3), alert(4)]
  expect hear(edit receiver, first(5, [70])).is_empty()
  expect hear(edit receiver, second(5)) == ["displaced 1"]
  expect hear(edit receiver, first(5, [70])) == [alert(5)]
}

test "the first intact copy corrects a wrong repair, and stays" {
  var receiver = Receiver.new(home)
  expect hear(edit receiver, first(1) + second(1, misleading)) == [alert(1, garbled)]
  expect hear(edit receiver, second(1, [70])).is_empty()
  expect hear(edit receiver, second(1)) == ["corrected 1.1 {dargo}"]
  expect hear(edit receiver, second(1) + second(1, misleading + [143, 188])).is_empty()
  expect listed(receiver) == ["1 {dargo}"]
}

test "a repair counts as a block and as hearing its message, and other damaged pieces don't" {
  var receiver = Receiver.new(home)
  signal = whole([2]) + first(1) + first(1, [70]) + second(1, [70]) + second(1, [70])
  expect hear(edit receiver, signal) == [alert(2), alert(1)]
  expect tidy(edit receiver, 2).is_empty()
  expect tidy(edit receiver, 1) == ["stale 2"]
  expect tidy(edit receiver, 0).is_empty()
  expect hear(edit receiver, first(2) + second(2, [70])) == ["restored 2.1 {dargo}"]
}

test "a corrected warning keeps its place in the list, and isn't fresh for any longer" {
  var receiver = Receiver.new(home)
  wait = each(192, 193)
  expect hear(edit receiver, first(1) + second(1, misleading) + whole([2, 3, 4]))
    == [alert(1, garbled), alert(2), alert(3), alert(4)]
  expect hear(edit receiver, fillers(wait) + second(1)) == ["corrected 1.1 {dargo}"]
  expect listed(receiver) == [1, 2, 3, 4].map(number => "{number} {dargo}")
  expected: List<Text> = if wait == 193 { ["displaced 1"] } else { [] }
  expect hear(edit receiver, first(5)) == expected
}

test "a wrong repair in an incomplete message is put right with no event" {
  var receiver = Receiver.new(home)
  long = Message { ..warning(1), text: "Fire near Dargo. Leave. Go east." }
  expect hear(edit receiver, piece(long, 0) + piece(long, 1, misleading) + piece(long, 1))
    .is_empty()
  expect hear(edit receiver, piece(long, 2)) == [alert(1, long.text)]
}

test "a quiet message is repaired, but not one that has been dropped" {
  var receiver = Receiver.new(home)
  expect hear(edit receiver, first(1) + first(2) + fillers(2000)).is_empty()
  expect tidy(edit receiver, 2000).is_empty()
  expect hear(edit receiver, second(1, [70]) + second(2, [70])) == [alert(2)]
}

// A block that starts with a 1 and is followed by a 1 passes the check again one bit later, once
// bits 31 and 159 are flipped. These are crafted so that the first piece of one then reads as the
// first piece of the other.
const far = Message {
  label: Label { region: 1176, number: 33, revision: 1 },
  districts: [2, 15],
  urgency: :advice,
  text: "44264422642 4",
}

const near = Message { ..warning(2, :watch_and_act), text: "hhdlhhddlhdA, and so on..." }

test "a piece is repaired even if it ends a bit after an intact block" {
  bits = to_bits(piece(far, 0)) + [true]
  expect to_bytes(bits[1..]) == piece(near, 0, [31, 159])
  var receiver = Receiver.new(home)
  _ = hear(edit receiver, piece(near, 1) + piece(near, 2) + whole([1]))
  expect hear(edit receiver, to_bytes(List.filled(each(0..8), false) + bits))
    == [alert(2, near.text)]

  // Both were counted, and the repair came second.
  expect tidy(edit receiver, 2).is_empty()
  expect tidy(edit receiver, 1) == ["stale 1"]
  expect tidy(edit receiver, 0).is_empty()
}

test "an intact block is heard even if it ends a bit after a repaired piece" {
  bits = [true] + to_bits(piece(near, 0))
  expect to_bytes(bits[..192]) == piece(far, 0, [32, 160])
  var receiver = Receiver.new(Area { region: 1176, district: 2 })
  _ = hear(edit receiver, piece(far, 1))
  expect hear(edit receiver, to_bytes(List.filled(each(0..8), false) + bits))
    == [alert(33, far.text)]
  expect tidy(edit receiver, 1).is_empty()
  expect tidy(edit receiver, 0) == ["stale 33"]
}
