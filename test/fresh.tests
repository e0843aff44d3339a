// Examples of how long a warning stays fresh, on a clean signal and on a weak one.

import random
import warncast { Number, Receiver }
import ../station { Message }
import ./helpers/broadcast { dargo, fillers, first, first_pieces, home, second, warning, whole }
import ./helpers/display { alert, drop_stale, feed_bits, hear }
import ./helpers/signal { to_bits, to_bytes }

test "an emergency on the display gives way to another after half a minute" {
  var receiver = Receiver.new(home)
  expect hear(edit receiver, whole([1, 2, 3, 4])) == [alert(1), alert(2), alert(3), alert(4)]
  expect hear(edit receiver, fillers(194) + whole([5])) == ["displaced 1", alert(5)]
}

test "an emergency on the display doesn't give way a block sooner" {
  var receiver = Receiver.new(home)
  expect hear(edit receiver, whole([1, 2, 3, 4])) == [alert(1), alert(2), alert(3), alert(4)]
  expect hear(edit receiver, fillers(193) + first(5)).is_empty()
  expect hear(edit receiver, second(5)) == ["displaced 1"]
  expect hear(edit receiver, first(5)) == [alert(5)]
}

test "a warning that has had its time gives way before a fresh one, even if it has just repeated" {
  var receiver = Receiver.new(home)
  expect hear(edit receiver, whole([1]) + fillers(300) + whole([2, 3, 4]))
    == [alert(1), alert(2), alert(3), alert(4)]
  expect hear(edit receiver, whole([1, 5])) == ["displaced 1", alert(5)]
}

test "a fresh warning gives way to a more urgent one at once" {
  var receiver = Receiver.new(home)
  numbers: [Number; 4] = [1, 2, 3, 4]
  expect hear(edit receiver, whole(numbers, :watch_and_act))
    == numbers.map(number => alert(number, :watch_and_act))
  expect hear(edit receiver, whole([5])) == ["displaced 1", alert(5)]
}

test "a restored warning gets its half a minute again" {
  var receiver = Receiver.new(home)
  _ = hear(edit receiver, whole([1]) + fillers(300))
  expect drop_stale(edit receiver, 0) == ["stale 1"]
  expect hear(edit receiver, first_pieces([2, 3, 4]) + whole([1]))
    == ["restored 1.1 emergency {dargo}"]
  expect hear(edit receiver, fillers(199) + first(5)).is_empty()
  expect hear(edit receiver, first(5)) == ["displaced 1"]
}

// Returns the events that follow four alerts and some zero bits, wherever the bytes begin.
fn events_after(zeros: Size, blocks: [u8], strays: Size) -> List<Text> {
  var receiver = Receiver.new(home)
  bits = List.filled(strays, false) + to_bits(whole([1, 2, 3, 4])) + List.filled(zeros, false)
  lines = hear(edit receiver, to_bytes(bits + to_bits(blocks)))
  expect lines[..4] == [alert(1), alert(2), alert(3), alert(4)]
  copy lines[4..]
}

test "an emergency gives way to a block that ends 38,401 bits after its alert" {
  strays = each(0..8)
  expect events_after(37_057, first(5), strays) == ["displaced 1"]
  expect events_after(37_057, whole([5]), strays) == ["displaced 1", alert(5)]
}

test "an emergency doesn't give way a bit sooner" {
  strays = each(0..8)
  expect events_after(37_056, first(5), strays).is_empty()
  expect events_after(37_056, whole([5]), strays) == ["displaced 1"]
  expect events_after(37_056, whole([5]) + first(5), strays) == ["displaced 1", alert(5)]
}

// Returns the events for some zero bits and then a piece of warning 5.
fn newcomer_after(zeros: Size, edit receiver: Receiver) -> List<Text> {
  feed_bits(edit receiver, List.filled(zeros % 8, false))
    + hear(edit receiver, List.filled(zeros / 8, u8(0)) + first(5))
}

test "a warning that a repair completes is fresh for just as long" {
  var receiver = Receiver.new(home)
  expect hear(edit receiver, first(1) + second(1, [70]) + whole([2, 3, 4]))
    == [alert(1), alert(2), alert(3), alert(4)]
  var twin = copy receiver
  expect newcomer_after(37_056, edit receiver).is_empty()
  expect newcomer_after(37_057, edit twin) == ["displaced 1"]
}

test "a restored warning is fresh for just as long" {
  var receiver = Receiver.new(home)
  expect hear(edit receiver, whole([1]) + fillers(1)) == [alert(1)]
  expect drop_stale(edit receiver, 0) == ["stale 1"]
  expect hear(edit receiver, first_pieces([2, 3, 4]) + whole([1]))
    == ["restored 1.1 emergency {dargo}"]
  var twin = copy receiver
  expect newcomer_after(38_208, edit receiver).is_empty()
  expect newcomer_after(38_209, edit twin) == ["displaced 1"]
}

test "static ends a warning's freshness, but makes nothing quiet or stale" {
  var receiver = Receiver.new(home)
  expect hear(edit receiver, whole([1]) + first_pieces([2, 3, 4])) == [alert(1)]
  expect hear(edit receiver, List.filled(400_000 / 8, u8(0)) + whole([5]))
    == ["displaced 1", alert(5)]
  expect hear(edit receiver, whole([6])).is_empty()
  expect drop_stale(edit receiver, 6).is_empty()
  expect hear(edit receiver, second(2)) == [alert(2)]
}

test "with 2% of bits wrong, four fresh emergencies delay a fifth by at most 32 seconds' signal" {
  var rng = random.new(each(u64(1), 2, 3)), full = Receiver.new(home), empty = Receiver.new(home)
  _ = hear(edit full, whole([1, 2, 3, 4]))
  pass =
    station.encode(Message { ..warning(5), text: "Fire near Dargo.".repeat(10) }) + fillers(111)

  // The radio with free slots tunes in 32 seconds late.
  var heard = 0, full_alerts = 0, empty_alerts = 0
  while empty_alerts == 0 {
    var byte = pass[heard % pass.size]
    for at in 0..8 { byte ^= u8(rng.chance(0.02)) << at }
    full.feed([byte], event => { full_alerts += Int(event is :announced(_)) })
    if heard >= 32 * 1200 / 8 {
      empty.feed([byte], _ => { empty_alerts += 1 })
    }

    heard += 1
  }

  expect full_alerts == 1
}
