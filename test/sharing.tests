// Examples of who gets a slot when all four are taken. fresh.tests and quiet.tests have those that
// turn on how long a message has waited.

import warncast { Receiver, Urgency }
import ../station
import ./helpers/broadcast {
  bushfire, cancellation, fillers, first, first_pieces, home, label, piece, warning, whole,
}
import ./helpers/display { alert, drop_stale, hear, send }

// Returns a receiver whose slots hold complete warnings 0 to 3, of one piece each.
fn full_receiver(urgencies: [Urgency; 4]) -> Receiver {
  var receiver = Receiver.new(home)
  for number, urgency in urgencies {
    _ = send(edit receiver, [warning(u8(number), urgency, "Held")])
  }

  receiver
}

test "a newcomer displaces a least urgent warning, unless that's more urgent, or equal and fresh" {
  held = [each(Urgency.all), each(Urgency.all), each(Urgency.all), each(Urgency.all)]
  urgency = each(Urgency.all)
  var receiver = full_receiver(held)
  least = try held.find_min_by(other => other.level)
  wait = each(0, 200)
  lines = hear(edit receiver, fillers(wait) + station.encode(warning(9, urgency, "New")))
  if held[least].level > urgency.level or (held[least] == urgency and wait == 0) {
    expect lines.is_empty()
  } else {
    expect lines == ["displaced {least}", alert(9, urgency, "New")]
  }
}

test "an emergency that needs no slot displaces nothing" {
  var receiver = full_receiver([:advice, :advice, :advice, :emergency])
  elsewhere = warning(8, text: "Fire", revision: 2, districts: [4])
  _ = hear(edit receiver, station.encode(elsewhere) + cancellation(label(9)))
  (outdated, cancelled) = (warning(8, text: "Fire"), warning(9, text: "Fire"))
  repeated = warning(3, text: "Held")
  expect send(edit receiver, [each(outdated, cancelled, elsewhere, repeated)]).is_empty()
}

test "an unfinished emergency keeps its slot against advice" {
  var receiver = Receiver.new(home)
  _ = hear(edit receiver, first_pieces([0, 1, 2, 3]))
  expect send(edit receiver, [warning(9, :advice, "Smoke")]).is_empty()
}

test "a revision that lowers its urgency uses the slot that it frees" {
  var receiver = full_receiver([:emergency; 4])
  expect send(edit receiver, [warning(2, :advice, "Easing", revision: 2)])
    == ["revised 2", "announced 2.2 advice Easing"]
}

test "among equals, the warning that was heard longest ago gives way" {
  var receiver = full_receiver([:emergency; 4])
  _ = hear(edit receiver, fillers(200) + station.encode(warning(0, text: "Held")))
  expect hear(edit receiver, whole([9])) == ["displaced 1", alert(9)]
}

test "among equals, a warning that's being collected again gives way before one that's shown" {
  var receiver = Receiver.new(home)
  _ = hear(edit receiver, whole([7, 1, 2, 3]))
  expect drop_stale(edit receiver, 5) == ["stale 7"]
  expect hear(edit receiver, fillers(200) + first(7) + whole([9])) == [alert(9)]
}

test "64 equally urgent warnings are each announced, and then the display settles" {
  texts = List.filled_by(64, number => "This is fire number {number}")
  messages = List.filled_by(64, number => warning(u8(number), text: texts[number]))
  interleaved = [0, 1].flat_map(index => messages.flat_map(message => piece(message, index)))
  var receiver = Receiver.new(home), lines = List<Text>()

  // Four are announced at a time, and they stay fresh for two more passes if there's no wait.
  (wait, passes) = each((200, 16), (0, 46))
  for _ in 0..passes { lines += hear(edit receiver, interleaved + fillers(wait)) }
  expect lines.filter(line => not line.starts_with("displaced")).sorted()
    == messages.map(message => alert(message.label.number, text: message.text)).sorted()
  expect hear(edit receiver, interleaved + fillers(200) + interleaved).is_empty()
}

test "a displaced warning comes back without a second alert" {
  var receiver = full_receiver([:emergency, :advice, :emergency, :emergency])
  advice = station.encode(warning(1, :advice, "Held"))
  expect hear(edit receiver, whole([9]) + advice) == ["displaced 1", alert(9)]
  expect hear(edit receiver, cancellation(label(9)) + advice)
    == ["cancelled 9", "restored 1.1 advice Held"]
}

test "a warning that gets its slot back is restored, and not announced" {
  var receiver = Receiver.new(home)
  smoke = station.encode(warning(9, :advice, "Smoke"))
  _ = hear(edit receiver, smoke)
  for number in 0..4 {
    _ = send(edit receiver, [warning(u8(number), :emergency, bushfire)])
  }

  expect hear(edit receiver, cancellation(label(0, 1)) + smoke)
    == ["cancelled 0", "restored 9.1 advice Smoke"]
}
