// Measures what a weak signal does to fresh, quiet and stale, and to a warning that's often
// revised. Repair is on. waits.stet measures the wait with a free slot, in the same way.

import random
import warncast { Number, Receiver }
import ./setup { Radio, emergency, home, loop_of, median, minutes, waits_for_alert }

fn main() {
  others: [Number; 4] = [2, 3, 4, 5]
  fresh = after_hearing(others.flat_map(number => emergency(number)))
  half_heard = after_hearing(others.flat_map(number => copy emergency(number)[..24 * 7]))

  for (name, error_rate) in [("clean", 0.0), ("1% wrong", 0.01), ("2% wrong", 0.02)] {
    // The longer waits have fewer listeners, since each takes hours of signal.
    for (slots, receiver, listeners) in [("fresh", fresh, 1000), ("half heard", half_heard, 101)] {
      wait = minutes(median(waits_for_alert(receiver, error_rate, listeners)))
      Console.print("{name}: an alert takes {wait} when the slots are {slots}")
    }

    var rng = random.new(1)
    wait = minutes(median(List.filled_by(5, _ => wait_for_stale(error_rate, edit rng))))
    Console.print("{name}: a warning that has left the air is dropped after {wait}")
    Console.print("{name}: {follow_revisions(error_rate, edit rng)}")
  }
}

// Returns a receiver that has heard these blocks cleanly.
fn after_hearing(blocks: [u8]) -> Receiver {
  var receiver = Receiver.new(home)
  receiver.feed(blocks, _ => {})
  receiver
}

fn wait_for_stale(error_rate: F64, edit rng: random.Rng) -> Int {
  var radio = Radio.new(after_hearing(emergency(1)), [], error_rate, edit rng), is_dropped = false
  while not is_dropped {
    radio.hear_a_second(edit rng, _ => {})
    radio.receiver.drop_stale(_ => { is_dropped = true })
  }

  radio.seconds()
}

fn follow_revisions(error_rate: F64, edit rng: random.Rng) -> Text {
  revisions = 1000
  var radio = Radio.new(Receiver.new(home), [], error_rate, edit rng), alerts = 0, seconds_shown = 0
  for revision in 0..revisions {
    radio.on_air = loop_of(emergency(1, u16(revision)))
    for _ in 0..5 * 60 {
      radio.hear_a_second(edit rng, event => { alerts += Int(event is :announced(_)) })
      radio.receiver.each_warning(_ => { seconds_shown += 1 })
    }
  }

  "of {revisions} revisions five minutes apart, {revisions - alerts} were never announced, and "
    + "there was text for {100 * seconds_shown / radio.seconds()}% of the time"
}
