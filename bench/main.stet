// Times a receiver on a week of signal, at 1,200 bits a second.

import random
import warncast { Area, Receiver }
import ../station { Label, Message }

const week_size = 7 * 24 * 3600 * 1200 / 8
const home = Area { region: 305, district: 3 }

fn main() {
  var rng = random.new(1)
  var signal = busiest_week()
  time("clean", signal)

  for _ in 0..week_size * 8 / 100 { signal[rng.below(week_size)] ^= u8(1) << rng.below(8) }
  time("1% of bits wrong", signal)
  time("static", rng.bytes(week_size))
}

// Loops as many warnings as a region can have, each as long as a warning can be.
fn busiest_week() -> List<u8> {
  var pass = List<u8>()
  text = "Fire!".repeat(51)
  for number in 0..64 {
    label = Label { region: home.region, number: u8(number), revision: 1 }
    pass += station.encode(Message { label, districts: [home.district], urgency: :emergency, text })
  }

  List.filled_by(week_size, at => pass[at % pass.size])
}

fn time(name: Str, signal: [u8]) {
  var receiver = Receiver.new(home), alerts = 0
  start = Clock.monotonic()
  receiver.feed(signal, event => { alerts += Int(event is :announced(_)) })
  Console.print("{name}: {alerts} alerts in {Clock.monotonic() - start}")
}
