// Measures how long a listener who tunes in waits for a 160-character emergency in a 20-second
// loop, with repair on and off.

import random
import warncast { Area, Receiver }
import ../station { Label, Message }

const bits_per_second = 1200
const loop_size = 20 * bits_per_second / 8
const listeners = 1000
const home = Area { region: 305, district: 3 }

fn main() {
  pass = one_pass()
  for (name, error_rate) in [("0.5%", 0.005), ("1%", 0.01), ("2%", 0.02)] {
    for repair in [false, true] {
      var rng = random.new(1)
      waits = List.filled_by(listeners, _ => wait(pass, error_rate, repair, edit rng)).sorted()
      (median, long) = (minutes(waits[listeners / 2]), minutes(waits[listeners * 9 / 10]))
      Console.print(
        "{name} wrong, repair {repair}: half within {median}, nine in ten within {long}"
      )
    }
  }
}

// The rest of the loop is for another region.
fn one_pass() -> List<u8> {
  var pass = station.encode(Message {
    label: Label { region: home.region, number: 1, revision: 1 },
    districts: [home.district],
    urgency: :emergency,
    text: "Fire near Dargo.".repeat(10),
  })

  filler = station.encode_cancellation(Label { region: 306, number: 0, revision: 0 })
  while pass.size < loop_size { pass += filler }
  pass
}

// Returns how many seconds it takes for the warning to be announced.
fn wait(pass: [u8], error_rate: F64, repair: Bool, edit rng: random.Rng) -> Int {
  var receiver = Receiver.new(home, repair), is_announced = false, heard = 0
  start = rng.below(8 * loop_size)
  while not is_announced {
    at = (start + heard) % (8 * loop_size)
    sent = (pass[at / 8] >> (7 - at % 8)) & 1 == 1
    receiver.feed_bit(sent != rng.chance(error_rate), event => {
      if event is :announced(_) { is_announced = true }
    })

    heard += 1
  }

  heard / bits_per_second
}

fn minutes(seconds: Int) -> Text { "{seconds / 60}:{(seconds % 60).zero_pad(2)}" }
