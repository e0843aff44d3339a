// Measures how long a listener who tunes in with a free slot waits for an emergency, with repair on
// and off.

import warncast { Receiver }
import ./setup { home, median, minutes, waits_for_alert }

const listeners = 1000

fn main() {
  for (name, error_rate) in [("none", 0.0), ("0.5%", 0.005), ("1%", 0.01), ("2%", 0.02)] {
    for repair in [false, true] {
      waits = waits_for_alert(Receiver.new(home, repair), error_rate, listeners)
      (half, most) = (minutes(median(waits)), minutes(waits[listeners * 9 / 10]))
      Console.print("{name} wrong, repair {repair}: half within {half}, nine in ten within {most}")
    }
  }
}
