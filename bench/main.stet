// Times a receiver on a week of signal, at 1,200 bits a second.

import random
import warncast { Receiver }
import ./setup { bits_per_second, emergency, home }

const week_size = 7 * 24 * 3600 * bits_per_second / 8

fn main() {
  var rng = random.new(1)
  busiest = week_of(warnings: 64, pieces: 22)
  time("clean", busiest)
  time("1% of bits wrong", damaged(busiest, 1, edit rng))
  time("static", rng.bytes(week_size))

  // Their last pieces are never sent, so there's always a gap to fill.
  unfinished = week_of(warnings: 4, pieces: 21)
  for percent in [1, 2] {
    time("four incomplete, {percent}% of bits wrong", damaged(unfinished, percent, edit rng))
  }
}

// Loops the first pieces of some warnings, each as long as a warning can be.
fn week_of(warnings: Int, pieces: Int) -> List<u8> {
  var pass = List<u8>()
  text = "Fire!".repeat(51)
  for number in 0..warnings {
    pass.extend(emergency(u8(number), text: text)[..24 * pieces])
  }

  List.filled_by(week_size, at => pass[at % pass.size])
}

// Flips bits ahead of time, so that making the noise isn't timed.
fn damaged(take signal: List<u8>, percent: Int, edit rng: random.Rng) -> List<u8> {
  for _ in 0..week_size * 8 * percent / 100 {
    signal[rng.below(week_size)] ^= u8(1) << rng.below(8)
  }

  signal
}

fn time(name: Str, signal: [u8]) {
  for repair in [false, true] {
    var receiver = Receiver.new(home, repair), alerts = 0
    start = Clock.monotonic()
    receiver.feed(signal, event => { alerts += Int(event is :announced(_)) })
    Console.print("{name}, repair {repair}: {alerts} alerts in {Clock.monotonic() - start}")
  }
}
