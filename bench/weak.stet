// Measures what a weak signal does to fresh, quiet and stale, and to a warning that's often
// revised. Repair is on, the loop takes 20 seconds, and each emergency has 160 characters.

import random
import warncast { Area, Event, Number, Receiver }
import ../station { Label, Message }

const second_size = 1200 / 8
const loop_size = 20 * second_size
const home = Area { region: 305, district: 3 }

// `on_air` is one pass of the loop.
type Radio { receiver: Receiver, on_air: List<u8>, at: Size, error_rate: F64, seconds: Int = 0 }

fn main() {
  others: [Number; 4] = [1, 2, 3, 4]
  starts = [
    ("free", List<u8>()),
    ("fresh", others.flat_map(number => emergency(number))),
    ("half heard", others.flat_map(number => copy emergency(number)[..24 * 7])),
  ]

  for (name, error_rate) in [("clean", 0.0), ("1% wrong", 0.01), ("2% wrong", 0.02)] {
    var rng = random.new(1)
    for (slots, before) in starts {
      var waits = List<Int>()
      for _ in 0..201 { waits.push(wait_for_alert(before, error_rate, edit rng)) }
      Console.print("{name}: an alert takes {median(waits)} when the slots are {slots}")
    }

    var waits = List<Int>()
    for _ in 0..5 { waits.push(wait_for_stale(error_rate, edit rng)) }
    Console.print("{name}: a warning that has left the air is dropped after {median(waits)}")
    Console.print("{name}: {follow_revisions(error_rate, edit rng)}")
  }
}

fn emergency(number: Number, revision: u16 = 1) -> List<u8> {
  label = Label { region: home.region, number, revision }
  text = "Fire near Dargo.".repeat(10)
  station.encode(Message { label, districts: [home.district], urgency: :emergency, text })
}

// The rest of the loop is for another region.
fn padded(blocks: [u8]) -> List<u8> {
  filler = station.encode_cancellation(Label { region: 306, number: 0, revision: 0 })
  blocks + filler.repeat((loop_size - blocks.size) / filler.size)
}

// The radio hears `before` cleanly, and then tunes in anywhere in a loop that doesn't have it.
fn Radio.new(before: [u8], blocks: [u8], error_rate: F64, edit rng: random.Rng) -> Radio {
  var receiver = Receiver.new(home)
  receiver.feed(before, _ => {})
  Radio { receiver, on_air: padded(blocks), at: rng.below(loop_size), error_rate }
}

fn Radio.hear_a_second(edit self, edit rng: random.Rng, report: fn(Event)) {
  for _ in 0..second_size {
    var byte = @on_air[@at]
    for bit in 0..8 { byte ^= u8(rng.chance(@error_rate)) << bit }
    @receiver.feed([byte], report)
    @at = (@at + 1) % loop_size
  }

  @seconds += 1
}

fn wait_for_alert(before: [u8], error_rate: F64, edit rng: random.Rng) -> Int {
  var radio = Radio.new(before, emergency(5), error_rate, edit rng), is_announced = false
  while not is_announced {
    radio.hear_a_second(edit rng, event => {
      if event is :announced(_) { is_announced = true }
    })
  }

  radio.seconds
}

fn wait_for_stale(error_rate: F64, edit rng: random.Rng) -> Int {
  var radio = Radio.new(emergency(1), [], error_rate, edit rng), is_dropped = false
  while not is_dropped {
    radio.hear_a_second(edit rng, _ => {})
    radio.receiver.drop_stale(_ => { is_dropped = true })
  }

  radio.seconds
}

fn follow_revisions(error_rate: F64, edit rng: random.Rng) -> Text {
  revisions = 1000
  var radio = Radio.new([], [], error_rate, edit rng), alerts = 0, seconds_shown = 0
  for revision in 0..revisions {
    radio.on_air = padded(emergency(1, u16(revision)))
    for _ in 0..5 * 60 {
      radio.hear_a_second(edit rng, event => { alerts += Int(event is :announced(_)) })
      radio.receiver.each_warning(_ => { seconds_shown += 1 })
    }
  }

  "of {revisions} revisions five minutes apart, {revisions - alerts} were never announced, and "
    + "there was text for {100 * seconds_shown / radio.seconds}% of the time"
}

fn median(waits: [Int]) -> Text {
  seconds = waits.sorted()[waits.size / 2]
  "{seconds / 60}:{(seconds % 60).zero_pad(2)}"
}
