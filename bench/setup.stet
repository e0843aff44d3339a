// What the benchmarks share: an emergency, a station's loop, and a radio that hears it with noise.

import random
import warncast { Area, Event, Number, Receiver }
import ../station { Label, Message }

pub const bits_per_second = 1200
pub const home = Area { region: 305, district: 3 }

const loop_size = 20 * bits_per_second / 8
const usual_text = "Fire near Dargo.".repeat(10)

// Returns one pass of an emergency, which has 160 characters unless it's given a text.
pub fn emergency(number: Number, revision: u16 = 1, text: Str = usual_text) -> List<u8> {
  label = Label { region: home.region, number, revision }
  station.encode(Message { label, districts: [home.district], urgency: :emergency, text })
}

// Returns one pass of a 20-second loop. The rest of it is for another region.
pub fn loop_of(blocks: [u8]) -> List<u8> {
  filler = station.encode_cancellation(Label { region: 306, number: 0, revision: 0 })
  blocks + filler.repeat((loop_size - blocks.size) / filler.size)
}

// `on_air` is one pass of the loop. Each of its bits goes wrong independently.
pub type Radio {
  pub receiver: Receiver,
  pub on_air: List<u8>,
  error_rate: F64,
  start: Int,
  bits_heard: Int = 0,
}

// Tunes in at any bit of a loop that has these blocks.
pub fn Radio.new(receiver: Receiver, blocks: [u8], error_rate: F64, edit rng: random.Rng) -> Radio {
  Radio { receiver, on_air: loop_of(blocks), error_rate, start: rng.below(8 * loop_size) }
}

pub fn Radio.seconds(self) -> Int { @bits_heard / bits_per_second }

pub fn Radio.hear_a_second(edit self, edit rng: random.Rng, report: fn(Event)) {
  for _ in 0..bits_per_second { @hear_a_bit(edit rng, report) }
}

fn Radio.hear_a_bit(edit self, edit rng: random.Rng, report: fn(Event)) {
  at = (@start + @bits_heard) % (8 * loop_size)
  sent = (@on_air[at / 8] >> (7 - at % 8)) & 1 == 1
  @receiver.feed_bit(sent != rng.chance(@error_rate), report)
  @bits_heard += 1
}

// Returns how many whole seconds each listener waits for an emergency to be announced, the shortest
// wait first. Each tunes in with a copy of this receiver.
pub fn waits_for_alert(receiver: Receiver, error_rate: F64, listeners: Int) -> List<Int> {
  var rng = random.new(1), waits = List<Int>()
  for _ in 0..listeners {
    var radio = Radio.new(receiver, emergency(1), error_rate, edit rng), is_announced = false
    while not is_announced {
      radio.hear_a_bit(edit rng, event => {
        if event is :announced(_) { is_announced = true }
      })
    }

    waits.push(radio.seconds())
  }

  waits.sorted()
}

pub fn median(waits: [Int]) -> Int { waits.sorted()[waits.size / 2] }

pub fn minutes(seconds: Int) -> Text { "{seconds / 60}:{(seconds % 60).zero_pad(2)}" }
