// Helpers for examples that send warnings about a fire near Dargo, each in two pieces.

import warncast { Area, Event, Number, Receiver, Urgency }
import ./signal { flip_bits, to_bits }
import ../../station { Label, Message }

pub const home = Area { region: 305, district: 3 }
pub const dargo = "Fire near Dargo. Leave."
pub const garbled = "Fire near Da:go. DEawd."

// With these bits wrong, a block is two bits from another that passes the check.
pub const misleading: List<Int> = [65, 68, 108, 114, 135]

pub fn warning(number: Number, urgency: Urgency = :emergency) -> Message {
  label = Label { region: home.region, number, revision: 1 }
  Message { label, districts: [3], urgency, text: dargo }
}

// Returns one of a message's blocks, with these bits wrong.
pub fn piece(message: Message, index: Int, wrong: [Int] = []) -> List<u8> {
  var bytes = copy station.encode(message)[24 * index..][..24]
  flip_bits(edit bytes, wrong)
  bytes
}

pub fn first(number: Number, wrong: [Int] = []) -> List<u8> { piece(warning(number), 0, wrong) }

pub fn second(number: Number, wrong: [Int] = []) -> List<u8> { piece(warning(number), 1, wrong) }

pub fn whole(numbers: [Number], urgency: Urgency = :emergency) -> List<u8> {
  numbers.flat_map(number => station.encode(warning(number, urgency)))
}

// Returns blocks for another region.
pub fn fillers(count: Size) -> List<u8> {
  station.encode_cancellation(Label { region: 306, number: 0, revision: 0 }).repeat(count)
}

pub fn alert(number: Number, text: Str = dargo) -> Text { "announced {number}.1 {text}" }

pub fn describe(event: Event) -> Text {
  match event {
    :announced(shown) => "announced {shown.number}.{shown.revision} {shown.text}"
    :restored(shown) => "restored {shown.number}.{shown.revision} {shown.text}"
    :corrected(shown) => "corrected {shown.number}.{shown.revision} {shown.text}"
    :withdrawn(gone) => "{gone.reason.name} {gone.number}"
  }
}

// Feeds the bytes at once, and checks that a bit at a time would give the same events.
pub fn hear(edit receiver: Receiver, bytes: [u8]) -> List<Text> {
  var twin = copy receiver, lines = List<Text>(), twin_lines = List<Text>()
  receiver.feed(bytes, event => lines.push(describe(event)))
  for bit in to_bits(bytes) {
    twin.feed_bit(bit, event => twin_lines.push(describe(event)))
  }

  expect lines == twin_lines
  lines
}

pub fn tidy(edit receiver: Receiver, patience: u32) -> List<Text> {
  var lines = List<Text>()
  receiver.drop_stale(event => lines.push(describe(event)), patience)
  lines
}

pub fn listed(receiver: Receiver) -> List<Text> {
  var lines = List<Text>()
  receiver.each_warning(shown => lines.push("{shown.number} {shown.text}"))
  lines
}
