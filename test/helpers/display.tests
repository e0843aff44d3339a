// Makes each call of a receiver, and returns a line for each thing that the display is told.

import warncast { District, Event, Number, Receiver, Urgency, Warning }
import ../../station { Message }
import ./broadcast { dargo }
import ./signal { to_bits }

pub fn describe(event: Event) -> Text {
  match event {
    :announced(shown) => "announced {details(shown)}"
    :restored(shown) => "restored {details(shown)}"
    :corrected(shown) => "corrected {details(shown)}"
    :withdrawn(gone) => "{gone.reason.name} {gone.number}"
  }
}

fn details(shown: Warning) -> Text {
  "{shown.number}.{shown.revision} {shown.urgency.name} {shown.text}"
}

// Returns the line to expect when a warning is announced.
pub fn alert(
  number: Number,
  urgency: Urgency = :emergency,
  text: Str = dargo,
  revision: u16 = 1,
) -> Text {
  describe(:announced(Warning { number, revision, urgency, text }))
}

// Feeds the bytes at once, and checks that a bit at a time would give the same events.
pub fn hear(edit receiver: Receiver, bytes: [u8]) -> List<Text> {
  var twin = copy receiver
  lines = feed(edit receiver, bytes)
  expect lines == feed_bits(edit twin, to_bits(bytes))
  lines
}

// Hears one pass of these messages.
pub fn send(edit receiver: Receiver, messages: [Message]) -> List<Text> {
  hear(edit receiver, messages.flat_map(message => station.encode(message)))
}

// Use `hear` instead, unless the test is about how bits are fed, or would be too slow.
pub fn feed(edit receiver: Receiver, bytes: [u8]) -> List<Text> {
  var lines = List<Text>()
  receiver.feed(bytes, event => lines.push(describe(event)))
  lines
}

pub fn feed_bits(edit receiver: Receiver, bits: [Bool]) -> List<Text> {
  var lines = List<Text>()
  for bit in bits { receiver.feed_bit(bit, event => lines.push(describe(event))) }
  lines
}

pub fn drop_stale(edit receiver: Receiver, patience: u32) -> List<Text> {
  var lines = List<Text>()
  receiver.drop_stale(event => lines.push(describe(event)), patience)
  lines
}

pub fn move_to(edit receiver: Receiver, district: District) -> List<Text> {
  var lines = List<Text>()
  receiver.move_to(district, event => lines.push(describe(event)))
  lines
}

pub fn on_display(receiver: Receiver) -> List<Text> {
  var lines = List<Text>()
  receiver.each_warning(shown => lines.push("{shown.number} {shown.text}"))
  lines
}
