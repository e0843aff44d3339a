// The sending side, which turns warnings into blocks. A station sends the blocks of all its current
// warnings and cancellations back to back, in any order, and then starts again. A radio doesn't
// need this module.

pub module

import ./block { Heading, Piece, TextSize, max_text_size, piece_size }

must not panic

pub type Region = block.Region
pub type District = block.District
pub type Number = block.Number
pub type Label = block.Label
pub type Urgency = block.Urgency

// One revision of a warning. Whenever anything about it changes, or its number is reused for
// another warning, it needs a higher revision than any that has been sent under that region and
// number.
pub data Message { label: Label, districts: [District], urgency: Urgency, text: Str }

pub type Unsendable = no_districts | no_text | too_long(Size) | unprintable(Size)

Unsendable is Shown {
  fn text(self) -> Text {
    match self {
      :no_districts => "the warning covers no district"
      :no_text => "the warning has no text"
      :too_long(size) => "the text has {size} characters, and only {max_text_size} fit"
      :unprintable(at) => "byte {at} of the text isn't printable ASCII"
    }
  }
}

// Returns the bytes of one pass of a message.
pub fn encode(message: Message) -> List<u8> fails Unsendable {
  var output = List<u8>()
  for piece in pieces(message) { output.extend(block.encode(:piece(piece))) }
  output
}

// Returns the bytes of a block that cancels this revision of a warning, and all earlier ones.
pub fn encode_cancellation(label: Label) -> List<u8> { copy block.encode(:cancellation(label))[..] }

internal fn pieces(message: Message) -> List<Piece> fails Unsendable {
  var characters = List<Ascii>()
  for at, byte in message.text.bytes {
    if not block.is_printable(byte) { fail :unprintable(at) }
    characters.push(byte)
  }

  heading = heading_of(message)
  var output = List<Piece>()
  for index in 0..heading.piece_count() {
    var text: [Ascii; piece_size] = [' '; piece_size]
    for at in 0..piece_size {
      if characters.get(index * piece_size + at) is some(character) { text[at] = character }
    }

    output.push(Piece { heading, index: u8(index), text })
  }

  output
}

fn heading_of(message: Message) -> Heading fails Unsendable {
  size = message.text.size
  if size == 0 { fail :no_text }
  if size > max_text_size { fail :too_long(size) }
  if message.districts.is_empty() { fail :no_districts }

  var districts = u16(0)
  for district in message.districts { districts |= u16(1) << district }
  Heading { label: message.label, districts, urgency: message.urgency, size: u8(size) }
}
