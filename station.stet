// The sending side, which turns warnings into blocks. A station sends the blocks of all its current
// warnings and cancellations back to back, in any order, and then starts again. A radio doesn't
// need this module.

pub module

import ./block { Heading, Piece, TextSize, max_text_size, piece_size }

must not panic

pub type Region = block.Region
pub type District = block.District
pub type Number = block.Number
pub type Label = block.Label
pub type Urgency = block.Urgency

// One revision of a warning. Whenever anything about it changes, or its number is reused for
// another warning, it needs a higher revision than any that has been sent under that region and
// number.
pub data Message { label: Label, districts: [District], urgency: Urgency, text: Str }

pub type Unsendable = no_districts | no_text | too_long(Size) | unprintable(Size)

Unsendable is Shown {
  fn text(self) -> Text {
    match self {
      :no_districts => "the warning covers no district"
      :no_text => "the warning has no text"
      :too_long(size) => "the text has {size} characters, and only {max_text_size} fit"
      :unprintable(at) => "byte {at} of the text isn't printable ASCII"
    }
  }
}

// Returns the bytes of one pass of a message.
pub fn encode(message: Message) -> List<u8> fails Unsendable {
  claim succeeds == message.is_sendable()
  claim if succeeds and pieces(message) returns cut { is_encoding(result, cut) }

  var output = List<u8>()
  for piece in pieces(message) { output.extend(block.encode(:piece(piece))) }
  output
}

// Returns the bytes of a block that cancels this revision of a warning, and all earlier ones.
pub fn encode_cancellation(label: Label) -> List<u8> {
  claim result == block.encode(:cancellation(label))[..]

  copy block.encode(:cancellation(label))[..]
}

internal fn pieces(message: Message) -> List<Piece> fails Unsendable {
  claim succeeds == message.is_sendable()
  claim if succeeds {
    result.size == message.text.size.ceil_div(12)
      and every index, piece in result { piece.index == index and message.has_piece(piece) }
  }

  var characters = List<Ascii>()
  for at, byte in message.text.bytes {
    invariant characters.size == at
    invariant every done in 0..at {
      characters[done] == message.text[done] and 32 <= characters[done] <= 126
    }

    if not block.is_printable(byte) { fail :unprintable(at) }
    characters.push(byte)
  }

  heading = heading_of(message)
  var output = List<Piece>()
  for index in 0..heading.piece_count() {
    var text: [Ascii; piece_size] = [' '; piece_size]
    for at in 0..piece_size {
      if characters.get(index * piece_size + at) is some(character) { text[at] = character }
    }

    output.push(Piece { heading, index: u8(index), text })
  }

  output
}

fn heading_of(message: Message) -> Heading fails Unsendable {
  claim succeeds == (1 <= message.text.size <= 255 and message.districts.size > 0)
  claim if succeeds { message.has_heading(result) }

  size = message.text.size
  if size == 0 { fail :no_text }
  if size > max_text_size { fail :too_long(size) }
  if message.districts.is_empty() { fail :no_districts }

  var districts = u16(0)
  for district in message.districts { districts |= u16(1) << district }
  Heading { label: message.label, districts, urgency: message.urgency, size: u8(size) }
}

// The claims use these definitions.

internal spec fn Message.is_sendable(self) -> Bool {
  @districts.size > 0 and 1 <= @text.size <= 255 and every byte in @text.bytes { 32 <= byte <= 126 }
}

spec fn Message.has_piece(self, piece: Piece) -> Bool {
  @has_heading(piece.heading)
    and piece.is_cut_from(@text.bytes)
    and block.Block.piece(piece).is_well_formed()
}

spec fn Message.has_heading(self, heading: Heading) -> Bool {
  heading.label == @label
    and heading.urgency == @urgency
    and heading.size == @text.size
    and names_districts(heading.districts, @districts)
}

spec fn names_districts(mask: u16, districts: [District]) -> Bool {
  every district: District { has_bit(mask, district) == districts.has(district) }
}

spec fn is_encoding(bytes: [u8], cut: [Piece]) -> Bool {
  bytes.size == 24 * cut.size and every index, piece in cut {
    bytes[24 * index..24 * index + 24] == block.encode(:piece(piece))[..]
  }
}
