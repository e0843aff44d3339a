// The format of a block: 24 bytes, sent highest bit first, with nothing to mark where it starts.
//
//   11 bits  region, from 0 to 1,023
//    6 bits  the warning's number within that region
//   16 bits  its revision
//   16 bits  the districts that it covers, with district 0 in the lowest bit
//    2 bits  1 for advice, 2 for watch and act, 3 for an emergency, or 0 for a cancellation
//    8 bits  how many characters the whole text has
//    5 bits  which piece of the text this is, from 0
//   96 bits  12 characters of printable ASCII. The last piece is padded with spaces
//   32 bits  the CRC-32/BZIP2 of all of the above
//
// A cancellation has only zeros between its revision and its check.
//
// Every block repeats the whole heading. That costs a third of the air time, but a piece then means
// the same whichever of its neighbors were lost.

part proofs/block

import hint
import ./check

must not panic

pub const frame_size = check.window_bits / 8
pub const piece_size = 12
pub const max_text_size = 255
pub const max_pieces = (max_text_size + piece_size - 1) / piece_size
pub const number_count = 64

const text_start = 8
const check_start = text_start + piece_size

// A block as it's sent.
pub type Frame = [u8; frame_size]

// Regions from 1024 up are reserved, so that every block starts with a 0. One that started with a 1
// would pass the check again a bit later, with just two bits wrong. And a line of ones that drops
// to 0 for 128 bits passes it too, and would be a cancellation in region 2047.
pub type Region = u16 where it < 1024

pub type District = u8 where it < 16
pub type Number = u8 where it < number_count
pub type TextSize = u8 where it >= 1
pub type PieceIndex = u8 where it < max_pieces

// The three levels of the Australian Warning System. A higher level is more urgent.
pub table Urgency | level: u8 | title: Str {
  advice          | 1         | "Advice"
  watch_and_act   | 2         | "Watch and Act"
  emergency       | 3         | "Emergency Warning"
}

// Where a listener is.
pub data Area { region: Region, district: District }

// Names one revision of one warning.
pub data Label { region: Region, number: Number, revision: u16 }

// What all the pieces of a message have in common.
pub data Heading { label: Label, districts: u16, urgency: Urgency, size: TextSize }

pub data Piece { heading: Heading, index: PieceIndex, text: [Ascii; piece_size] }

pub type Block = piece(Piece) | cancellation(Label)

// Whether a block passed the check as it came, or had one or two bits flipped to make it pass.
pub type Condition = intact | repaired

pub fn Block.label(self) -> Label {
  match self {
    :piece(piece) => piece.heading.label
    :cancellation(label) => label
  }
}

pub fn Heading.covers(self, area: Area) -> Bool {
  claim result == (@label.region == area.region and @districts & (u16(1) << area.district) != 0)

  @label.region == area.region and (@districts >> area.district) & 1 == 1
}

pub fn Heading.piece_count(self) -> Int {
  claim 12 * (result - 1) < @size <= 12 * result

  (Int(@size) + piece_size - 1) / piece_size
}

// Returns the character at a position in the whole text, if it's in this piece.
pub spec fn Piece.character(self, at: Int) -> Ascii? {
  if at >= 0 and at / piece_size == @index { @text[at % piece_size] } else { none }
}

pub spec fn Piece.is_cut_from(self, text: [u8]) -> Bool {
  text.size == @heading.size and every at in 0..text.size {
    if @character(at) is some(character) { character == text[at] }
  }
}

pub fn is_printable(byte: u8) -> Bool { byte is ' '..='~' }

pub fn encode(block: Block) -> Frame {
  claim spells(result, block) and check.is_sound(result)

  var frame = [u8(0); frame_size]
  match block {
    :cancellation(label) => frame.store_be64(0, label.bits())
    :piece(piece) => {
      frame.store_be64(0, piece.heading.bits() | u64(piece.index))
      for at, character in piece.text { frame[text_start + at] = character }
    }
  }

  frame.store_be32(check_start, check.checksum(frame[..check_start]))
  frame
}

// Reads a frame that has passed the check, or returns none if it breaks the format. Noise passes
// the check once in 2^32 bits, which is every six weeks at 1,200 bits a second, so this has to be
// strict: a false revision would hide the real ones.
pub fn decode(frame: Frame) -> Block? {
  claim if result is some(block) { block.is_well_formed() and spells(frame, block) }
  claim every block: Block {
    if block.is_well_formed() and spells(frame, block) { result == block }
  }

  hint.no_inline()  // Or its locals would stay on the stack while a frame is repaired.
  bits = frame.load_be64(0)
  body = frame[text_start..check_start]
  label = try Label.from_bits(bits)
  if bits == label.bits() and body.all(byte => byte == 0) { return :cancellation(label) }

  heading = try Heading.from_bits(bits)
  index = u8(bits & 31)
  if index >= heading.piece_count() { return none }

  var text: [Ascii; piece_size] = [' '; piece_size]
  for at, byte in body {
    if not is_printable(byte) { return none }
    text[at] = byte
  }

  :piece(Piece { heading, index, text })
}

// Puts right one or two wrong bits in a frame, and returns the piece that it then holds.
pub fn repair(frame: Frame) -> Piece? {
  claim if result is some(piece) { piece.is_near(frame) }
  claim if result is some(piece) {
    may_be_for(frame.load_be64(0), piece.heading.label.region)
      and may_bear(frame.load_be64(0), piece.heading)
  }

  var mended = frame
  if not check.mend(edit mended) { return none }
  :piece(piece) = (try decode(mended)) else return none
  proof check.openings_are_near(mended, frame)
  proof opening_fits(frame.load_be64(0), mended.load_be64(0), piece)
  piece
}

// Whether a frame that opens with these 64 bits could be for this region, once it's repaired.
pub inline fn may_be_for(opening: u64, region: Region) -> Bool {
  has_at_most_two_ones((opening >> 53) ^ u64(region))
}

// Whether it could have this heading.
pub fn may_bear(opening: u64, heading: Heading) -> Bool {
  has_at_most_two_ones((opening >> 5) ^ (heading.bits() >> 5))
}

inline fn has_at_most_two_ones(bits: u64) -> Bool {
  rest = bits & (bits -% 1)
  rest & (rest -% 1) == 0
}

fn Label.bits(self) -> u64 {
  claim result == @as_number()

  (u64(@region) << 53) | (u64(@number) << 47) | (u64(@revision) << 31)
}

fn Label.from_bits(bits: u64) -> Label? {
  Label {
    region: try Region.of(bits >> 53),
    number: u8((bits >> 47) & 63),
    revision: u16.wrap(bits >> 31),
  }
}

fn Heading.bits(self) -> u64 {
  claim result == @as_number()

  @label.bits() | (u64(@districts) << 15) | (u64(@urgency.level) << 13) | (u64(@size) << 5)
}

fn Heading.from_bits(bits: u64) -> Heading? {
  Heading {
    label: try Label.from_bits(bits),
    districts: u16.wrap(bits >> 15),
    urgency: try urgency_at((bits >> 13) & 3),
    size: try TextSize.of(u8.wrap(bits >> 5)),
  }
}

table urgency_at(level: u64) -> Urgency? {
  1    => :advice
  2    => :watch_and_act
  3    => :emergency
  else => none
}

// The claims use this definition of the format, which follows the table at the top.

pub spec fn spells(frame: Frame, block: Block) -> Bool {
  match block {
    :cancellation(label) => frame.load_be64(0) == label.as_number()
      and every at in 8..20 { frame[at] == 0 }
    :piece(piece) => frame.load_be64(0) == piece.heading.as_number() + piece.index
      and every at in 0..12 { frame[8 + at] == piece.text[at] }
  }
}

// Whether a frame differs in one or two bits from an intact copy of this piece.
pub spec fn Piece.is_near(self, frame: Frame) -> Bool {
  opaque

  Block.piece(self).is_well_formed() and any sent: Frame {
    spells(sent, :piece(self)) and check.is_sound(sent) and check.is_near(sent, frame)
  }
}

pub spec fn Block.is_well_formed(self) -> Bool {
  :piece(piece) = self else return true
  12 * piece.index < piece.heading.size and every character in piece.text { 32 <= character <= 126 }
}

spec fn Label.as_number(self) -> Int { (@region << 53) + (@number << 47) + (@revision << 31) }

spec fn Heading.as_number(self) -> Int {
  level = match @urgency {
    :advice => 1
    :watch_and_act => 2
    :emergency => 3
  }

  @label.as_number() + (@districts << 15) + (level << 13) + (@size << 5)
}
