// Assembles one message from its pieces, in whatever order they arrive.

import ./block { Heading, Piece, PieceIndex, max_pieces, piece_size }

must not panic

const capacity = max_pieces * piece_size

// The heading never changes, so another revision needs a new Slot.
pub type Slot {
  pub readonly heading: Heading,
  // A bit for each piece that hasn't arrived.
  missing: u32,
  characters: [Ascii; capacity],
}

pub fn Slot.new(heading: Heading) -> Slot {
  Slot { heading, missing: (u32(1) << heading.piece_count()) - 1, characters: [' '; capacity] }
}

// Stores a piece if it's one that this message lacks. So a complete text never changes.
pub fn Slot.add(edit self, piece: Piece) {
  if piece.heading != @heading or not @lacks(piece.index) { return }
  start = Int(piece.index) * piece_size
  @characters[start..start + piece_size].copy_from(piece.text)
  @missing &= ~(u32(1) << piece.index)
}

pub fn Slot.is_complete(self) -> Bool { @missing == 0 }

// Returns the text, or none while any of it is missing.
pub fn Slot.text(self) -> Str? {
  if @is_complete() { @characters[..@heading.size].as_str() } else { none }
}

fn Slot.lacks(self, index: PieceIndex) -> Bool { (@missing >> index) & 1 == 1 }
