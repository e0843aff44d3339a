// Assembles one message from its pieces, in whatever order they arrive.

import ./block { Condition, Heading, Label, Piece, PieceIndex, max_pieces, piece_size }

must not panic

const capacity = max_pieces * piece_size

// Only `restart` changes the heading, and it forgets every piece.
pub type Slot {
  pub readonly heading: Heading,
  // A bit for each piece that hasn't arrived.
  missing: u32,
  // A bit for each piece that was repaired, and hasn't come intact since.
  repaired: u32 = 0,
  characters: [Ascii; capacity],
}
  // It only waits for pieces that its text has.
  claim @missing < 1 << @heading.piece_count()
  claim every index: PieceIndex { not (@lacks(index) and @is_repaired(index)) }

pub fn Slot.new(heading: Heading) -> Slot {
  claim result.heading == heading and not result.is_complete()
  claim every index: PieceIndex { result.lacks(index) == (index < heading.piece_count()) }

  Slot { heading, missing: all_pieces(heading), characters: [' '; capacity] }
}

// Returns a slot to restart later. Its heading covers no district.
pub fn Slot.unused() -> Slot {
  label = Label { region: 0, number: 0, revision: 0 }
  Slot.new(Heading { label, districts: 0, urgency: :advice, size: 1 })
}

// Starts on another message, with no second Slot on the stack.
pub fn Slot.restart(edit self, heading: Heading) {
  claim identical(self, Slot.new(heading))

  @heading = heading
  @missing = all_pieces(heading)
  @repaired = 0
  @characters.fill(' ')
}

fn all_pieces(heading: Heading) -> u32 { (u32(1) << heading.piece_count()) - 1 }

// Stores a piece if it's one that this message lacks.
pub fn Slot.add(edit self, piece: Piece, condition: Condition = :intact) {
  spec is_wanted = piece.heading == old @heading and (old self).lacks(piece.index)

  claim @heading == old @heading
  claim if not is_wanted { identical(self, old self) }
  claim if is_wanted { @has_taken(piece, condition, old self) }

  if piece.heading != @heading or not @lacks(piece.index) { return }
  start = Int(piece.index) * piece_size
  @characters[start..start + piece_size].copy_from(piece.text)
  @missing &= ~(u32(1) << piece.index)
  if condition is :repaired { @repaired |= u32(1) << piece.index }
}

// Replaces a repaired piece with an intact copy. Returns whether that changed more than padding.
pub fn Slot.correct(edit self, piece: Piece) -> Bool {
  spec is_wanted = piece.heading == old @heading and (old self).is_repaired(piece.index)

  claim @heading == old @heading and @missing == old @missing
  claim if not is_wanted { identical(self, old self) }
  claim if is_wanted { @has_taken(piece, :intact, old self) }
  claim result == not @reads_like(old self)

  if piece.heading != @heading or not @is_repaired(piece.index) { return false }
  start = Int(piece.index) * piece_size
  has_changed = any at in 0..piece_size {
    start + at < @heading.size and @characters[start + at] != piece.text[at]
  }

  @characters[start..start + piece_size].copy_from(piece.text)
  @repaired &= ~(u32(1) << piece.index)
  has_changed
}

pub fn Slot.is_complete(self) -> Bool {
  claim result == every index: PieceIndex { not (12 * index < @heading.size and @lacks(index)) }

  @missing == 0
}

// Returns the text, or none while any of it is missing.
pub fn Slot.text(self) -> Str? {
  claim (result is not none) == @is_complete()
  claim if result is some(text) {
    text.size == @heading.size and every at in 0..text.size { @character(at) == text[at] }
  }

  if @is_complete() { @characters[..@heading.size].as_str() } else { none }
}

pub fn Slot.lacks(self, index: PieceIndex) -> Bool { (@missing >> index) & 1 == 1 }

pub fn Slot.is_repaired(self, index: PieceIndex) -> Bool { (@repaired >> index) & 1 == 1 }

// Returns the character at a position in the text, if its piece has arrived.
pub spec fn Slot.character(self, at: Int) -> Ascii? {
  if 0 <= at < @heading.size and not @lacks(u8(at / piece_size)) { @characters[at] } else { none }
}

pub spec fn Slot.reads_like(self, other: Slot) -> Bool {
  opaque

  every at in 0..@heading.size { @character(at) == other.character(at) }
}

// Whether a piece has been put in its place, and nothing else has changed.
pub spec fn Slot.has_taken(self, piece: Piece, condition: Condition, earlier: Slot) -> Bool {
  (every index: PieceIndex {
    @lacks(index) == (earlier.lacks(index) and index != piece.index)
      and @is_repaired(index)
        == if index == piece.index { condition is :repaired } else { earlier.is_repaired(index) }
  })
    and every at in 0..capacity {
      @characters[at]
        == if at / piece_size == piece.index {
          piece.text[at % piece_size]
        } else {
          earlier.characters[at]
        }
    }
}
