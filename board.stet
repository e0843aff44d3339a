// Decides what each block means for one listener: which messages get slots, when one is announced,
// and when it's withdrawn.

import ./block { Area, Block, Label, Number, Piece, number_count }
import ./slot { Slot }

must not panic

pub const slot_count = 4

pub type SlotIndex = Int where 0 <= it < slot_count

// Why a complete warning has lost its slot.
pub type Reason = revised | cancelled

pub data Withdrawal { number: Number, reason: Reason }

// What a block changed on the display. The withdrawal comes first.
pub data Outcome { withdrawn: Withdrawal? = none, announced: SlotIndex? = none }

type Stage = awaited | announced | cancelled

// The highest revision of a warning that has been heard, and how far it has got.
type Latest { revision: u16 = 0, stage: Stage = :awaited }

pub type Board {
  pub readonly area: Area,
  pub readonly slots: [Slot?; slot_count],
  // Every number in the region has an entry, so nothing is forgotten when a warning leaves its
  // slot.
  latest: [Latest; number_count],
}

pub fn Board.new(area: Area) -> Board {
  Board { area, slots: [none; slot_count], latest: [Latest {}; number_count] }
}

pub fn Board.accept(edit self, block: Block) -> Outcome {
  if not @is_relevant(block.label()) { return Outcome {} }
  match block {
    :cancellation(label) => Outcome { withdrawn: @cancel(label) }
    :piece(piece) => {
      withdrawn = @note_revision(piece.heading.label)
      if not piece.heading.covers(@area) { return Outcome { withdrawn } }
      Outcome { withdrawn, announced: @store(piece) }
    }
  }
}

// A block doesn't matter if it's for another region, or a revision that's outdated or cancelled.
fn Board.is_relevant(self, label: Label) -> Bool {
  if label.region != @area.region { return false }
  latest = @latest[label.number]
  if label.revision == latest.revision { return latest.stage is not :cancelled }
  label.revision > latest.revision
}

fn Board.cancel(edit self, label: Label) -> Withdrawal? {
  @latest[label.number] = Latest { revision: label.revision, stage: :cancelled }
  @vacate(try @find(label.number), :cancelled)
}

// One piece of a new revision is enough to drop the old one, whose advice may now be dangerous.
fn Board.note_revision(edit self, label: Label) -> Withdrawal? {
  if label.revision <= @latest[label.number].revision { return none }
  @latest[label.number] = Latest { revision: label.revision }
  @vacate(try @find(label.number), :revised)
}

// Adds a piece to its message, and returns the slot if that completes it.
fn Board.store(edit self, piece: Piece) -> SlotIndex? {
  number = piece.heading.label.number
  at = try (@find(number) else @slots.find_where(slot => slot is none))
  if @slots[at] is none { @slots[at] = Slot.new(piece.heading) }
  edit slot = try @slots[at]
  if slot.is_complete() { return none }
  slot.add(piece)
  if not slot.is_complete() { return none }
  @latest[number].stage = :announced
  at
}

// Empties a slot. Only a complete warning needs a withdrawal, since the display has seen no other.
fn Board.vacate(edit self, at: SlotIndex, reason: Reason) -> Withdrawal? {
  slot = try @slots[at].take()
  if slot.is_complete() { Withdrawal { number: slot.heading.label.number, reason } } else { none }
}

fn Board.find(self, number: Number) -> SlotIndex? {
  for at in 0..slot_count {
    if @slots[at] is some(slot) and slot.heading.label.number == number { return at }
  }

  none
}
