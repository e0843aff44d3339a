// Decides what each block means for one listener: which messages get slots, when one is announced,
// and when it's withdrawn.

part board_rules, board_terms

import ./block {
  Area, Block, Condition, District, Frame, Heading, Label, Number, Piece, PieceIndex, Urgency,
  may_be_for, may_bear, number_count, repair,
}
import ./slot { Slot }

must not panic

// `Board.new` and `Board.count_bits` spell out each slot, so they have to change with this. Another
// slot would also take a radio over two kilobytes.
pub const slot_count = 4

// The board keeps two kinds of time. Quiet and stale go by the blocks that `accept` is given, so
// static doesn't count. Fresh goes by the bits that `count_bits` is told of, whatever they hold.
// At 1,200 bits a second, these are five minutes of clean signal, and 32 seconds of any.
const quiet_after_blocks: u32 = 1875
const fresh_for_bits: u16 = 38_400

pub type SlotIndex = Int where 0 <= it < slot_count

// Why a complete warning has lost its slot.
pub type Reason = revised | cancelled | displaced | stale | moved

pub data Withdrawal { number: Number, reason: Reason }

// A message has become complete. It's `restored` if it was announced before, and then lost its
// slot. It's `corrected` if it was complete already, and an intact piece has changed its text.
pub type Completion = announced(SlotIndex) | restored(SlotIndex) | corrected(SlotIndex)

// What a block changed on the display. The withdrawal comes first.
pub data Outcome { withdrawn: Withdrawal? = none, completed: Completion? = none }

type Stage = awaited | announced | cancelled

// The highest revision of a warning that has been heard, and how far it has got.
type Latest { revision: u16 = 0, stage: Stage = :awaited }

// Among equally urgent messages, these give way in this order.
type Standing = quiet | collected_again | shown | fresh | unannounced

pub type Board {
  pub readonly area: Area,
  // These aren't optionals, since filling one of those builds a whole Slot on the stack first.
  slots: [Slot; slot_count],
  is_taken: [Bool; slot_count] = [false; slot_count],
  // Every number in the region has an entry, so nothing is forgotten when a warning leaves its
  // slot.
  latest: [Latest; number_count],
  // This wraps, so only differences mean anything.
  blocks_heard: u32 = 0,
  // What `blocks_heard` was when a piece of each slot's message last arrived.
  heard_at_block: [u32; slot_count] = [0; slot_count],
  // How many bits ago each slot's message was announced or restored, if it's complete. The count
  // stops at its highest value, since one that wrapped would make an old warning fresh again.
  shown_for_bits: [u16; slot_count] = [0; slot_count],
}
  claim every pub method {
    if (old self).is_valid() { @is_valid() }
  }

  // The listener stays in one region, and what has ended or been announced is never forgotten.
  claim every pub method { @area.region == old @area.region and @remembers(old self) }
  claim every pub method except [move_to] { @area == old @area }

pub fn Board.new(area: Area) -> Board {
  claim result.is_valid()
  claim every label: Label { result.awaits(label) }

  // Each slot is made in its place. `[slot; slot_count]` would need a fifth one on the stack.
  Board {
    area,
    slots: [Slot.unused(), Slot.unused(), Slot.unused(), Slot.unused()],
    latest: [Latest {}; number_count],
  }
}

// Returns a slot's message, or none if it's free.
pub fn Board.slot(self, at: SlotIndex) -> read Slot? {
  if @is_taken[at] { @slots[at] } else { none }
}

pub fn Board.is_assembling(self) -> Bool {
  any at in 0..slot_count { @slot(at) is some(slot) and not slot.is_complete() }
}

// Whether a damaged frame that opens with these 64 bits could be a piece that the board lacks. It's
// only here for speed, and rules out nearly every position in the signal.
pub inline fn Board.may_lack(self, opening: u64) -> Bool {
  may_be_for(opening, @area.region) and any at in 0..slot_count {
    @slot(at) is some(slot) and not slot.is_complete() and may_bear(opening, slot.heading)
  }
}

// Whether a slot holds this piece's message, and has a gap for it. No other piece may be repaired.
pub fn Board.lacks(self, piece: Piece) -> Bool {
  any at in 0..slot_count {
    @slot(at) is some(slot) and slot.heading == piece.heading and slot.lacks(piece.index)
  }
}

// Adds to how long each warning has been shown. A block's own bits are counted before it's
// accepted.
pub fn Board.count_bits(edit self, bits: u16) {
  claim identical(self, (old self).after_bits(bits))

  // Changing them in place is slower, since each then waits for the one before.
  [a, b, c, d] = @shown_for_bits
  @shown_for_bits = [
    a.saturating_add(bits),
    b.saturating_add(bits),
    c.saturating_add(bits),
    d.saturating_add(bits),
  ]
}

// Acts on a block, and returns what that changes on the display. board_rules.stet spells out its
// claims. It isn't `pub`, or every radio's build would prove its condition again.
internal fn Board.accept(edit self, block: Block, condition: Condition = :intact) -> Outcome {
  proved require @is_valid() and @may_accept(block, condition)

  spec call = Call { before: old self, block, condition }

  // Revisions
  claim call.ends_only_what_it_is_told_to(self, result)
  claim call.never_mixes_headings(self)

  // Who gets a slot
  claim call.admits_if_there_is_room(self)
  claim call.admits_despite_quiet_messages(self)

  // Who loses a slot
  claim call.never_displaces_for_less_urgent(self)
  claim call.displaces_only_the_least_urgent(self)
  claim call.displaces_only_what_gives_way(self)
  claim call.lets_unannounced_messages_finish(self)

  // Pieces and repairs
  claim call.stores_the_piece(self)
  claim call.keeps_pieces(self)
  claim call.keeps_best_copies(self)
  claim call.repairs_only_gaps(self, result)

  // What the display is told
  claim call.announces_once(self, result)
  claim call.reports_every_completion(self, result)
  claim call.corrects_changed_texts(self, result)
  claim call.corrects_nothing_else(self, result)
  claim call.withdraws_what_is_lost(self, result)
  claim call.withdraws_nothing_else(self, result)

  // The counts for quiet, stale and fresh
  claim call.counts_blocks_unheard(self)
  claim call.restarts_bits_shown(self, result)

  @blocks_heard = @blocks_heard +% 1
  if not @is_relevant(block.label()) { return Outcome {} }
  match block {
    :cancellation(label) => Outcome { withdrawn: @cancel(label) }
    :piece(piece) => {
      revised = @note_revision(piece.heading.label)
      prove if call.on_arrival().has_room_for(piece.heading) { @has_room_for(piece.heading) }
      displaced = @admit(piece.heading)

      // A revision that withdraws a warning frees a slot, so it never displaces one as well.
      Outcome { withdrawn: revised else displaced, completed: @store(piece, condition) }
    }
  }
}

// Whether more than `patience` blocks have been heard since this slot's message was.
pub fn Board.is_stale(self, at: SlotIndex, patience: u32) -> Bool { @blocks_unheard(at) > patience }

// Whether a slot holds a message that doesn't cover this area.
pub fn Board.is_outside(self, at: SlotIndex, area: Area) -> Bool {
  @slot(at) is some(slot) and not slot.heading.covers(area)
}

// Empties a slot. Only a complete warning needs a withdrawal, since the display has seen no other.
pub fn Board.vacate(edit self, at: SlotIndex, reason: Reason) -> Withdrawal? {
  claim every other in 0..slot_count {
    identical(@slot(other), if other == at { none } else { (old self).slot(other) })
  }

  claim result
    == if (old self).slot(at) is some(held) and held.is_complete() {
      some(Withdrawal { number: held.heading.label.number, reason })
    } else {
      none
    }

  claim @latest == old @latest and @has_counts_of(old self)

  if not replace(edit @is_taken[at], false) { return none }
  slot = @slots[at]
  if slot.is_complete() { Withdrawal { number: slot.heading.label.number, reason } } else { none }
}

// Finishes a move, once the slots that are outside the new area have been emptied. What's known of
// the region's revisions is kept, so a listener who comes back gets no second alert, and no
// outdated text.
internal fn Board.move_to(edit self, district: District) {
  proved require every at in 0..slot_count {
    if @slot(at) is some(slot) { slot.heading.covers(Area { ..@area, district }) }
  }

  claim identical(self, Board { ..old self, area: Area { ..old @area, district } })

  @area.district = district
}

// A block doesn't matter if it's for another region, or a revision that's outdated or cancelled.
fn Board.is_relevant(self, label: Label) -> Bool {
  if label.region != @area.region { return false }
  latest = @latest[label.number]
  if label.revision == latest.revision { return latest.stage is not :cancelled }
  label.revision > latest.revision
}

fn Board.cancel(edit self, label: Label) -> Withdrawal? {
  @latest[label.number] = Latest { revision: label.revision, stage: :cancelled }
  @vacate(try @find(label.number), :cancelled)
}

// One piece of a new revision is enough to drop the old one, whose advice may now be dangerous.
fn Board.note_revision(edit self, label: Label) -> Withdrawal? {
  claim if (old self).is_valid() { @is_valid() }
  claim @latest[label.number].revision
    == max(label.revision, (old self).latest[label.number].revision)

  if label.revision <= @latest[label.number].revision { return none }
  @latest[label.number] = Latest { revision: label.revision }
  @vacate(try @find(label.number), :revised)
}

// Gives a message a slot, if it needs one and there's room.
fn Board.admit(edit self, heading: Heading) -> Withdrawal? {
  spec is_current = (old self).is_valid()
    and (old self).latest[heading.label.number].revision == heading.label.revision

  claim if is_current and heading.covers(@area) and (old self).has_room_for(heading) {
    any at in 0..slot_count {
      @slot(at)?.heading == heading or (old self).slot(at)?.heading.label == heading.label
    }
  }

  if not heading.covers(@area) or @find(heading.label.number) is not none { return none }
  at = try @slot_for(heading)
  displaced = @vacate(at, :displaced)
  @slots[at].restart(heading)
  @is_taken[at] = true
  displaced
}

// Returns the slot that a newcomer may take.
fn Board.slot_for(self, heading: Heading) -> SlotIndex? {
  spec is_current = @is_valid() and @latest[heading.label.number].revision == heading.label.revision

  claim if is_current { (result is not none) == @has_room_for(heading) }
  claim if is_current and result is some(at) and @slot(at) is some(held) {
    @gives_way(at, heading) and every other in 0..slot_count {
      (@slot(other)?.heading.urgency.level else 0) >= held.heading.urgency.level
    }
  }

  at = @weakest()
  if @rank_at(at) <= @reach(heading) { at } else { none }
}

// Returns the slot with the lowest rank, and among those the one that was heard longest ago.
fn Board.weakest(self) -> SlotIndex {
  claim every at in 0..slot_count { @rank_at(result) <= @rank_at(at) }

  var weakest: SlotIndex = 0
  for at in 1..slot_count {
    (rank, lowest) = (@rank_at(at), @rank_at(weakest))
    if rank < lowest or (rank == lowest and @blocks_unheard(at) > @blocks_unheard(weakest)) {
      weakest = at
    }
  }

  weakest
}

// How strong a message's right to its slot is. Urgency decides, and then standing.
fn rank(urgency: Urgency, standing: Standing) -> Int {
  Standing.all.size * Int(urgency.level) + Int(standing)
}

// Returns the highest rank that a newcomer can displace. One that the listener hasn't been told of
// can displace those that have had their turn. Otherwise it waits for an equal to go quiet, or they
// could keep each other from finishing.
fn Board.reach(self, heading: Heading) -> Int {
  rank(heading.urgency, if @is_news(heading) { :shown } else { :quiet })
}

fn Board.rank_at(self, at: SlotIndex) -> Int {
  slot = @slot(at) else return 0
  rank(slot.heading.urgency, @standing(at))
}

fn Board.standing(self, at: SlotIndex) -> Standing {
  slot = @slots[at]
  if slot.is_complete() {
    return if @bits_shown(at) > fresh_for_bits { :shown } else { :fresh }
  }

  if @blocks_unheard(at) > quiet_after_blocks { return :quiet }
  if @is_news(slot.heading) { :unannounced } else { :collected_again }
}

fn Board.is_news(self, heading: Heading) -> Bool { @latest[heading.label.number].stage is :awaited }

// Returns how many blocks have been heard since the last one for this slot.
pub fn Board.blocks_unheard(self, at: SlotIndex) -> u32 { @blocks_heard -% @heard_at_block[at] }

// Returns how many bits have arrived since this slot's message went on the display, up to 65,535.
pub fn Board.bits_shown(self, at: SlotIndex) -> u16 { @shown_for_bits[at] }

// Adds a piece to its message, if that has a slot.
fn Board.store(edit self, piece: Piece, condition: Condition) -> Completion? {
  claim every at in 0..slot_count { @slot(at)?.heading == (old self).slot(at)?.heading }

  number = piece.heading.label.number
  at = try @find(number)
  edit slot = @slots[at]
  if slot.heading == piece.heading { @heard_at_block[at] = @blocks_heard }
  has_changed = condition is :intact and slot.correct(piece)
  if slot.is_complete() {
    return if has_changed { :corrected(at) } else { none }
  }

  slot.add(piece, condition)
  if not slot.is_complete() { return none }
  @shown_for_bits[at] = 0
  if @latest[number].stage is not :awaited { return :restored(at) }
  @latest[number].stage = :announced
  :announced(at)
}

fn Board.find(self, number: Number) -> SlotIndex? {
  for at in 0..slot_count {
    if @slot(at) is some(slot) and slot.heading.label.number == number { return at }
  }

  none
}

// Neither test that the receiver makes first ever rules out a repair.
pub proof fn repair_is_tried(board: Board, frame: Frame) {
  require board.is_valid()
  claim if repair(frame) is some(piece) and board.lacks(piece) {
    board.is_assembling() and board.may_lack(frame.load_be64(0))
  }
}
