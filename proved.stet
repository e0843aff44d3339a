// The rules that span many calls, each as a function that makes those calls. They're only here for
// their proofs, and the package's users can't import them.

import ./block { Area, Block, District, Label, Number, Piece, decode, encode }
import ./board { Board, SlotIndex, ends, overrules, slot_count }
import ./scanner
import ./slot { Slot }
import ./stream { bits_of }
import ./warncast { Event, Receiver, Warning, blocks_in, is_moved, is_stale, shown, unless_outside }

// `count_bits` is for every bit that arrives, including those of the blocks.
pub type Step =
  | count_bits(u16)
  | hear(Block)
  | repair(Piece)
  | drop_if_stale(SlotIndex, u32)
  | move_to(District)

pub proof fn reads_back(block: Block) {
  claim if block.is_well_formed() { decode(encode(block)) == block }
}

// A block that survives is received, whatever bits come before and after it.
pub proof fn finds_block(before: [Bool], block: Block, after: [Bool]) {
  require block.is_well_formed()
  claim blocks_in(before + bits_of(encode(block)) + after).has(block)

  scanner.finds_frame(before, encode(block), after)
}

// If the pieces of a revision were all cut from one text, then that whole text is all that it can
// show, whatever pieces of other revisions and warnings come between them.
pub fn assemble(area: Area, steps: [Step], label: Label, text: [u8]) -> Board {
  proved require every step in steps { is_faithful(step, label, text) }

  claim every at in 0..slot_count {
    if result.slot(at) is some(slot)
        and slot.heading.label == label
        and slot.text() is some(shown) {
      shown.bytes == text and slot.heading.covers(result.area)
    }
  }

  var board = Board.new(area)
  for step in steps {
    invariant board.is_valid() and board.area.region == area.region
    invariant every at in 0..slot_count {
      if board.slot(at) is some(slot) and slot.heading.label == label { agrees_with(slot, text) }
    }

    _ = take_step(edit board, step)
  }

  board
}

// If only its intact pieces were, then a wrong character is always in a piece that's marked as
// repaired, which the next intact copy replaces.
pub fn assemble_despite_wrong_repairs(
  area: Area,
  steps: [Step],
  label: Label,
  text: [u8],
) -> Board {
  proved require every step in steps { step is :repair(_) or is_faithful(step, label, text) }

  claim every at in 0..slot_count {
    if result.slot(at) is some(slot) and slot.heading.label == label {
      is_right_where_intact(slot, text)
    }
  }

  var board = Board.new(area)
  for step in steps {
    invariant board.is_valid()
    invariant every at in 0..slot_count {
      if board.slot(at) is some(slot) and slot.heading.label == label {
        is_right_where_intact(slot, text)
      }
    }

    _ = take_step(edit board, step)
  }

  board
}

// No revision is announced twice, and each one on the display has been announced.
pub fn count_alerts(area: Area, steps: [Step], label: Label) -> (Board, Int) {
  claim result.1 <= 1
  claim if is_shown(result.0, label) { result.1 == 1 }

  var board = Board.new(area), alerts = 0
  for step in steps {
    invariant board.is_valid() and board.area.region == area.region

    // An alert ends the wait for a revision, and nothing starts it again.
    invariant alerts == 0 or (alerts == 1 and not board.awaits(label))
    invariant if label.region == area.region {
      alerts == 1 or board.awaits(label) or board.has_ended(label)
    }

    if take_step(edit board, step) == label { alerts += 1 }
  }

  (board, alerts)
}

// Once a revision has been cancelled or replaced, it's never on the display again.
pub fn hear_between(
  area: Area,
  before: [Step],
  block: Block,
  after: [Step],
  label: Label,
) -> Board {
  claim if ends(block, label) { not is_shown(result, label) }

  var board = Board.new(area)
  for step in before {
    invariant board.is_valid() and board.area.region == area.region

    _ = take_step(edit board, step)
  }

  _ = board.accept(block)
  for step in after {
    invariant board.is_valid() and board.area.region == area.region
    invariant if ends(block, label) and label.region == area.region { board.has_ended(label) }

    _ = take_step(edit board, step)
  }

  board
}

// A warning that's announced or restored stays on the display for 38,400 more bits, unless a block
// ends it or is more urgent, or the listener leaves its area. It's fresh for no longer than that.
// If `last` completes a warning, this returns the step that takes it off the display, if any does,
// and how many bits had arrived by then.
pub fn bits_on_display(edit board: Board, last: Piece, steps: [Step]) -> (Step?, Int)? {
  proved require board.is_valid()
  claim if result is some((some(:hear(block)), bits)) {
    bits > 38_400 or overrules(block, last.heading, board.area)
  }

  claim result is not some((some(:count_bits(_) | :repair(_)), _))
  claim if result is some((some(:move_to(_)), _)) { not last.heading.covers(board.area) }
  claim if result is some((none, bits)) {
    any at in 0..slot_count {
      board.shows(at, last.heading.label) and board.is_fresh(at) == (bits <= 38_400)
    }
  }

  at = match try board.accept(:piece(last)).completed {
    :announced(completed) | :restored(completed) => completed
    :corrected(_) => return none
  }

  var bits = 0
  for step in steps {
    invariant board.is_valid() and board.bits_shown(at) == min(bits, 65_535)
    invariant board.slot(at) is some(held) and held.heading == last.heading and held.is_complete()

    if step is :count_bits(count) { bits += count }
    _ = take_step(edit board, step)
    if not (board.slot(at) is some(slot) and slot.heading == last.heading and slot.is_complete()) {
      return (step, bits)
    }
  }

  (none, bits)
}

// The Receiver's claims speak of its `events`. These four show that those are exactly what its
// caller is given. Only `drop_stale` withdraws a warning as stale, and only `move_to` as moved, and
// they report nothing else.
pub fn events_of_feed(edit receiver: Receiver, bytes: [u8]) -> ProofOnly<List<Event>> {
  claim receiver.events() == (old receiver).events() + result
  claim every event in result { not is_stale(event) and not is_moved(event) }

  var reported: ProofOnly<List<Event>> = proof_only([])
  receiver.feed(bytes, event => {
    invariant receiver.events() == (old receiver).events() + reported
    invariant every earlier in reported { not is_stale(earlier) and not is_moved(earlier) }

    record(edit reported, event)
  })

  reported
}

pub fn events_of_feed_bit(edit receiver: Receiver, bit: Bool) -> ProofOnly<List<Event>> {
  claim receiver.events() == (old receiver).events() + result
  claim every event in result { not is_stale(event) and not is_moved(event) }

  var reported: ProofOnly<List<Event>> = proof_only([])
  receiver.feed_bit(bit, event => {
    // The receiver loops over a step's bits, even when there's just one.
    invariant receiver.events() == (old receiver).events() + reported
    invariant every earlier in reported { not is_stale(earlier) and not is_moved(earlier) }

    record(edit reported, event)
  })

  reported
}

pub fn events_of_drop_stale(edit receiver: Receiver, patience: u32) -> ProofOnly<List<Event>> {
  claim receiver.events() == (old receiver).events() + result
  claim every event in result { is_stale(event) }

  var reported: ProofOnly<List<Event>> = proof_only([])
  receiver.drop_stale(event => record(edit reported, event), patience)
  reported
}

pub fn events_of_move(edit receiver: Receiver, district: District) -> ProofOnly<List<Event>> {
  claim receiver.events() == (old receiver).events() + result
  claim every event in result { is_moved(event) }

  var reported: ProofOnly<List<Event>> = proof_only([])
  receiver.move_to(district, event => {
    invariant receiver.events() == (old receiver).events() + reported

    record(edit reported, event)
  })

  reported
}

// `each_warning` visits just what the events have left on the display, the most urgent first.
pub fn list_warnings(receiver: Receiver) -> ProofOnly<List<Warning>> {
  claim every warning in result { shown(receiver.events(), warning.number) == warning }
  claim every number: Number {
    if shown(receiver.events(), number) is some(warning) { result.has(warning) }
  }

  claim every later in 0..result.size {
    every earlier in 0..later {
      result[earlier].number != result[later].number
        and result[earlier].urgency.level >= result[later].urgency.level
    }
  }

  var visited: ProofOnly<List<Warning>> = proof_only([])
  receiver.each_warning(warning => record(edit visited, warning))
  visited
}

// A receiver needs no heap, and no signal can crash or hang it. The claims are here and not on its
// methods, so that they don't bind a caller's closures.
pub fn use_every_method(
  area: Area,
  bytes: [u8],
  bit: Bool,
  patience: u32,
  repair: Bool,
  edit receiver: Receiver,
) {
  claim never allocates
  claim never panics
  claim terminates

  receiver.feed(bytes, _ => {})
  receiver.feed_bit(bit, _ => {})
  receiver.drop_stale(_ => {}, patience)
  receiver.move_to(area.district, _ => {})
  receiver.each_warning(_ => {})
  _ = receiver.is_assembling()
  receiver = Receiver.new(area, repair)
}

fn record<T: Copy>(edit list: ProofOnly<List<T>>, item: T) { list = proof_only(list + [item]) }

// Returns the revision that the step announces.
fn take_step(edit board: Board, step: Step) -> Label? {
  proved require board.is_valid()

  match step {
    :count_bits(bits) => board.count_bits(bits)
    :hear(block) => if board.accept(block).completed is some(:announced(at)) {
      return board.slot(at)?.heading.label
    }
    :repair(piece) => if board.lacks(piece)
        and board.accept(:piece(piece), :repaired).completed is some(:announced(at)) {
      return board.slot(at)?.heading.label
    }
    :drop_if_stale(at, patience) => if board.is_stale(at, patience) { _ = board.vacate(at, :stale) }
    :move_to(district) => move_board(edit board, district)
  }

  none
}

fn move_board(edit board: Board, district: District) {
  claim board.area == Area { ..old board.area, district } and board.has_counts_of(old board)
  claim if (old board).is_valid() { board.is_valid() }
  claim every at in 0..slot_count {
    identical(board.slot(at), unless_outside((old board).slot(at), board.area))
  }

  claim every label: Label {
    board.awaits(label) == (old board).awaits(label)
      and board.has_ended(label) == (old board).has_ended(label)
  }

  area = Area { ..board.area, district }
  for at in 0..slot_count {
    if board.is_outside(at, area) { _ = board.vacate(at, :moved) }
  }

  board.move_to(district)
}

spec fn is_shown(board: Board, label: Label) -> Bool {
  any at in 0..slot_count {
    board.slot(at) is some(slot) and slot.heading.label == label and slot.is_complete()
  }
}

spec fn is_faithful(step: Step, label: Label, text: [u8]) -> Bool {
  if step is :hear(:piece(piece)) | :repair(piece) and piece.heading.label == label {
    piece.is_cut_from(text)
  } else {
    true
  }
}

// Whether all that has arrived so far is part of this text.
spec fn agrees_with(slot: Slot, text: [u8]) -> Bool {
  every at in 0..slot.heading.size {
    if slot.character(at) is some(character) {
      text.size == slot.heading.size and character == text[at]
    }
  }
}

spec fn is_right_where_intact(slot: Slot, text: [u8]) -> Bool {
  every at in 0..slot.heading.size {
    if slot.character(at) is some(character) and not slot.is_repaired(u8(at / 12)) {
      text.size == slot.heading.size and character == text[at]
    }
  }
}
