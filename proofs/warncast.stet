// How the board stays in step with the blocks and the events so far.

part of warncast

spec fn warning_in(held: Slot?) -> Warning? {
  opaque

  claim (result is not none) == (held is some(slot) and slot.is_complete())
  claim if result is some(warning) and held is some(slot) {
    warning.number == slot.heading.label.number
      and warning.revision == slot.heading.label.revision
      and warning.urgency == slot.heading.urgency
      and warning.text.size == slot.heading.size
      and every at in 0..warning.text.size { slot.character(at) == warning.text[at] }
  }

  slot = try held
  Label { number, revision, .. } = slot.heading.label
  Warning { number, revision, urgency: slot.heading.urgency, text: try slot.text() }
}

proof fn same_text_is_same_warning(was: Slot?, now: Slot?) {
  claim if was is some(held)
      and now is some(slot)
      and held.heading == slot.heading
      and held.is_complete()
      and slot.is_complete() {
    (warning_in(now) == warning_in(was)) == slot.reads_like(held)
  }
}

spec fn slot_follows(was: Slot?, now: Slot?, at: SlotIndex, outcome: Outcome) -> Bool {
  is_completed = outcome.completed == :announced(at) or outcome.completed == :restored(at)
  if warning_in(was) is some(warning) and outcome.withdrawn?.number != warning.number {
    now?.heading == was?.heading
      and warning_in(now) is not none
      and (warning_in(now) == warning) == (outcome.completed != :corrected(at))
      and not is_completed
  } else {
    (warning_in(now) is not none) == is_completed and outcome.completed != :corrected(at)
  }
}

spec fn shows_events(board: Board, events: [Event]) -> Bool {
  (every at in 0..slot_count {
    if warning_in(board.slot(at)) is some(warning) { shown(events, warning.number) == warning }
  })
    and every number: Number {
      shown(events, number) is none
        or any at in 0..slot_count { warning_in(board.slot(at))?.number == number }
    }
}

proof fn display_follows(was: Board, now: Board, events: [Event], outcome: Outcome) {
  require was.is_valid(), now.is_valid(), shows_events(was, events)
  require every at in 0..slot_count { slot_follows(was.slot(at), now.slot(at), at, outcome) }
  claim shows_events(now, with_outcome(events, outcome, now))
}

spec fn agrees(board: Board, blocks: [Block], events: [Event]) -> Bool {
  opaque

  board.is_valid()
    and shows_events(board, events)
    and remembers_alerts(board, blocks, events)
    and has_true_texts(board, blocks)
    and has_block_counts(board, blocks)
}

spec fn remembers_alerts(board: Board, blocks: [Block], events: [Event]) -> Bool {
  every label: Label {
    if label.region == board.area.region {
      board.has_ended(label) == has_ended(label, blocks)
        and board.awaits(label)
          == not (has_ended(label, blocks) or was_announced(events, label.number, label.revision))
    }
  }
}

spec fn has_true_texts(board: Board, blocks: [Block]) -> Bool {
  every at in 0..slot_count {
    if board.slot(at) is some(slot) { is_true(slot, blocks) }
  }
}

spec fn is_true(slot: Slot, blocks: [Block]) -> Bool {
  every at in 0..slot.heading.size {
    if slot.character(at) is some(character) { has_character(blocks, slot.heading, at, character) }
  }
}

proof fn true_text_was_sent(board: Board, blocks: [Block], at: SlotIndex) {
  require board.is_valid(), has_true_texts(board, blocks)
  claim if warning_in(board.slot(at)) is some(warning) { was_sent(warning, board.area, blocks) }
}

spec fn withdrawal_in(outcome: Outcome) -> Event? { :withdrawn(try outcome.withdrawn) }

spec fn completion_in(outcome: Outcome, board: Board) -> Event? {
  match try outcome.completed {
    :announced(at) => :announced(try warning_in(board.slot(at)))
    :restored(at) => :restored(try warning_in(board.slot(at)))
    :corrected(at) => :corrected(try warning_in(board.slot(at)))
  }
}

spec fn followed_by(events: [Event], next: Event?) -> [Event] {
  claim every number: Number {
    shown(result, number)
      == if next is some(event) {
        shown_after(event, number, shown(events, number))
      } else {
        shown(events, number)
      }
  }

  claim every label: Label {
    was_announced(result, label.number, label.revision)
      == (was_announced(events, label.number, label.revision)
        or (next is some(event) and announces(event, label.number, label.revision)))
  }

  if next is some(event) { events + [event] } else { events }
}

spec fn with_outcome(events: [Event], outcome: Outcome, board: Board) -> [Event] {
  followed_by(followed_by(events, withdrawal_in(outcome)), completion_in(outcome, board))
}

// Whether an outcome's events may be reported, and will bring the display into step with the board.
spec fn is_due(outcome: Outcome, board: Board, blocks: [Block], events: [Event]) -> Bool {
  (first, second) = (withdrawal_in(outcome), completion_in(outcome, board))
  (outcome.completed is none) == (second is none)
    and (if first is some(event) { is_justified(event, board.area, blocks, events) })
    and (if second is some(event) {
      is_justified(event, board.area, blocks, followed_by(events, first))
    })
    and agrees(board, blocks, with_outcome(events, outcome, board))
}

spec fn has_block_counts(board: Board, blocks: [Block]) -> Bool {
  every at in 0..slot_count {
    if board.slot(at) is some(slot) {
      board.blocks_unheard(at) == blocks_since(slot.heading, blocks) % (1 << 32)
    }
  }
}

// This is `has_collected`, in the board's terms.
spec fn progresses(was: Board, earlier: [Block], now: Board, blocks: [Block]) -> Bool {
  opaque

  earlier.is_prefix_of(blocks)
    and now.area == was.area
    and every label: Label {
      if label.region == was.area.region and is_announced(was, label) {
        is_announced(now, label) or has_ended(label, blocks[earlier.size..])
      }
    }
    and every at in 0..slot_count {
      arrived = blocks[earlier.size..]
      if was.slot(at) is some(held)
          and not is_overruled(held.heading, was.area, blocks, earlier.size) {
        is_announced(now, held.heading.label)
          or (now.slot(at) is some(slot) and is_still_collecting(slot, held, arrived))
      }
    }
}

spec fn is_announced(board: Board, label: Label) -> Bool {
  not board.awaits(label) and not board.has_ended(label)
}

proof fn progress_adds_up(
  first: Board,
  earliest: [Block],
  second: Board,
  earlier: [Block],
  third: Board,
  blocks: [Block],
) {
  require first.is_valid(),
    progresses(first, earliest, second, earlier),
    progresses(second, earlier, third, blocks)
  claim progresses(first, earliest, third, blocks)
}

proof fn progress_is_collected(was: Receiver, bits: [Bool], now: Receiver) {
  require identical(now.reception(), was.reception().after(bits))
  claim now.has_collected(was) and now.area() == was.area()

  rules_are_kept(was.reception(), bits)
  prove progresses(was.board, was.log.blocks, now.board, now.log.blocks)
}

proof fn arrival_is_due(was: Board, earlier: [Block], events: [Event], arrival: Arrival) {
  require agrees(was, earlier, events), was.may_accept(arrival.block, arrival.condition)

  spec board = after_arrival(was, arrival).0
  spec outcome = after_arrival(was, arrival).1
  spec blocks = earlier + [arrival.block]

  claim is_due(outcome, board, blocks, events)

  unfold after_arrival(was, arrival)
  prove every at in 0..slot_count { slot_follows(was.slot(at), board.slot(at), at, outcome) } by {
    same_text_is_same_warning(was.slot(at), board.slot(at))
  }

  display_follows(was, board, events, outcome)
  prove has_true_texts(board, blocks)
  prove remembers_alerts(board, blocks, with_outcome(events, outcome, board))
  prove has_block_counts(board, blocks)
  prove agrees(board, blocks, with_outcome(events, outcome, board))
  prove (outcome.completed is none) == (completion_in(outcome, board) is none)
  prove if withdrawal_in(outcome) is some(event) { is_justified(event, board.area, blocks, events) }
  if outcome.completed is some(:announced(at) | :restored(at) | :corrected(at)) {
    true_text_was_sent(board, blocks, at)
  }

  prove if completion_in(outcome, board) is some(event) {
    is_justified(event, board.area, blocks, followed_by(events, withdrawal_in(outcome)))
  }
}

proof fn arrival_makes_progress(was: Board, earlier: [Block], arrival: Arrival) {
  require was.is_valid(),
    has_block_counts(was, earlier),
    was.may_accept(arrival.block, arrival.condition)
  claim progresses(was, earlier, after_arrival(was, arrival).0, earlier + [arrival.block])

  unfold after_arrival(was, arrival)
}

proof fn intact_blocks_come(blocks: [Block], signal: [Bool], may_repair: Bool) {
  require come_from(blocks, signal, may_repair)
  claim every intact in blocks_in(signal) { blocks.has(intact) }
  claim may_repair or blocks == blocks_in(signal)
  decreases signal.size

  if signal.is_empty() { return }
  earlier = signal[..signal.size - 1]
  prove blocks_in(signal)
    == blocks_in(earlier)
      + if scanner.frame_ending(signal, signal.size) is some(frame) {
        listed(block.decode(frame))
      } else {
        []
      }

  if come_from(blocks, earlier, may_repair) and blocks_in(signal) == blocks_in(earlier) {
    intact_blocks_come(blocks, earlier, may_repair)
  } else {
    intact_blocks_come(blocks[..blocks.size - 1], earlier, may_repair)
  }
}

// These are the Receiver's own claims.
spec fn Reception.keeps_rules(self) -> Bool {
  come_from(@blocks, @heard, @may_repair) and agrees(@board, @blocks, @events)
}

proof fn rules_are_kept(start: Reception, bits: [Bool]) {
  require start.keeps_rules()

  spec end = start.after(bits)

  claim end.keeps_rules() and progresses(start.board, start.blocks, end.board, end.blocks)

  if bits.last() is some(last) {
    middle = start.after(bits[..bits.size - 1])
    rules_are_kept(start, bits[..bits.size - 1])
    bit_keeps_rules(middle, last)
    progress_adds_up(start.board, start.blocks, middle.board, middle.blocks, end.board, end.blocks)
  }
}

proof fn counting_keeps_rules(board: Board, blocks: [Block], events: [Event]) {
  require agrees(board, blocks, events)
  claim agrees(board.after_bits(1), blocks, events)
    and progresses(board, blocks, board.after_bits(1), blocks)
}

proof fn bit_keeps_rules(start: Reception, bit: Bool) {
  require start.keeps_rules()

  spec end = start.after_bit(bit)

  claim end.keeps_rules() and progresses(start.board, start.blocks, end.board, end.blocks)

  counted = start.board.after_bits(1)
  counting_keeps_rules(start.board, start.blocks, start.events)
  if arrival_in(latest_frame(end.heard), counted, start.may_repair) is some(arrival) {
    arrival_is_due(counted, start.blocks, start.events, arrival)
    arrival_makes_progress(counted, start.blocks, arrival)
  }
}

proof fn next_bit_follows(start: Reception, bits: [Bool], done: Int) {
  require start.keeps_rules(), 0 <= done < bits.size

  spec now = start.after(bits[..done])

  claim agrees(now.board.after_bits(1), now.blocks, now.events)
    and now.board.after_bits(1).is_valid()
  claim (start.heard + bits)[..start.heard.size + done + 1] == now.heard + [bits[done]]
  claim identical(start.after(bits[..done + 1]), now.after_bit(bits[done]))

  rules_are_kept(start, bits[..done])
  counting_keeps_rules(now.board, now.blocks, now.events)
}

spec fn Reception.matches(self, board: Board, log: Log) -> Bool {
  identical(board, @board) and log.blocks == @blocks and log.events == @events
}

// With no gap to fill, bits that end no sound frame are only counted.
proof fn static_is_skipped(start: Reception, bits: [Bool]) {
  spec heard = start.heard + bits

  require not (start.may_repair and start.board.is_assembling())
  require every lag in 0..bits.size { scanner.frame_ending(heard, heard.size - lag) is none }

  claim identical(start.after(bits), Reception {
    ..start,
    heard,
    board: start.board.after_bits(bits.size),
  })

  if bits.last() is some(last) {
    earlier = start.heard + bits[..bits.size - 1]
    prove every lag in 0..bits.size - 1 {
      scanner.frame_ending(earlier, earlier.size - lag) is none
    } by {
      prove scanner.frame_ending(heard, heard.size - (lag + 1)) is none
    }

    static_is_skipped(start, bits[..bits.size - 1])
    prove earlier + [last] == heard
    prove scanner.frame_ending(heard, heard.size - 0) is none
    prove identical(
      start.board.after_bits(bits.size - 1).after_bits(1),
      start.board.after_bits(bits.size),
    )
    prove arrival_in(latest_frame(heard), start.board.after_bits(bits.size), start.may_repair)
      is none
  }
}

// Whether a move that's under way has only dropped messages that don't cover the new area.
spec fn is_moving(start: Reception, area: Area, board: Board, log: Log) -> Bool {
  agrees(board, log.blocks, log.events)
    and log.blocks == start.blocks
    and board.area == start.board.area
    and board.has_counts_of(start.board)
    and (if area == board.area { start.matches(board, log) })
    and every at in 0..slot_count {
      held = start.board.slot(at)
      identical(board.slot(at), held) or identical(board.slot(at), unless_outside(held, area))
    }
}

// Returns the urgency of a message that doesn't cover the new area, or 0 if there's none to drop.
spec fn level_to_drop(held: Slot?, area: Area) -> Int {
  if held is some(slot) and not slot.heading.covers(area) { slot.heading.urgency.level } else { 0 }
}
