// How the board stays in step with the blocks and the events so far.

part of warncast

spec fn warning_in(held: Slot?) -> Warning? {
  opaque

  claim (result is not none) == (held is some(slot) and slot.is_complete())
  claim if result is some(warning) and held is some(slot) {
    warning.number == slot.heading.label.number
      and warning.revision == slot.heading.label.revision
      and warning.urgency == slot.heading.urgency
      and warning.text.size == slot.heading.size
      and every at in 0..warning.text.size { slot.character(at) == warning.text[at] }
  }

  slot = try held
  Label { number, revision, .. } = slot.heading.label
  Warning { number, revision, urgency: slot.heading.urgency, text: try slot.text() }
}

spec fn slot_follows(was: Slot?, now: Slot?, at: SlotIndex, outcome: Outcome) -> Bool {
  is_completed = outcome.completed == :announced(at) or outcome.completed == :restored(at)
  if warning_in(was) is some(warning) and outcome.withdrawn?.number != warning.number {
    identical(now, was) and not is_completed
  } else {
    (warning_in(now) is not none) == is_completed
  }
}

spec fn shows_events(board: Board, events: [Event]) -> Bool {
  (every at in 0..slot_count {
    if warning_in(board.slot(at)) is some(warning) { shown(events, warning.number) == warning }
  })
    and every number: Number {
      shown(events, number) is none
        or any at in 0..slot_count { warning_in(board.slot(at))?.number == number }
    }
}

spec fn agrees(board: Board, blocks: [Block], events: [Event]) -> Bool {
  opaque

  board.is_valid()
    and shows_events(board, events)
    and remembers_alerts(board, blocks, events)
    and has_true_texts(board, blocks)
    and is_timed(board, blocks)
}

spec fn remembers_alerts(board: Board, blocks: [Block], events: [Event]) -> Bool {
  every label: Label {
    if label.region == board.area.region {
      board.has_ended(label) == has_ended(label, blocks)
        and board.awaits(label)
          == not (has_ended(label, blocks) or was_announced(events, label.number, label.revision))
    }
  }
}

spec fn has_true_texts(board: Board, blocks: [Block]) -> Bool {
  every at in 0..slot_count {
    if board.slot(at) is some(slot) { is_true(slot, blocks) }
  }
}

spec fn is_true(slot: Slot, blocks: [Block]) -> Bool {
  every at in 0..slot.heading.size {
    if slot.character(at) is some(character) { has_character(blocks, slot.heading, at, character) }
  }
}

spec fn withdrawal_in(outcome: Outcome) -> Event? { :withdrawn(try outcome.withdrawn) }

spec fn completion_in(outcome: Outcome, board: Board) -> Event? {
  match try outcome.completed {
    :announced(at) => :announced(try warning_in(board.slot(at)))
    :restored(at) => :restored(try warning_in(board.slot(at)))
    :corrected(at) => :corrected(try warning_in(board.slot(at)))
  }
}

spec fn followed_by(events: [Event], next: Event?) -> [Event] {
  claim every number: Number {
    shown(result, number)
      == if next is some(event) {
        shown_after(event, number, shown(events, number))
      } else {
        shown(events, number)
      }
  }

  claim every label: Label {
    was_announced(result, label.number, label.revision)
      == (was_announced(events, label.number, label.revision)
        or (next is some(event) and announces(event, label.number, label.revision)))
  }

  if next is some(event) { events + [event] } else { events }
}

// Whether an outcome's events may be reported, and will bring the display into step with the board.
spec fn is_due(outcome: Outcome, board: Board, blocks: [Block], events: [Event]) -> Bool {
  (first, second) = (withdrawal_in(outcome), completion_in(outcome, board))
  (outcome.completed is none) == (second is none)
    and (if first is some(event) { is_justified(event, board.area, blocks, events) })
    and (if second is some(event) {
      is_justified(event, board.area, blocks, followed_by(events, first))
    })
    and agrees(board, blocks, followed_by(followed_by(events, first), second))
}

spec fn is_timed(board: Board, blocks: [Block]) -> Bool {
  every at in 0..slot_count {
    if board.slot(at) is some(slot) {
      board.silence(at) == blocks_since(slot.heading, blocks) % (1 << 32)
    }
  }
}

// This is `has_collected`, in the board's terms.
spec fn progresses(was: Board, earlier: [Block], now: Board, blocks: [Block]) -> Bool {
  opaque

  earlier.is_prefix_of(blocks)
    and now.area == was.area
    and every label: Label {
      if label.region == was.area.region and is_announced(was, label) {
        is_announced(now, label) or has_ended(label, blocks[earlier.size..])
      }
    }
    and every at in 0..slot_count {
      arrived = blocks[earlier.size..]
      if was.slot(at) is some(held)
          and not is_overruled(held.heading, was.area, blocks, earlier.size) {
        is_announced(now, held.heading.label)
          or (now.slot(at) is some(slot) and is_still_collecting(slot, held, arrived))
      }
    }
}

spec fn is_announced(board: Board, label: Label) -> Bool {
  not board.awaits(label) and not board.has_ended(label)
}

proof fn progress_starts(board: Board, blocks: [Block], events: [Event]) {
  require agrees(board, blocks, events)
  claim progresses(board, blocks, board, blocks) and board.is_valid()
}

proof fn progress_adds_up(
  first: Board,
  earliest: [Block],
  second: Board,
  earlier: [Block],
  third: Board,
  blocks: [Block],
) {
  require first.is_valid(),
    progresses(first, earliest, second, earlier),
    progresses(second, earlier, third, blocks)
  claim progresses(first, earliest, third, blocks)
}

proof fn progress_is_collected(was: Receiver, now: Receiver) {
  require progresses(was.board, was.log.blocks, now.board, now.log.blocks)
  claim now.has_collected(was)
}

proof fn replays_add_up(
  first: Board,
  earliest: [Block],
  second: Board,
  earlier: [Block],
  third: Board,
  blocks: [Block],
) {
  require replays(first, earliest, second, earlier), replays(second, earlier, third, blocks)
  claim replays(first, earliest, third, blocks)
}
