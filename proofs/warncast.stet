// How the board stays in step with the blocks and the events so far.

part of warncast

spec fn warning_in(held: Slot?) -> Warning? {
  opaque

  claim (result is not none) == (held is some(slot) and slot.is_complete())
  claim if result is some(warning) and held is some(slot) {
    warning.number == slot.heading.label.number
      and warning.revision == slot.heading.label.revision
      and warning.urgency == slot.heading.urgency
  }

  slot = try held
  Label { number, revision, .. } = slot.heading.label
  Warning { number, revision, urgency: slot.heading.urgency, text: try slot.text() }
}

spec fn slot_follows(was: Slot?, now: Slot?, at: SlotIndex, outcome: board.Outcome) -> Bool {
  is_completed = outcome.completed == :announced(at) or outcome.completed == :restored(at)
  if warning_in(was) is some(warning) and outcome.withdrawn?.number != warning.number {
    identical(now, was) and not is_completed
  } else {
    (warning_in(now) is not none) == is_completed
  }
}

spec fn shows_events(board: Board, events: [Event]) -> Bool {
  (every at in 0..slot_count {
    if warning_in(board.slots[at]) is some(warning) { shown(events, warning.number) == warning }
  })
    and every number: Number {
      shown(events, number) is none
        or any at in 0..slot_count { warning_in(board.slots[at])?.number == number }
    }
}
