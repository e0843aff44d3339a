// The rules that span a whole broadcast. Each is a function that takes a new Board through any
// steps at all. They're only here for their proofs, and the package's users can't import them.

import ./block { Area, Block, Label }
import ./board { Board, SlotIndex, ends, slot_count }

pub type Step = hear(Block) | drop_if_stale(SlotIndex, u32)

// No revision is announced twice, and each one on the display has been announced.
pub fn count_alerts(area: Area, steps: [Step], label: Label) -> (Board, Int) {
  claim result.1 <= 1
  claim if is_shown(result.0, label) { result.1 == 1 }

  var board = Board.new(area), alerts = 0
  for step in steps {
    invariant board.is_valid() and board.area == area
    invariant alerts == 0 or (alerts == 1 and not board.awaits(label))
    invariant if label.region == area.region {
      alerts == 1 or board.awaits(label) or board.has_ended(label)
    }

    invariant if is_shown(board, label) { alerts == 1 }

    if take_step(edit board, step) == label { alerts += 1 }
  }

  (board, alerts)
}

// Once a revision has been cancelled or replaced, it's never on the display again.
pub fn hear_between(
  area: Area,
  before: [Step],
  block: Block,
  after: [Step],
  label: Label,
) -> Board {
  claim if ends(block, label) { not is_shown(result, label) }

  var board = Board.new(area)
  for step in before {
    invariant board.is_valid() and board.area == area

    _ = take_step(edit board, step)
  }

  _ = board.accept(block)
  for step in after {
    invariant board.is_valid() and board.area == area
    invariant if ends(block, label) and label.region == area.region { board.has_ended(label) }

    _ = take_step(edit board, step)
  }

  board
}

// Returns the revision that the step announces.
fn take_step(edit board: Board, step: Step) -> Label? {
  match step {
    :hear(block) => if board.accept(block).completed is some(:announced(at)) {
      return board.slots[at]?.heading.label
    }
    :drop_if_stale(at, patience) => _ = board.drop_if_stale(at, patience)
  }

  none
}

spec fn is_shown(board: Board, label: Label) -> Bool {
  any at in 0..slot_count {
    board.slots[at] is some(slot) and slot.heading.label == label and slot.is_complete()
  }
}
