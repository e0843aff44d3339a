// The terms that the Board's claims use, and those in proved.stet. They repeat some of the code's
// numbers and decisions on purpose, so that one slip can't change both.

part of board

// Each slot holds a different warning, which covers the listener, at its latest revision. A
// complete one has been announced.
pub spec fn Board.is_valid(self) -> Bool {
  every at in 0..slot_count {
    if @slot(at) is some(slot) {
      label = slot.heading.label
      slot.heading.covers(@area)
        and @latest[label.number].revision == label.revision
        and @latest[label.number].stage is not :cancelled
        and not (slot.is_complete() and @awaits(label))
        and every other in 0..at { @slot(other)?.heading.label.number != label.number }
    }
  }
}

pub spec fn Board.may_accept(self, block: Block, condition: Condition) -> Bool {
  condition is :intact or (block is :piece(piece) and @lacks(piece))
}

spec fn replaces_repair(block: Block, held: Slot) -> Bool {
  block is :piece(piece) and piece.heading == held.heading and held.is_repaired(piece.index)
}

// Whether a block cancels this revision of a warning, or belongs to a later one.
pub spec fn ends(block: Block, label: Label) -> Bool {
  sent = block.label()
  sent.region == label.region
    and sent.number == label.number
    and (sent.revision > label.revision or (sent == label and block is :cancellation(_)))
}

// Whether a block ends a message, or is more urgent and for the same listener.
pub spec fn overrules(block: Block, heading: Heading, area: Area) -> Bool {
  ends(block, heading.label)
    or (block is :piece(piece)
      and piece.heading.covers(area)
      and piece.heading.urgency.level > heading.urgency.level)
}

// Whether a block is part of another warning that's just as urgent, for the same listener.
pub spec fn rivals(block: Block, heading: Heading, area: Area) -> Bool {
  block is :piece(piece)
    and piece.heading.covers(area)
    and piece.heading.urgency == heading.urgency
    and piece.heading.label.number != heading.label.number
}

pub spec fn reason_for(block: Block, label: Label) -> Reason {
  if not ends(block, label) { return :displaced }
  if block is :cancellation(_) { :cancelled } else { :revised }
}

spec fn Outcome.puts_on_display(self, at: SlotIndex) -> Bool {
  @completed == :announced(at) or @completed == :restored(at)
}

// Whether a slot had a complete message, and no longer has it.
spec fn Board.has_lost(self, earlier: Board, at: SlotIndex) -> Bool {
  earlier.slot(at) is some(held) and held.is_complete() and @slot(at)?.heading != held.heading
}

spec fn has_pieces_of(slot: Slot, earlier: Slot) -> Bool {
  every index: PieceIndex {
    if slot.lacks(index) { earlier.lacks(index) }
  }
}

spec fn Board.has_only_filled_gaps(self, earlier: Board) -> Bool {
  opaque

  (every label: Label { @has_ended(label) == earlier.has_ended(label) })
    and every at in 0..slot_count {
      @slot(at)?.heading == earlier.slot(at)?.heading
        and if earlier.slot(at) is some(held) and @slot(at) is some(slot) {
          has_text_of(slot, held)
        }
    }
}

spec fn has_text_of(slot: Slot, earlier: Slot) -> Bool {
  every at in 0..earlier.heading.size {
    earlier.character(at) is none or slot.character(at) == earlier.character(at)
  }
}

// Whether a slot has taken a piece that fills a gap or replaces a repair, and nothing else.
spec fn is_updated(slot: Slot, earlier: Slot, block: Block, condition: Condition) -> Bool {
  if block is :piece(piece)
      and piece.heading == earlier.heading
      and (earlier.lacks(piece.index)
        or (earlier.is_repaired(piece.index) and condition is :intact)) {
    slot.has_taken(piece, condition, earlier)
  } else {
    identical(slot, earlier)
  }
}

pub spec fn Board.has_ended(self, label: Label) -> Bool {
  latest = @latest[label.number]
  latest.revision > label.revision
    or (latest.revision == label.revision and latest.stage is :cancelled)
}

// Whether a message is current, and for this area.
spec fn Board.wants(self, heading: Heading) -> Bool {
  heading.covers(@area) and not @has_ended(heading.label)
}

spec fn Board.is_quiet(self, at: SlotIndex) -> Bool {
  @slot(at) is some(held) and not held.is_complete() and @blocks_unheard(at) > 1875
}

pub spec fn Board.is_fresh(self, at: SlotIndex) -> Bool {
  @slot(at) is some(held) and held.is_complete() and @bits_shown(at) <= 38_400
}

// Returns the board after some bits have arrived, and before any block that they end.
pub spec fn Board.after_bits(self, bits: Int) -> Board {
  require bits >= 0

  var board = self
  for at in 0..slot_count {
    board.shown_for_bits[at] = u16(min(@shown_for_bits[at] + bits, 65_535))
  }

  board
}

// Whether the counts that tell what's quiet, fresh and stale are the same.
pub spec fn Board.has_counts_of(self, earlier: Board) -> Bool {
  every at in 0..slot_count {
    @blocks_unheard(at) == earlier.blocks_unheard(at) and @bits_shown(at) == earlier.bits_shown(at)
  }
}

spec fn Board.has_room_for(self, heading: Heading) -> Bool {
  any at in 0..slot_count { @slot(at) is none or @gives_way(at, heading) }
}

// Whether a slot's message may be displaced by a newcomer.
spec fn Board.gives_way(self, at: SlotIndex, newcomer: Heading) -> Bool {
  opaque

  held = @slot(at)?.heading else return false
  if held.urgency != newcomer.urgency { return held.urgency.level < newcomer.urgency.level }
  @is_quiet(at) or (@awaits(newcomer.label) and not @awaits(held.label) and not @is_fresh(at))
}

// Whether a revision could still be announced.
pub spec fn Board.awaits(self, label: Label) -> Bool {
  latest = @latest[label.number]
  latest.revision < label.revision
    or (latest.revision == label.revision and latest.stage is :awaited)
}

pub spec fn Board.shows(self, at: SlotIndex, label: Label) -> Bool {
  @slot(at) is some(slot)
    and slot.heading.label == label
    and slot.is_complete()
    and slot.heading.covers(@area)
}

// Whether each warning has only moved on, to a higher revision or a later stage.
spec fn Board.remembers(self, earlier: Board) -> Bool {
  every number in 0..number_count {
    (was, now) = (earlier.latest[number], @latest[number])
    now.revision > was.revision
      or (now.revision == was.revision and Int(now.stage) >= Int(was.stage))
  }
}

spec fn is_made_from(slot: Slot, earlier: Slot?, block: Block) -> Bool {
  every at in 0..slot.heading.size {
    slot.character(at) is none
      or (earlier is some(was)
        and was.heading == slot.heading
        and was.character(at) == slot.character(at))
      or (block is :piece(piece)
        and piece.heading == slot.heading
        and piece.character(at) == slot.character(at))
  }
}
