// The rules that `Board.accept` is proved to keep, by subject. board_terms.stet defines the terms
// that they use.

part of board

// What `accept` is given. Each rule compares that with the board after the call, and its outcome.
spec data Call { before: Board, block: Block, condition: Condition }

// The block that has just arrived counts toward what's quiet.
spec fn Call.on_arrival(self) -> Board {
  Board { ..@before, blocks_heard: @before.blocks_heard +% 1 }
}

// REVISIONS

// Only a block can end a revision, and only its announcement or its end stops the wait for it.
spec fn Call.ends_only_what_it_is_told_to(self, after: Board, outcome: Outcome) -> Bool {
  every label: Label {
    if label.region == after.area.region {
      after.has_ended(label) == (@before.has_ended(label) or ends(@block, label))
        and after.awaits(label)
          == (@before.awaits(label)
            and not ends(@block, label)
            and not (label == @block.label() and outcome.completed is some(:announced(_))))
    }
  }
}

// Each character in a slot was there already, or has just come in a piece with the same heading.
spec fn Call.never_mixes_headings(self, after: Board) -> Bool {
  every at in 0..slot_count {
    if after.slot(at) is some(slot) { is_made_from(slot, @before.slot(at), @block) }
  }
}

// WHO GETS A SLOT

// A current message for this area does get a slot, if one is free or holds something less urgent.
// It can also take the slot of an equally urgent one that's quiet, or until it's announced, of one
// that has been and isn't fresh.
spec fn Call.admits_if_there_is_room(self, after: Board) -> Bool {
  if @block is :piece(piece)
      and @before.wants(piece.heading)
      and @on_arrival().has_room_for(piece.heading) {
    any at in 0..slot_count { after.slot(at)?.heading.label == piece.heading.label }
  }
}

// A quiet message never keeps out a current one that's at least as urgent. That gets a slot, unless
// its revision has one already.
spec fn Call.admits_despite_quiet_messages(self, after: Board) -> Bool {
  if @block is :piece(piece) and @before.wants(piece.heading) {
    every at in 0..slot_count {
      if @before.slot(at) is some(held)
          and @on_arrival().is_quiet(at)
          and held.heading.urgency.level <= piece.heading.urgency.level {
        any other in 0..slot_count {
          after.slot(other)?.heading == piece.heading
            or @before.slot(other)?.heading.label == piece.heading.label
        }
      }
    }
  }
}

// WHO LOSES A SLOT

// Returns the message that loses this slot, unless that's because the block ends it.
spec fn Call.displaced(self, after: Board, at: SlotIndex) -> Heading? {
  held = try @before.slot(at)?.heading
  if after.slot(at)?.heading == held or ends(@block, held.label) { none } else { held }
}

// A message is only displaced by one for this area that's at least as urgent. This is SPEC.md's own
// rule, so it doesn't use `gives_way`, and would catch a mistake there.
spec fn Call.never_displaces_for_less_urgent(self, after: Board) -> Bool {
  every at in 0..slot_count {
    if @displaced(after, at) is some(held) {
      @block is :piece(piece)
        and piece.heading.covers(after.area)
        and piece.heading.urgency.level >= held.urgency.level
    }
  }
}

// A message is only displaced if no slot is free, and none holds anything less urgent.
spec fn Call.displaces_only_the_least_urgent(self, after: Board) -> Bool {
  every at in 0..slot_count {
    if @displaced(after, at) is some(held) {
      every other in 0..slot_count {
        (@before.slot(other)?.heading.urgency.level else 0) >= held.urgency.level
      }
    }
  }
}

// It's only displaced by a message that it has to give way to, which had no slot and takes this
// one. So two that have been announced never take turns on the display.
spec fn Call.displaces_only_what_gives_way(self, after: Board) -> Bool {
  every at in 0..slot_count {
    if @displaced(after, at) is not none {
      @block is :piece(piece)
        and @on_arrival().gives_way(at, piece.heading)
        and after.slot(at)?.heading == piece.heading
        and every other in 0..slot_count { @before.slot(other)?.heading != piece.heading }
    }
  }
}

// Until it has been announced, a message only gives way to an equally urgent one if it's quiet.
spec fn Call.lets_unannounced_messages_finish(self, after: Board) -> Bool {
  every at in 0..slot_count {
    if @displaced(after, at) is some(held) and @before.awaits(held.label) {
      overrules(@block, held, after.area)
        or (rivals(@block, held, after.area) and @on_arrival().is_quiet(at))
    }
  }
}

// PIECES AND REPAIRS

// A piece is stored if its message has a slot.
spec fn Call.stores_the_piece(self, after: Board) -> Bool {
  if @block is :piece(piece) {
    every at in 0..slot_count {
      if after.slot(at) is some(slot) and slot.heading == piece.heading {
        not slot.lacks(piece.index)
      }
    }
  }
}

// A message that keeps its slot keeps its pieces. A complete one stays just as it is, unless this
// is a copy of a piece that was repaired.
spec fn Call.keeps_pieces(self, after: Board) -> Bool {
  every at in 0..slot_count {
    if @before.slot(at) is some(held)
        and after.slot(at) is some(slot)
        and slot.heading == held.heading {
      has_pieces_of(slot, held)
        and if held.is_complete() and not replaces_repair(@block, held) { identical(slot, held) }
    }
  }
}

// A slot keeps a piece's first intact copy, or until there is one, its first repair.
spec fn Call.keeps_best_copies(self, after: Board) -> Bool {
  every at in 0..slot_count {
    if after.slot(at) is some(slot) {
      if @before.slot(at) is some(held) and held.heading == slot.heading {
        is_updated(slot, held, @block, @condition)
      } else {
        is_updated(slot, Slot.new(slot.heading), @block, @condition)
      }
    }
  }
}

// A repair only fills a gap. It moves no message, and changes nothing that a slot has.
spec fn Call.repairs_only_gaps(self, after: Board, outcome: Outcome) -> Bool {
  if @condition is :repaired {
    outcome.withdrawn is none
      and outcome.completed is not some(:corrected(_))
      and after.has_only_filled_gaps(@before)
  }
}

// WHAT THE DISPLAY IS TOLD

// Only a complete message for this area is reported, and it's announced just the first time.
spec fn Call.announces_once(self, after: Board, outcome: Outcome) -> Bool {
  if outcome.completed is some(:announced(at) | :restored(at)) {
    after.shows(at, @block.label())
      and not after.awaits(@block.label())
      and (outcome.completed is some(:announced(_))) == @before.awaits(@block.label())
  }
}

// No message becomes complete without being reported.
spec fn Call.reports_every_completion(self, after: Board, outcome: Outcome) -> Bool {
  every at in 0..slot_count {
    if after.slot(at) is some(slot) and slot.is_complete() {
      @before.shows(at, slot.heading.label) or outcome.puts_on_display(at)
    }
  }
}

// A warning that stays on the display is never announced or restored again. It's corrected just
// when its text changes.
spec fn Call.corrects_changed_texts(self, after: Board, outcome: Outcome) -> Bool {
  every at in 0..slot_count {
    if @before.slot(at) is some(held)
        and held.is_complete()
        and after.slot(at) is some(slot)
        and slot.heading == held.heading {
      slot.is_complete()
        and not outcome.puts_on_display(at)
        and (outcome.completed == :corrected(at)) == not slot.reads_like(held)
    }
  }
}

// Nothing else is corrected, and a correction comes alone.
spec fn Call.corrects_nothing_else(self, after: Board, outcome: Outcome) -> Bool {
  if outcome.completed is some(:corrected(at)) {
    outcome.withdrawn is none
      and @before.shows(at, @block.label())
      and after.shows(at, @block.label())
  }
}

// A complete message that loses its slot is withdrawn, with the true reason.
spec fn Call.withdraws_what_is_lost(self, after: Board, outcome: Outcome) -> Bool {
  every at in 0..slot_count {
    if after.has_lost(@before, at) and @before.slot(at) is some(held) {
      outcome.withdrawn == Withdrawal {
        number: held.heading.label.number,
        reason: reason_for(@block, held.heading.label),
      }
    }
  }
}

spec fn Call.withdraws_nothing_else(self, after: Board, outcome: Outcome) -> Bool {
  if outcome.withdrawn is not none {
    any at in 0..slot_count { after.has_lost(@before, at) }
  }
}

// THE COUNTS FOR QUIET, STALE AND FRESH

// A message has been unheard for the number of blocks since a piece with its own heading.
spec fn Call.counts_blocks_unheard(self, after: Board) -> Bool {
  every at in 0..slot_count {
    if after.slot(at) is some(slot) {
      after.blocks_unheard(at)
        == if @block is :piece(piece) and piece.heading == slot.heading {
          0
        } else {
          @before.blocks_unheard(at) +% 1
        }
    }
  }
}

// A message's count of bits starts again just when it's announced or restored.
spec fn Call.restarts_bits_shown(self, after: Board, outcome: Outcome) -> Bool {
  every at in 0..slot_count {
    after.bits_shown(at) == if outcome.puts_on_display(at) { 0 } else { @before.bits_shown(at) }
  }
}
