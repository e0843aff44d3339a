// The terms that the Receiver's claims use, which put the rules as a listener would.

part of warncast

internal spec fn Receiver.area(self) -> Area { @board.area }

// Returns every bit that has been fed.
internal spec fn Receiver.heard(self) -> [Bool] { @scanner.heard() }

// Returns every event that has been reported.
internal spec fn Receiver.events(self) -> [Event] { @log.events }

internal spec fn Receiver.slot(self, at: SlotIndex) -> Slot? { @board.slot(at) }

spec fn Repair.is_up_to_date(self, board: Board) -> Bool {
  @is_needed == (@is_on and board.is_assembling())
}

internal spec fn blocks_in(signal: [Bool]) -> [Block] {
  scanner.frames_in(signal).flat_map(frame => listed(block.decode(frame)))
}

// Returns what a display that has followed these events is showing for a warning's number.
internal spec fn shown(events: [Event], number: Number) -> Warning? {
  last = events.last() else return none
  shown_after(last, number, shown(events[..events.size - 1], number))
}

spec fn shown_after(event: Event, number: Number, before: Warning?) -> Warning? {
  match event {
    :announced(warning) | :restored(warning) | :corrected(warning) => if warning.number == number {
      warning
    } else {
      before
    }
    :withdrawn(gone) => if gone.number == number { none } else { before }
  }
}

// No warning stays on the display once a block has revised or cancelled it.
internal proof fn nothing_outdated_is_shown(receiver: Receiver, number: Number) {
  claim if shown(receiver.events(), number) is some(warning) {
    not has_ended(warning.label(receiver.area()), blocks_in(receiver.heard()))
  }

  intact_blocks_are_heard(receiver)
}

// Wherever the listener has been, each warning on the display covers where they are now.
internal proof fn only_local_warnings_are_shown(receiver: Receiver, number: Number) {
  claim if shown(receiver.events(), number) is some(warning) {
    was_sent(warning, receiver.area(), receiver.log.blocks)
  }

  prove every at in 0..slot_count {
    if warning_in(receiver.slot(at)) is some(warning) {
      was_sent(warning, receiver.area(), receiver.log.blocks)
    }
  }
}

// Whether an event may be reported, after these blocks and these earlier events.
spec fn is_justified(event: Event, area: Area, blocks: [Block], events: [Event]) -> Bool {
  opaque

  match event {
    :announced(warning) | :restored(warning) => shown(events, warning.number) is none
      and was_sent(warning, area, blocks)
      and not has_ended(warning.label(area), blocks)
      and was_announced(events, warning.number, warning.revision) == (event is :restored(_))
    :corrected(warning) => shown(events, warning.number) is some(wrong)
      and wrong.revision == warning.revision
      and wrong.urgency == warning.urgency
      and wrong.text != warning.text
      and was_sent(warning, area, blocks)
      and not has_ended(warning.label(area), blocks)
    :withdrawn(gone) =>
      shown(events, gone.number) is some(warning) and explains(gone.reason, warning, area, blocks)
  }
}

spec fn Warning.label(self, area: Area) -> Label {
  Label { region: area.region, number: @number, revision: @revision }
}

// Whether every character of a whole text came under one heading, which covers the listener.
spec fn was_sent(warning: Warning, area: Area, blocks: [Block]) -> Bool {
  any heading: Heading {
    heading.label == warning.label(area)
      and heading.covers(area)
      and heading.urgency == warning.urgency
      and heading.size == warning.text.size
      and every at in 0..warning.text.size { has_character(blocks, heading, at, warning.text[at]) }
  }
}

spec fn has_character(blocks: [Block], heading: Heading, at: Int, character: u8) -> Bool {
  any sent in blocks {
    sent is :piece(piece)
      and piece.heading == heading
      and piece.character(at) is some(found)
      and found == character
  }
}

spec fn has_ended(label: Label, blocks: [Block]) -> Bool {
  any sent in blocks { ends(sent, label) }
}

spec fn was_announced(events: [Event], number: Number, revision: u16) -> Bool {
  any event in events { announces(event, number, revision) }
}

spec fn announces(event: Event, number: Number, revision: u16) -> Bool {
  event is :announced(warning) and warning.number == number and warning.revision == revision
}

internal spec fn is_stale(event: Event) -> Bool {
  event is :withdrawn(gone) and gone.reason is :stale
}

internal spec fn is_moved(event: Event) -> Bool {
  event is :withdrawn(gone) and gone.reason is :moved
}

// Whether the latest block gives a warning this reason to go. `drop_stale` and `move_to` have their
// own claims.
spec fn explains(reason: Reason, warning: Warning, area: Area, blocks: [Block]) -> Bool {
  match reason {
    :revised =>
      blocks.last() is some(sent) and sent is :piece(_) and ends(sent, warning.label(area))
    :cancelled =>
      blocks.last() is some(sent) and sent is :cancellation(_) and ends(sent, warning.label(area))
    :displaced => blocks.last() is some(:piece(piece))
      and piece.heading.covers(area)
      and piece.heading.urgency.level >= warning.urgency.level
    :stale | :moved => true
  }
}

// Whether these are all of a signal's intact blocks, in order. If pieces may be repaired, they can
// come between those, at a point where the latest 192 bits are one or two bits from them.
internal spec fn come_from(blocks: [Block], signal: [Bool], may_repair: Bool) -> Bool {
  opaque

  decreases signal.size

  frame = latest_frame(signal) else return blocks.is_empty()
  earlier = signal[..signal.size - 1]
  intact = if check.is_sound(frame) { block.decode(frame) } else { none }
  (intact is none and come_from(blocks, earlier, may_repair))
    or (blocks.last() is some(last)
      and (intact == last
        or (intact is none and may_repair and last is :piece(piece) and piece.is_near(frame)))
      and come_from(blocks[..blocks.size - 1], earlier, may_repair))
}

spec fn latest_frame(signal: [Bool]) -> Frame? {
  if signal.size >= 192 { frame_of(signal[signal.size - 192..]) } else { none }
}

// So repair never hides an intact block, and with it off, there are no others.
internal proof fn intact_blocks_are_heard(receiver: Receiver) {
  claim every intact in blocks_in(receiver.heard()) { receiver.log.blocks.has(intact) }
  claim receiver.repair.is_on or receiver.log.blocks == blocks_in(receiver.heard())

  intact_blocks_come(receiver.log.blocks, receiver.heard(), receiver.repair.is_on)
}

// A plain receiver, which takes a bit at a time and skips no work. Feeding a Receiver is proved to
// do just the same. So all that board.stet claims about who gets a slot, who keeps one and what a
// repair does holds for a Receiver too.
internal spec data Reception {
  may_repair: Bool,
  heard: List<Bool>,
  board: Board,
  blocks: List<Block>,
  events: List<Event>,
}

internal spec fn Receiver.reception(self) -> Reception {
  Reception {
    may_repair: @repair.is_on,
    heard: @heard(),
    board: @board,
    blocks: @log.blocks,
    events: @log.events,
  }
}

internal spec fn Reception.after(self, bits: [Bool]) -> Reception {
  opaque

  claim result.heard == @heard + bits and result.may_repair == @may_repair

  last = bits.last() else return self
  @after(bits[..bits.size - 1]).after_bit(last)
}

spec fn Reception.after_bit(self, bit: Bool) -> Reception {
  opaque

  (heard, counted) = (@heard + [bit], @board.after_bits(1))
  arrival = arrival_in(latest_frame(heard), counted, @may_repair)
    else return Reception { ..self, heard, board: counted }
  (board, outcome) = after_arrival(counted, arrival)
  events = with_outcome(@events, outcome, board)
  Reception { ..self, heard, board, blocks: @blocks + [arrival.block], events }
}

spec fn arrival_in(window: Frame?, board: Board, may_repair: Bool) -> Arrival? {
  frame = try window
  if check.is_sound(frame) {
    return Arrival { block: try block.decode(frame), condition: :intact }
  }

  piece = try block.repair(frame)
  if not (may_repair and board.lacks(piece)) { return none }
  Arrival { block: :piece(piece), condition: :repaired }
}

spec fn after_arrival(board: Board, arrival: Arrival) -> (Board, Outcome) {
  opaque

  require board.may_accept(arrival.block, arrival.condition)

  if not board.is_valid() { return (board, Outcome {}) }  // A receiver's always is.
  var next = board
  outcome = next.accept(arrival.block, arrival.condition)
  (next, outcome)
}

// So the events don't depend on how the bits are split among calls.
internal proof fn splitting_changes_nothing(start: Reception, first: [Bool], second: [Bool]) {
  claim identical(start.after(first).after(second), start.after(first + second))

  if not second.is_empty() {
    splitting_changes_nothing(start, first, second[..second.size - 1])
  }
}

// Whether each message that had a slot has been announced, or else is still waiting for a piece and
// has all that have arrived. It leaves out one that a block has ended, or may have displaced.
internal spec fn Receiver.has_collected(self, earlier: Receiver) -> Bool {
  earlier.log.blocks.is_prefix_of(@log.blocks) and every at in 0..slot_count {
    start = earlier.log.blocks.size
    if earlier.slot(at) is some(held)
        and not is_overruled(held.heading, @area(), @log.blocks, start) {
      was_announced(@events(), held.heading.label.number, held.heading.label.revision)
        or (@slot(at) is some(slot) and is_still_collecting(slot, held, @log.blocks[start..]))
    }
  }
}

// So a message is announced once the pieces that it lacked have arrived.
internal proof fn last_piece_announces(
  earlier: Receiver,
  later: Receiver,
  at: SlotIndex,
  held: Slot,
) {
  require later.has_collected(earlier), identical(earlier.slot(at), some(held))

  spec start = earlier.log.blocks.size

  require not is_overruled(held.heading, later.area(), later.log.blocks, start)
  require every index: PieceIndex {
    if held.lacks(index) { has_piece(later.log.blocks[start..], held.heading, index) }
  }

  claim was_announced(later.events(), held.heading.label.number, held.heading.label.revision)
}

// Whether a block from `start` on ends a message, or is more urgent, or is just as urgent and finds
// it quiet.
spec fn is_overruled(heading: Heading, area: Area, blocks: [Block], start: Int) -> Bool {
  any at, sent in blocks {
    at >= start
      and (overrules(sent, heading, area)
        or (rivals(sent, heading, area) and blocks_since(heading, blocks[..at]) + 1 > 1875))
  }
}

spec fn is_still_collecting(slot: Slot, earlier: Slot, arrived: [Block]) -> Bool {
  slot.heading == earlier.heading and not slot.is_complete() and every index: PieceIndex {
    if slot.lacks(index) {
      earlier.lacks(index) and not has_piece(arrived, slot.heading, index)
    }
  }
}

spec fn has_piece(blocks: [Block], heading: Heading, index: PieceIndex) -> Bool {
  any sent in blocks {
    sent is :piece(piece) and piece.heading == heading and piece.index == index
  }
}

internal spec fn Receiver.slot_unless_stale(self, at: SlotIndex, patience: u32) -> Slot? {
  unless_stale(@slot(at), @log.blocks, patience)
}

// The count of blocks wraps after 2^32, which is 21 years of clean signal.
spec fn unless_stale(held: Slot?, blocks: [Block], patience: u32) -> Slot? {
  slot = try held
  if blocks_since(slot.heading, blocks) % (1 << 32) > patience { none } else { slot }
}

spec fn blocks_since(heading: Heading, blocks: [Block]) -> Int {
  claim result >= 0

  last = blocks.last() else return 0
  if last is :piece(piece) and piece.heading == heading { return 0 }
  blocks_since(heading, blocks[..blocks.size - 1]) + 1
}

internal spec fn unless_outside(held: Slot?, area: Area) -> Slot? {
  slot = try held
  if slot.heading.covers(area) { slot } else { none }
}
