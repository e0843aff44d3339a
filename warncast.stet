// A receiver for fire and flood warnings that are carried beside a radio station's sound.
//
// Give it the demodulator's bits, starting anywhere. It finds the blocks, collects the pieces that
// survive each pass of the station's loop or can be repaired, and reports complete warnings for the
// listener's area. It takes under two kilobytes, and no heap. rules.stet defines the terms that its
// claims use.

pub module

part rules, proofs/warncast

import hint
import ./block { Block, Condition, Frame, Heading, Label, PieceIndex }
import ./board { Board, Outcome, SlotIndex, ends, overrules, repair_is_tried, rivals, slot_count }
import ./check { Lag, Stride }
import ./scanner { Scanner, listed }
import ./slot { Slot }
import ./stream { bits_of, frame_of, low_bits }

must not panic

// An hour of clean signal, at 1,200 bits a second.
pub const default_patience: u32 = 22_500

pub type Region = block.Region
pub type District = block.District
pub type Area = block.Area
pub type Number = block.Number
pub type Urgency = block.Urgency
pub type Reason = board.Reason
pub type Withdrawal = board.Withdrawal

// A complete warning. Its text is borrowed from the receiver.
pub data Warning { number: Number, revision: u16, urgency: Urgency, text: Str }

// A change to what the display should show.
pub type Event =
  // Show this, and alert the listener. It happens once for each revision.
  | announced(Warning)
  // Show this with no alert. It was announced before, and has got a slot again.
  | restored(Warning)
  // Show this in place of the old text, with no alert. One of its pieces had been repaired wrongly.
  | corrected(Warning)
  // Stop showing a warning.
  | withdrawn(Withdrawal)

// `new` and the methods that take a closure are never inlined. If they were, all their locals would
// stay in the radio's own frame, beside the receiver, and take it over two kilobytes.
pub type Receiver { scanner: Scanner, board: Board, repair: Repair, log: Log }
  claim @repair.is_up_to_date(@board)
  // It has acted on every intact block that's in the signal, and otherwise only on repaired pieces.
  claim come_from(@log.blocks, @scanner.heard(), @repair.is_on)
  // Its slots hold what those blocks sent, and the complete ones are what the events have shown.
  claim agrees(@board, @log.blocks, @log.events)
  claim every pub method {
    @area().region == (old self).area().region and @repair.is_on == old @repair.is_on
  }

  claim every pub method except [move_to] { @area() == (old self).area() }

type Repair {
  is_on: Bool,
  // Whether it's on, and there's a gap to fill. It's kept, so that the slots needn't be read at
  // every bit.
  is_needed: Bool = false,
}

// Call this after any change to the board's slots.
fn Repair.update(edit self, board: Board) { @is_needed = @is_on and board.is_assembling() }

// What has been received and reported so far. Only proofs keep it, so it never grows.
type Log {
  blocks: ProofOnly<List<Block>> = proof_only([]),
  events: ProofOnly<List<Event>> = proof_only([]),
}

// A block to act on.
type Arrival { block: Block, condition: Condition }

// With `repair`, a piece that has one or two wrong bits can fill a gap in its message.
pub fn Receiver.new(area: Area, repair: Bool = true) -> Receiver {
  claim result.area() == area and result.heard().is_empty() and result.events().is_empty()
  claim every at in 0..slot_count { result.slot(at) is none }
  claim result.repair.is_on == repair

  hint.no_inline()
  Receiver {
    scanner: Scanner.new(),
    board: Board.new(area),
    repair: Repair { is_on: repair },
    log: Log {},
  }
}

// Takes the next bits, eight to a byte with the earliest highest. Blocks needn't line up with the
// bytes, or with the calls.
pub fn Receiver.feed(edit self, bytes: [u8], report: fn(Event)) {
  claim @heard() == (old self).heard() + bits_of(bytes)
  claim @has_collected(old self)
  claim identical(@reception(), (old self).reception().after(bits_of(bytes)))

  hint.no_inline()
  spec start = @reception()
  for at, byte in bytes {
    invariant identical(@reception(), start.after(bits_of(bytes[..at])))

    @step(byte, 8, report)
    proof splitting_changes_nothing(start, bits_of(bytes[..at]), low_bits(byte, 8))
  }

  proof progress_is_collected(old self, bits_of(bytes), self)
}

// Takes the next bit. It can be mixed freely with `feed`.
pub fn Receiver.feed_bit(edit self, bit: Bool, report: fn(Event)) {
  claim @heard() == (old self).heard() + [bit]
  claim @has_collected(old self)
  claim identical(@reception(), (old self).reception().after([bit]))

  hint.no_inline()
  prove low_bits(u8(bit), 1) == [bit]
  @step(u8(bit), 1, report)
  proof progress_is_collected(old self, [bit], self)
}

// Drops each message that has gone unheard for more than `patience` blocks. Call it every minute or
// so, or a warning whose cancellation was missed keeps its slot. Static doesn't count, so a radio
// that has lost the station keeps its warnings.
pub fn Receiver.drop_stale(edit self, report: fn(Event), patience: u32 = default_patience) {
  claim @heard() == (old self).heard()
  claim every at in 0..slot_count {
    identical(@slot(at), (old self).slot_unless_stale(at, patience))
  }

  hint.no_inline()
  for at in 0..slot_count {
    invariant every other in 0..slot_count {
      identical(
        @board.slot(other),
        if other < at {
          (old self).slot_unless_stale(other, patience)
        } else {
          (old self).slot(other)
        },
      )
    }

    invariant @log.blocks == old @log.blocks
    invariant @board.area == old @board.area and agrees(@board, @log.blocks, @log.events)

    if not @board.is_stale(at, patience) { continue }
    if vacate(edit @board, @log, at, :stale) is some(withdrawal) {
      @log.tell(@board.area, :withdrawn(withdrawal), report)
    }
  }

  @repair.update(@board)
}

// Moves to a district of the same region. Messages that cover it stay as they are, and the rest are
// dropped. Those on the display are withdrawn as `moved`, in the order of `each_warning`. They may
// still be in force, so that isn't an all clear.
pub fn Receiver.move_to(edit self, district: District, report: fn(Event)) {
  claim @area() == Area { ..(old self).area(), district }
  claim every at in 0..slot_count {
    identical(@slot(at), unless_outside((old self).slot(at), @area()))
  }

  // A move isn't a block, and doesn't lose one that's partway in.
  claim @heard() == (old self).heard() and @log.blocks == old @log.blocks
  claim @board.has_counts_of(old @board)
  claim if @area() == (old self).area() { identical(@reception(), (old self).reception()) }

  hint.no_inline()
  area = Area { ..@board.area, district }
  for position, urgency in reverse Urgency.all {
    invariant is_moving((old self).reception(), area, @board, @log)
    invariant every at in 0..slot_count { level_to_drop(@board.slot(at), area) <= position }

    for at in 0..slot_count {
      invariant is_moving((old self).reception(), area, @board, @log)
      invariant every other in 0..slot_count {
        level_to_drop(@board.slot(other), area) <= urgency.level - Int(other < at)
      }

      if @board.slot(at)?.heading.urgency != urgency or not @board.is_outside(at, area) { continue }
      if vacate(edit @board, @log, at, :moved) is some(withdrawal) {
        @log.tell(@board.area, :withdrawn(withdrawal), report)
      }
    }
  }

  @board.move_to(district)
  @repair.update(@board)
}

// Visits the warnings that the display should show now, the most urgent first.
pub fn Receiver.each_warning(self, visit: fn(Warning)) {
  hint.no_inline()
  for urgency in reverse Urgency.all {
    for at in 0..slot_count {
      if warning_at(@board, at) is some(warning) and warning.urgency == urgency { visit(warning) }
    }
  }
}

// Whether a message for this area has partly arrived. A display should say so, or the gap between
// two revisions could look like an all clear.
pub fn Receiver.is_assembling(self) -> Bool {
  claim result == any at in 0..slot_count { @slot(at) is some(slot) and not slot.is_complete() }

  @board.is_assembling()
}

// Takes a few bits at once, and then goes back over them in order if any could end a block.
inline fn Receiver.step(edit self, bits: u8, stride: Stride, report: fn(Event)) {
  require bits < 1 << stride
  claim identical(@reception(), (old self).reception().after(low_bits(bits, stride)))

  spec (start, taken) = (@reception(), low_bits(bits, stride))
  proof rules_are_kept(start, taken)
  may_have_passed = @scanner.push(bits, stride)
  if not may_have_passed and not @repair.is_needed {
    @board.count_bits(u16(stride))
    proof static_is_skipped(start, taken)
    return
  }

  for done in 0..stride {
    invariant @repair.is_up_to_date(@board)
    invariant start.after(taken[..done]).matches(@board, @log)

    proof next_bit_follows(start, taken, done)
    @board.count_bits(1)
    if arrival_at(@scanner, stride - 1 - done, @board, @repair.is_needed) is some(arrival) {
      deliver(edit @board, edit @log, arrival, report)
      @repair.update(@board)
    }
  }
}

// Returns the block that ended `lag` bits ago, if it's intact or its repair fills a gap.
inline fn arrival_at(scanner: Scanner, lag: Lag, board: Board, is_repairing: Bool) -> Arrival? {
  spec window = latest_frame(scanner.heard()[..scanner.heard().size - lag])

  proved require scanner.can_rewind(lag) and board.is_valid()
  claim if result is some(arrival) { board.may_accept(arrival.block, arrival.condition) }
  claim result == arrival_in(window, board, is_repairing)

  if not scanner.was_full(lag) { return none }
  if scanner.was_sound(lag) {
    return Arrival { block: try block.decode(scanner.frame(lag)), condition: :intact }
  }

  // These two tests only save time.
  proof repair_is_tried(board, scanner.window_at(lag))
  if not is_repairing or not board.may_lack(scanner.opening(lag)) { return none }
  piece = try block.repair(scanner.frame(lag))
  if board.lacks(piece) { Arrival { block: :piece(piece), condition: :repaired } } else { none }
}

fn deliver(edit board: Board, edit log: Log, arrival: Arrival, report: fn(Event)) {
  proved require agrees(board, log.blocks, log.events)
  proved require board.may_accept(arrival.block, arrival.condition)
  claim log.blocks == old log.blocks + [arrival.block]
  claim identical(board, after_arrival(old board, arrival).0)
  claim log.events == with_outcome(old log.events, after_arrival(old board, arrival).1, board)

  outcome = accept(edit board, edit log, arrival)
  if outcome.withdrawn is some(withdrawal) { log.tell(board.area, :withdrawn(withdrawal), report) }
  if event_for(outcome, board) is some(event) { log.tell(board.area, event, report) }
}

// `accept` and `vacate` call the board's methods of those names, and tie them to the log. They take
// no closure, so that their proofs needn't be repeated for each caller's.
fn accept(edit board: Board, edit log: Log, arrival: Arrival) -> Outcome {
  proved require agrees(board, log.blocks, log.events)
  proved require board.may_accept(arrival.block, arrival.condition)
  claim log.blocks == old log.blocks + [arrival.block] and log.events == old log.events
  claim board.area == old board.area and is_due(result, board, log.blocks, log.events)
  claim result.withdrawn?.reason is not some(:stale | :moved)
  claim identical((board, result), after_arrival(old board, arrival))

  outcome = board.accept(arrival.block, arrival.condition)
  log.blocks = proof_only(log.blocks + [arrival.block])
  proof arrival_is_due(old board, old log.blocks, log.events, arrival)
  outcome
}

fn vacate(edit board: Board, _log: Log, at: SlotIndex, reason: Reason) -> Withdrawal? {
  proved require agrees(board, _log.blocks, _log.events) and reason is :stale | :moved
  claim board.area == old board.area and board.has_counts_of(old board)
  claim is_due(Outcome { withdrawn: result }, board, _log.blocks, _log.events)
  claim if result is some(gone) { gone.reason == reason }
  claim every other in 0..slot_count {
    identical(board.slot(other), if other == at { none } else { (old board).slot(other) })
  }

  withdrawn = board.vacate(at, reason)
  spec events = followed_by(_log.events, withdrawal_in(Outcome { withdrawn }))
  prove shows_events(board, events)
  withdrawn
}

// Every event goes through here, so each has to keep the rules in rules.stet.
fn Log.tell(edit self, _area: Area, event: Event, report: fn(Event)) {
  proved require is_justified(event, _area, @blocks, @events)
  claim @events == old @events + [event] and @blocks == old @blocks

  report(event)
  @events = proof_only(@events + [event])
}

// Returns the event for the message that a block has completed or corrected, if there is one.
fn event_for(outcome: Outcome, board: Board) -> Event? {
  claim result == completion_in(outcome, board) and result is not some(:withdrawn(_))

  match try outcome.completed {
    :announced(at) => :announced(try warning_at(board, at))
    :restored(at) => :restored(try warning_at(board, at))
    :corrected(at) => :corrected(try warning_at(board, at))
  }
}

fn warning_at(board: Board, at: SlotIndex) -> Warning? {
  claim result == warning_in(board.slot(at))

  slot = try board.slot(at)
  Label { number, revision, .. } = slot.heading.label
  Warning { number, revision, urgency: slot.heading.urgency, text: try slot.text() }
}
