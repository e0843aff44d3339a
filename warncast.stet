// A receiver for fire and flood warnings that are carried beside a radio station's sound.
//
// Give it the demodulator's bits, starting anywhere. It finds the blocks, collects the pieces that
// survive each pass of the station's loop, and reports complete warnings for the listener's area.
// It takes under two kilobytes, and no heap.

pub module

part rules, proofs/warncast

import ./block { Block, Frame, Label }
import ./board { Board, SlotIndex, slot_count }
import ./scanner { Scanner, listed }
import ./slot { Slot }
import ./stream { bits_of }

must not panic

// An hour of clean signal, at 1,200 bits a second.
pub const default_patience: u32 = 22_500

pub type Region = block.Region
pub type District = block.District
pub type Area = block.Area
pub type Number = block.Number
pub type Urgency = block.Urgency
pub type Reason = board.Reason
pub type Withdrawal = board.Withdrawal

// A complete warning. Its text is borrowed from the receiver.
pub data Warning { number: Number, revision: u16, urgency: Urgency, text: Str }

// A change to what the display should show.
pub type Event =
  // Show this, and alert the listener. It happens once for each revision.
  | announced(Warning)
  // Show this with no alert. It was announced before, and has got a slot again.
  | restored(Warning)
  // Stop showing a warning.
  | withdrawn(Withdrawal)

pub type Receiver { scanner: Scanner, board: Board, log: Log }
  // It has acted on every block that's in the signal, and on no other.
  claim @log.blocks == blocks_in(@scanner.heard())
  claim @board.is_valid()
  claim shows_events(@board, @log.events)

// What has been received and reported so far. Only proofs read it, and it takes no memory.
type Log {
  blocks: ProofOnly<List<Block>> = proof_only([]),
  events: ProofOnly<List<Event>> = proof_only([]),
}

pub fn Receiver.new(area: Area) -> Receiver {
  claim result.area() == area and result.heard().is_empty() and result.events().is_empty()

  Receiver { scanner: Scanner.new(), board: Board.new(area), log: Log {} }
}

// Takes the next bits, eight to a byte with the earliest highest. Blocks needn't line up with the
// bytes, or with the calls.
pub fn Receiver.feed(edit self, bytes: [u8], report: fn(Event)) {
  claim @heard() == (old self).heard() + bits_of(bytes)

  for at, byte in bytes {
    invariant @scanner.heard() == (old self).heard() + bits_of(bytes[..at])
    invariant @log.blocks == blocks_in(@scanner.heard())
    invariant @board.is_valid() and shows_events(@board, @log.events)

    if @scanner.push(byte, 8) is some(frame) { deliver(edit @board, edit @log, frame, report) }
  }
}

// Takes the next bit. It can be mixed freely with `feed`.
pub fn Receiver.feed_bit(edit self, bit: Bool, report: fn(Event)) {
  claim @heard() == (old self).heard() + [bit]

  if @scanner.push(u8(bit), 1) is some(frame) { deliver(edit @board, edit @log, frame, report) }
}

// Drops each message that has gone unheard for more than `patience` blocks. Call it every minute or
// so, or a warning whose cancellation was missed keeps its slot. Static doesn't count, so a radio
// that has lost the station keeps its warnings.
pub fn Receiver.drop_stale(edit self, report: fn(Event), patience: u32 = default_patience) {
  claim @heard() == (old self).heard()

  for at in 0..slot_count {
    invariant @log.blocks == old @log.blocks
    invariant @board.is_valid() and shows_events(@board, @log.events)

    drop_if_stale(edit @board, edit @log, at, patience, report)
  }
}

// Visits the warnings that the display should show now, the most urgent first.
pub fn Receiver.each_warning(self, visit: fn(Warning)) {
  for urgency in reverse Urgency.all {
    for at in 0..slot_count {
      if warning_at(@board, at) is some(warning) and warning.urgency == urgency { visit(warning) }
    }
  }
}

// Whether a message for this area has partly arrived. A display should say so, or the gap between
// two revisions could look like an all clear.
pub fn Receiver.is_assembling(self) -> Bool {
  @board.slots.any(held => held is some(slot) and not slot.is_complete())
}

fn deliver(edit board: Board, edit log: Log, frame: Frame, report: fn(Event)) {
  proved require board.is_valid() and shows_events(board, log.events)
  claim log.blocks == old log.blocks + listed(block.decode(frame))
  claim board.is_valid() and shows_events(board, log.events)

  received = block.decode(frame) else return
  outcome = board.accept(received)
  prove every at in 0..slot_count {
    slot_follows(old board.slots[at], board.slots[at], at, outcome)
  }

  log.blocks = proof_only(log.blocks + [received])
  if outcome.withdrawn is some(withdrawal) { log.tell(:withdrawn(withdrawal), report) }
  match outcome.completed {
    some(:announced(at)) => log.tell(:announced(completed_at(board, at)), report)
    some(:restored(at)) => log.tell(:restored(completed_at(board, at)), report)
    none => {}
  }
}

fn drop_if_stale(
  edit board: Board,
  edit log: Log,
  at: SlotIndex,
  patience: u32,
  report: fn(Event),
) {
  proved require board.is_valid() and shows_events(board, log.events)
  claim log.blocks == old log.blocks
  claim board.is_valid() and shows_events(board, log.events)

  if board.drop_if_stale(at, patience) is some(withdrawal) {
    log.tell(:withdrawn(withdrawal), report)
  }
}

fn Log.tell(edit self, event: Event, report: fn(Event)) {
  claim @events == old @events + [event] and @blocks == old @blocks
  claim every number: Number {
    shown(@events, number) == shown_after(event, number, shown(old @events, number))
  }

  report(event)
  @events = proof_only(@events + [event])
}

fn completed_at(board: Board, at: SlotIndex) -> Warning {
  proved require warning_at(board, at) is not none

  warning_at(board, at) else panic("a completed slot has a warning")
}

fn warning_at(board: Board, at: SlotIndex) -> Warning? {
  claim result == warning_in(board.slots[at])

  slot = try board.slots[at]
  Label { number, revision, .. } = slot.heading.label
  Warning { number, revision, urgency: slot.heading.urgency, text: try slot.text() }
}
