// A receiver for fire and flood warnings that are carried beside a radio station's sound.
//
// Give it the demodulator's bits, starting anywhere. It finds the blocks, collects the pieces that
// survive each pass of the station's loop, and reports complete warnings for the listener's area.
// It takes under two kilobytes, and no heap.

pub module

import ./block { Frame, Label }
import ./board { Board, SlotIndex, slot_count }
import ./scanner { Scanner }

must not panic

// An hour of clean signal, at 1,200 bits a second.
pub const default_patience: u32 = 22_500

pub type Region = block.Region
pub type District = block.District
pub type Area = block.Area
pub type Number = block.Number
pub type Urgency = block.Urgency
pub type Reason = board.Reason
pub type Withdrawal = board.Withdrawal

// A complete warning. Its text is borrowed from the receiver.
pub data Warning { number: Number, revision: u16, urgency: Urgency, text: Str }

// A change to what the display should show.
pub type Event =
  // Show this, and alert the listener. It happens once for each revision.
  | announced(Warning)
  // Show this with no alert. It was announced before, and has got a slot again.
  | restored(Warning)
  // Stop showing a warning.
  | withdrawn(Withdrawal)

pub type Receiver { scanner: Scanner, board: Board }

pub fn Receiver.new(area: Area) -> Receiver {
  Receiver { scanner: Scanner.new(), board: Board.new(area) }
}

// Takes the next bits, eight to a byte with the earliest highest. Blocks needn't line up with the
// bytes, or with the calls.
pub fn Receiver.feed(edit self, bytes: [u8], report: fn(Event)) {
  for byte in bytes {
    if @scanner.push(byte, 8) is some(frame) { deliver(edit @board, frame, report) }
  }
}

// Takes the next bit. It can be mixed freely with `feed`.
pub fn Receiver.feed_bit(edit self, bit: Bool, report: fn(Event)) {
  if @scanner.push(u8(bit), 1) is some(frame) { deliver(edit @board, frame, report) }
}

// Drops each message that has gone unheard for more than `patience` blocks. Call it every minute or
// so, or a warning whose cancellation was missed keeps its slot. Static doesn't count, so a radio
// that has lost the station keeps its warnings.
pub fn Receiver.drop_stale(edit self, report: fn(Event), patience: u32 = default_patience) {
  for at in 0..slot_count {
    if @board.drop_if_stale(at, patience) is some(withdrawal) { report(:withdrawn(withdrawal)) }
  }
}

// Visits the warnings that the display should show now, the most urgent first.
pub fn Receiver.each_warning(self, visit: fn(Warning)) {
  for urgency in reverse Urgency.all {
    for at in 0..slot_count {
      if warning_at(@board, at) is some(warning) and warning.urgency == urgency { visit(warning) }
    }
  }
}

// Whether a message for this area has partly arrived. A display should say so, or the gap between
// two revisions could look like an all clear.
pub fn Receiver.is_assembling(self) -> Bool {
  @board.slots.any(held => held is some(slot) and not slot.is_complete())
}

fn deliver(edit board: Board, frame: Frame, report: fn(Event)) {
  outcome = board.accept(block.decode(frame) else return)
  if outcome.withdrawn is some(withdrawal) { report(:withdrawn(withdrawal)) }
  match outcome.completed {
    some(:announced(at)) => report(:announced(completed_at(board, at)))
    some(:restored(at)) => report(:restored(completed_at(board, at)))
    none => {}
  }
}

fn completed_at(board: Board, at: SlotIndex) -> Warning {
  require warning_at(board, at) is not none

  warning_at(board, at) else panic("a completed slot has a warning")
}

fn warning_at(board: Board, at: SlotIndex) -> Warning? {
  slot = try board.slots[at]
  Label { number, revision, .. } = slot.heading.label
  Warning { number, revision, urgency: slot.heading.urgency, text: try slot.text() }
}
