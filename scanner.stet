// Finds blocks in a stream of bits that has no markers, by sliding the check along it.
//
// There's no lock to gain or lose, and it tries every bit, even inside a block that it has just
// found. Noise can pass the check together with the start of a real block, and a block that lost
// its last bit can be finished by the next one's first. Neither may hide the block it overlaps.

part proofs/scanner

import ./block { Frame, frame_size }
import ./check { Lag, Stride, window_bits }
import ./stream { frame_of, low_bits, precedes }

must not panic

type BitCount = Int where 0 <= it <= window_bits

// The latest 192 bits, with the earliest at the top of the first word.
type Window = [u64; 3]

pub type Scanner {
  window: Window,
  remainder: u32,
  // How many more bits must arrive before the window is full.
  awaited: BitCount,
  // The zeros that the window starts with, and then every bit so far.
  line: ProofOnly<List<Bool>>,
}
  claim @line.size >= 192 and @awaited == max(0, 192 - (@line.size - 192))
  claim holds_latest(@window, @line)
  claim @remainder == check.window_remainder(@line, @line.size)

pub fn Scanner.new() -> Scanner {
  claim result.heard().is_empty()

  spec silence = range_list(0, 192).map(_ => false)
  Scanner { window: [0; 3], remainder: 0, awaited: window_bits, line: proof_only(silence) }
}

// Takes the next `stride` bits, the earliest highest, and returns the frame that ends among them.
pub inline fn Scanner.push(edit self, bits: u8, stride: Stride) -> Frame? {
  require bits < 1 << stride
  claim @heard() == (old self).heard() + low_bits(bits, stride)
  claim frames_in(@heard()) == frames_in((old self).heard()) + listed(result)

  spec line = @line + low_bits(bits, stride)
  leaving = shift_window(edit @window, bits, stride)
  proof window_follows(old @window, @line, bits, stride, @window, leaving)
  proof remainder_follows(@line, bits, leaving, stride)
  @line = proof_only(line)
  @remainder = check.slide(@remainder, bits, leaving, stride)
  proof step_finds(line, bits, leaving, stride)
  prove line[192..][..line.size - 192 - stride] == (old @line)[192..]
  if @awaited > stride {
    @awaited -= stride
    return none
  }

  awaited = replace(edit @awaited, 0)
  if not check.may_have_passed(@remainder, leaving) { return none }
  for lag in reverse 0..stride {
    if check.passed(@remainder, bits, leaving, lag) and stride - lag >= awaited {
      proof frame_is_read(@window, line, leaving, lag, frame_at(@window, lag, leaving))
      return frame_at(@window, lag, leaving)
    }
  }

  none
}

// Returns the bits that leave the window.
inline fn shift_window(edit window: Window, bits: u8, stride: Stride) -> u8 {
  claim is_shifted(old window, bits, stride, window, result)

  [first, second, third] = window
  kept = 64 - stride
  window = [
    (first <<% stride) | (second >> kept),
    (second <<% stride) | (third >> kept),
    (third <<% stride) | u64(bits),
  ]

  u8.wrap(first >> kept)
}

// Returns the window as it was `lag` bits ago, given the bits that have just left it.
fn frame_at(window: Window, lag: Lag, leaving: u8) -> Frame {
  claim is_read_from(result, window, lag, leaving)

  var frame = [u8(0); frame_size], earlier = u64(leaving)
  for at, word in window {
    // It takes two shifts, since one of 64 bits isn't allowed.
    frame.store_be64(8 * at, ((earlier <<% (63 - lag)) <<% 1) | (word >> lag))
    earlier = word
  }

  frame
}

// The claims use these definitions.

// Returns every bit that has been pushed.
pub spec fn Scanner.heard(self) -> [Bool] { @line[192..] }

// The plain search, which works out the CRC afresh at every bit.
pub spec fn frames_in(signal: [Bool]) -> [Frame] {
  if signal.is_empty() { return [] }
  frames_in(signal[..signal.size - 1]) + listed(frame_ending(signal, signal.size))
}

pub spec fn frame_ending(signal: [Bool], end: Int) -> Frame? {
  if not (192 <= end <= signal.size) { return none }
  frame = frame_of(signal[end - 192..end])
  if check.is_sound(frame) { frame } else { none }
}

pub spec fn listed<T: Exact>(item: T?) -> [T] {
  if item is some(value) { [value] } else { [] }
}
