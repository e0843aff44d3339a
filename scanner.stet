// Finds blocks in a stream of bits that has no markers, by sliding the check along it.
//
// There's no lock to gain or lose, and it tries every bit, even inside a block that it has just
// found. Noise can pass the check together with the start of a real block, and a block that lost
// its last bit can be finished by the next one's first. Neither may hide the block it overlaps.

part proofs/scanner

import ./block { Frame, frame_size }
import ./check { Lag, Stride, window_bits }
import ./stream { frame_of, low_bits, precedes }

must not panic

// After this many bits, the window has been full throughout the latest step.
const enough_bits = window_bits + 7

type BitCount = Int where 0 <= it <= enough_bits

// The latest 192 bits, with the earliest at the top of the first word.
type Window = [u64; 3]

pub type Scanner {
  window: Window,
  remainder: u32,
  // The bits that left the window in the latest step, and how many there were.
  leaving: u8 = 0,
  stride: ProofOnly<Int> = proof_only(0),
  // How many bits have arrived, until there are enough.
  count: BitCount = 0,
  // The zeros that the window starts with, and then every bit so far.
  line: ProofOnly<List<Bool>>,
}
  claim @line.size >= 192 and @count == min(@line.size - 192, enough_bits)
  claim holds_latest(@window, @line) and precedes(@leaving, @stride, @line, @line.size - 192)
  claim @remainder == check.window_remainder(@line, @line.size)

pub fn Scanner.new() -> Scanner {
  claim result.heard().is_empty()

  spec silence = range_list(0, 192).map(_ => false)
  Scanner { window: [0; 3], remainder: 0, line: proof_only(silence) }
}

// Takes the next `stride` bits, the earliest highest. Returns whether a sound frame may end among
// them, which it seldom does.
pub inline fn Scanner.push(edit self, bits: u8, stride: Stride) -> Bool {
  require bits < 1 << stride
  claim @heard() == (old self).heard() + low_bits(bits, stride)
  claim every lag in 0..stride { @can_rewind(lag) }
  claim result or every lag in 0..stride { frame_ending(@heard(), @heard().size - lag) is none }

  spec line = @line + low_bits(bits, stride)
  leaving = shift_window(edit @window, bits, stride)
  proof window_follows(old @window, @line, bits, stride, @window, leaving)
  proof remainder_follows(@line, bits, leaving, stride)
  @line = proof_only(line)
  @leaving = leaving
  @stride = proof_only(stride)
  @remainder = check.slide(@remainder, bits, leaving, stride)
  if @count < enough_bits { @count = min(@count + stride, enough_bits) }
  proof sieve_keeps_frames(line, bits, leaving, stride)
  check.may_have_passed(@remainder, leaving)
}

// Whether the window was full `lag` bits ago.
pub inline fn Scanner.was_full(self, lag: Lag) -> Bool {
  claim result == (@heard().size - lag >= 192)

  @count - lag >= window_bits
}

// `was_sound`, `frame` and `opening` aren't `pub`, or every radio's build would prove their
// conditions again.

// Whether the window passed the check `lag` bits ago.
internal inline fn Scanner.was_sound(self, lag: Lag) -> Bool {
  proved require @can_rewind(lag) and @was_full(lag)
  claim result == check.is_sound(@window_at(lag))

  entering = u8.wrap(@window[2])
  proof check.passed_is_right(@line, entering, @leaving, lag)
  check.passed(@remainder, entering, @leaving, lag)
}

// Returns the window as it was `lag` bits ago.
internal inline fn Scanner.frame(self, lag: Lag) -> Frame {
  proved require @can_rewind(lag) and @was_full(lag)
  claim result == @window_at(lag)

  frame = frame_at(@window, lag, @leaving)
  proof frame_is_read(@window, @line, @leaving, lag, frame)
  frame
}

// Returns the first 64 bits of that frame.
internal inline fn Scanner.opening(self, lag: Lag) -> u64 {
  proved require @can_rewind(lag) and @was_full(lag)
  claim result == @window_at(lag).load_be64(0)

  proof frame_is_read(@window, @line, @leaving, lag, frame_at(@window, lag, @leaving))
  word_at(u64(@leaving), @window[0], lag)
}

// Returns the bits that leave the window.
inline fn shift_window(edit window: Window, bits: u8, stride: Stride) -> u8 {
  claim is_shifted(old window, bits, stride, window, result)

  [first, second, third] = window
  kept = 64 - stride
  window = [
    (first <<% stride) | (second >> kept),
    (second <<% stride) | (third >> kept),
    (third <<% stride) | u64(bits),
  ]

  u8.wrap(first >> kept)
}

// Returns the window as it was `lag` bits ago, given the bits that have just left it.
fn frame_at(window: Window, lag: Lag, leaving: u8) -> Frame {
  claim is_read_from(result, window, lag, leaving)

  var frame = [u8(0); frame_size], earlier = u64(leaving)
  for at, word in window {
    frame.store_be64(8 * at, word_at(earlier, word, lag))
    earlier = word
  }

  frame
}

// It takes two shifts, since one of 64 bits isn't allowed.
inline fn word_at(earlier: u64, word: u64, lag: Lag) -> u64 {
  ((earlier <<% (63 - lag)) <<% 1) | (word >> lag)
}

// The claims use these definitions.

// Returns every bit that has been pushed.
pub spec fn Scanner.heard(self) -> [Bool] { @line[192..] }

// Whether `lag` bits ago is within the latest step.
pub spec fn Scanner.can_rewind(self, lag: Int) -> Bool { lag < @stride }

pub spec fn Scanner.window_at(self, lag: Lag) -> Frame {
  require @heard().size - lag >= 192

  end = @heard().size - lag
  frame_of(@heard()[end - 192..end])
}

// The plain search, which works out the CRC afresh at every bit.
pub spec fn frames_in(signal: [Bool]) -> [Frame] {
  if signal.is_empty() { return [] }
  frames_in(signal[..signal.size - 1]) + listed(frame_ending(signal, signal.size))
}

pub spec fn frame_ending(signal: [Bool], end: Int) -> Frame? {
  if not (192 <= end <= signal.size) { return none }
  frame = frame_of(signal[end - 192..end])
  if check.is_sound(frame) { frame } else { none }
}

pub spec fn listed<T: Exact>(item: T?) -> [T] {
  if item is some(value) { [value] } else { [] }
}
