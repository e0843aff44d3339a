// Finds blocks in a stream of bits that has no markers, by sliding the check along it.
//
// There's no lock to gain or lose, and it tries every bit, even inside a block that it has just
// found. Noise can pass the check together with the start of a real block, and a block that lost
// its last bit can be finished by the next one's first. Neither may hide the block it overlaps.

import ./block { Frame, frame_size }
import ./check { Lag, Stride, window_bits }

must not panic

type BitCount = Int where 0 <= it <= window_bits

pub type Scanner {
  // The latest 192 bits, with the earliest at the top of the first word.
  window: [u64; 3],
  remainder: u32,
  // How many more bits must arrive before the window is full.
  awaited: BitCount,
}

pub fn Scanner.new() -> Scanner {
  Scanner { window: [0; 3], remainder: 0, awaited: window_bits }
}

// Takes the next `stride` bits, the earliest highest, and returns the frame that ends among them.
pub inline fn Scanner.push(edit self, bits: u8, stride: Stride) -> Frame? {
  require bits < 1 << stride

  leaving = @shift_window(bits, stride)
  @remainder = check.slide(@remainder, bits, leaving, stride)
  if @awaited > stride {
    @awaited -= stride
    return none
  }

  awaited = replace(edit @awaited, 0)
  if not check.may_have_passed(@remainder, leaving) { return none }
  for lag in reverse 0..stride {
    if check.passed(@remainder, bits, leaving, lag) and stride - lag >= awaited {
      return @frame_at(lag, leaving)
    }
  }

  none
}

// Returns the bits that leave the window.
inline fn Scanner.shift_window(edit self, bits: u8, stride: Stride) -> u8 {
  [first, second, third] = @window
  kept = 64 - stride
  @window = [
    (first <<% stride) | (second >> kept),
    (second <<% stride) | (third >> kept),
    (third <<% stride) | u64(bits),
  ]

  u8.wrap(first >> kept)
}

// Returns the window as it was `lag` bits ago, given the bits that have just left it.
fn Scanner.frame_at(self, lag: Lag, leaving: u8) -> Frame {
  var frame = [u8(0); frame_size], earlier = u64(leaving)
  for at, word in @window {
    // It takes two shifts, since one of 64 bits isn't allowed.
    frame.store_be64(8 * at, ((earlier <<% (63 - lag)) <<% 1) | (word >> lag))
    earlier = word
  }

  frame
}
