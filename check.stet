// The check that ends each block: CRC-32/BZIP2, in a form that can slide along a stream.
//
// Bits are the terms of a polynomial, the earliest highest. Every sound block leaves the same
// remainder when it's divided by the CRC's polynomial. So a receiver keeps the remainder of the
// last 192 bits up to date, and watches for that value.

part proofs/check

import ./stream { byte_at, frame_of, precedes }

must not panic

pub const window_bits = 192

const check_bits = 32
const polynomial: u32 = 0x04c1_1db7
const all_ones: u32 = 0xffff_ffff

// How many bits the window moves in one step.
pub type Stride = Int where 1 <= it <= 8

// How many bits ago something happened, within the latest step.
pub type Lag = Int where 0 <= it < 8

// How many bits of a frame come after this one.
type Place = Int where 0 <= it < window_bits

// Multiplies a byte by a fixed power of x. A row for each half of the byte takes 128 bytes in all,
// where one for the whole byte would take half of the receiver's two kilobytes.
type Multiplier { low: [u32; 16], high: [u32; 16] }

// For bits that are shifted out of the remainder, and for bits that leave the window.
const overflowed = Multiplier.new(check_bits)
const departed = Multiplier.new(window_bits)

// A sound block's remainder. It isn't 0, since the CRC starts from all ones and is inverted at the
// end. That keeps silence from passing as a block.
const sound: u32 = shifted(all_ones, window_bits - check_bits) ^ all_ones
const sound_after = shifted_by_each_lag(sound)

// The top bytes of the remainders that `passed` looks for, with a byte for each lag. There's a row
// for each half of the bits that leave, apart from the earliest bit, which no lag includes.
type Sieve { low: [u64; 16], high: [u64; 8] }

const sieve = Sieve.new()
const each_byte: u64 = 0x0101_0101_0101_0101

// Returns the window's remainder after `stride` bits have entered it and as many have left. Both
// lots are in the low bits of their bytes.
pub inline fn slide(remainder: u32, entering: u8, leaving: u8, stride: Stride) -> u32 {
  claim if entering < 1 << stride and leaving < 1 << stride {
    result == plain_slide(remainder, entering, leaving, stride)
  } by bits

  overflow = u8.wrap(remainder >> (check_bits - stride))
  (remainder <<% stride) ^ u32(entering) ^ departed.times(leaving) ^ overflowed.times(overflow)
}

// Whether the window held a sound block `lag` bits before the end of a step, given that step's bits
// and the remainder after it.
pub inline fn passed(remainder: u32, entering: u8, leaving: u8, lag: Lag) -> Bool {
  since = u8((1 << lag) - 1)
  remainder == sound_after[lag] ^ u32(entering & since) ^ departed.times(leaving & since)
}

// Tries one byte of the remainder at all eight lags at once, which rules out 31 steps in 32.
pub inline fn may_have_passed(remainder: u32, leaving: u8) -> Bool {
  wanted = sieve.low[leaving & 15] ^ sieve.high[(leaving >> 4) & 7]
  has_zero_byte(wanted ^ (u64(remainder >> 24) * each_byte))
}

inline fn has_zero_byte(word: u64) -> Bool { (word -% each_byte) & ~word & (each_byte << 7) != 0 }

// Returns the check to send after a block's other 20 bytes.
pub fn checksum(payload: [u8]) -> u32 {
  require payload.size * 8 == window_bits - check_bits
  claim result == ~register_after(payload)

  proof register_is_remainder(payload)
  proof constants_are_right()
  shifted(divide(payload), check_bits) ^ sound
}

// Flips the one or two bits that keep a frame from passing the check, and says whether it could.
// Sound frames differ in at least seven bits, so it takes five wrong ones to mislead this.
pub fn mend(edit frame: [u8; 24]) -> Bool {
  claim if result { is_sound(frame) and is_near(frame, old frame) } else { frame == old frame }

  (one, other) = wrong_bits(divide(frame) ^ sound) else return false
  proof flips_cancel_their_error(frame, one, other)
  flip(edit frame, one)
  if other is some(place) { flip(edit frame, place) }
  true
}

// Finds the one or two bits that would change a frame's remainder by `error`.
//
// A wrong bit among the last 32 changes just that bit of the remainder. So this moves each 32 bits
// to the end in turn, and looks for an error of one bit, alone or once another bit is put right.
// That's under 700 tries for the 18,528 cases, with no table.
fn wrong_bits(error: u32) -> (Place, Place?)? {
  claim if result is some((one, other)) { error == error_of(one, other) and other != one }

  if error == 0 { return none }
  var moved = error
  for word in 0..window_bits / check_bits {
    invariant times_power(moved, 32 * word) == error

    start = word * check_bits
    proof lone_bit_is_found(moved, start)
    if moved.is_power_of_two() { return (start + moved.trailing_zeros(), none) }

    var worth = u32(1)
    for other in start..window_bits {
      invariant worth == times_power(1, other - start)

      rest = moved ^ worth
      proof second_bit_is_found(moved, start, other)
      if rest.is_power_of_two() { return (start + rest.trailing_zeros(), other) }
      worth = shifted(worth, 1)
    }

    moved = unshifted(moved, check_bits)
    proof powers_add(moved, 32, start)
  }

  none
}

fn flip(edit frame: [u8; 24], place: Place) {
  claim frame == flipped(old frame, place)

  frame[23 - place / 8] ^= u8(1) << (place % 8)
}

// Returns the remainder of some bytes.
fn divide(bytes: [u8]) -> u32 {
  claim result == remainder_of_bytes(bytes)

  var remainder = u32(0)
  for byte in bytes { remainder = slide(remainder, byte, 0, 8) }
  remainder
}

// Returns the remainder after `count` more zero bits.
fn shifted(remainder: u32, count: Int) -> u32 {
  claim result == times_power(remainder, count)

  var value = remainder
  for done in 0..count {
    invariant value == times_power(remainder, done)

    value = (value <<% 1) ^ (if value >> 31 == 1 { polynomial } else { 0 })
  }

  value
}

// Undoes `shifted`.
fn unshifted(remainder: u32, count: Int) -> u32 {
  require count >= 0
  claim times_power(result, count) == remainder

  var value = remainder
  for done in 0..count {
    spec before = value
    value = (value >> 1) ^ (if value & 1 == 1 { polynomial.rotate_right(1) } else { 0 })
    prove times_power(value, 1) == before
    proof powers_add(value, 1, done)
  }

  value
}

fn shifted_by_each_lag(remainder: u32) -> [u32; 8] {
  var remainders = [u32(0); 8]
  for lag in 0..8 { remainders[lag] = shifted(remainder, lag) }
  remainders
}

fn Multiplier.new(power: Int) -> Multiplier {
  var multiplier = Multiplier { low: [0; 16], high: [0; 16] }
  for half in 0..16 {
    multiplier.low[half] = shifted(u32(half), power)
    multiplier.high[half] = shifted(u32(half << 4), power)
  }

  multiplier
}

inline fn Multiplier.times(self, byte: u8) -> u32 { @low[byte & 15] ^ @high[byte >> 4] }

fn Sieve.new() -> Sieve {
  var rows = Sieve { low: [0; 16], high: [0; 8] }
  for half in 0..16 { rows.low[half] = wanted_top_bytes(u8(half)) }
  for half in 0..8 {
    rows.high[half] = wanted_top_bytes(u8(half << 4)) ^ wanted_top_bytes(0)
  }

  rows
}

fn wanted_top_bytes(leaving: u8) -> u64 {
  var bytes = u64(0)
  for lag in 0..8 {
    wanted = sound_after[lag] ^ departed.times(leaving & u8((1 << lag) - 1))
    bytes |= u64(wanted >> 24) << (8 * lag)
  }

  bytes
}

// The claims use this definition of the check, which shares no constant or table with the code.

// Whether 24 bytes end with the CRC-32/BZIP2 of the first 20.
pub spec fn is_sound(frame: [u8]) -> Bool {
  frame.size == 24 and frame.load_be32(20) == ~register_after(frame[..20])
}

// Whether flipping one or two bits of a frame gives the one that was sent.
pub spec fn is_near(sent: [u8; 24], frame: [u8; 24]) -> Bool {
  opaque

  any one: Place {
    sent == flipped(frame, one)
      or any other: Place { other != one and sent == flipped(flipped(frame, one), other) }
  }
}

spec fn flipped(frame: [u8; 24], place: Place) -> [u8; 24] {
  opaque

  var changed = frame
  changed[23 - place / 8] ^= u8(1) << (place % 8)
  changed
}

pub spec fn register_after(bytes: [u8]) -> u32 {
  last = bytes.last() else return 0xffff_ffff
  times_power(register_after(bytes[..bytes.size - 1]) ^ (u32(last) << 24), 8)
}

// Returns the remainder of some bits, by long division.
pub spec fn remainder_of(bits: [Bool]) -> u32 {
  last = bits.last() else return 0
  times_x(remainder_of(bits[..bits.size - 1])) ^ u32(last)
}

spec fn times_power(value: u32, power: Int) -> u32 {
  if power <= 0 { value } else { times_x(times_power(value, power - 1)) }
}

spec fn times_x(value: u32) -> u32 {
  (value <<% 1) ^ (if value >> 31 == 1 { 0x04c1_1db7 } else { 0 })
}
