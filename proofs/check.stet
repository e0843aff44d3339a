// Why the tables and the sliding remainder agree with the definition of the CRC.

part of check

// x to the power of 192, which is what a bit is worth as it leaves the window.
const departed_bit: u32 = shifted(1, window_bits)

spec fn slide_bit(remainder: u32, entering: Bool, leaving: Bool) -> u32 {
  times_x(remainder) ^ u32(entering) ^ (if leaving { departed_bit } else { 0 })
}

// Slides the window over the low `count` bits of two bytes, one bit at a time.
pub spec fn plain_slide(remainder: u32, entering: u8, leaving: u8, count: Int) -> u32 {
  var value = remainder
  for lag in reverse 0..8 {
    if lag < count {
      value = slide_bit(value, (entering >> lag) & 1 == 1, (leaving >> lag) & 1 == 1)
    }
  }

  value
}

spec fn remainder_of_bytes(bytes: [u8]) -> u32 {
  last = bytes.last() else return 0
  plain_slide(remainder_of_bytes(bytes[..bytes.size - 1]), last, 0, 8)
}

proof fn constants_are_right() {
  claim departed_bit == times_power(1, 192)
  claim sound == ~times_power(0xffff_ffff, 160)
}

proof fn power_is_linear(a: u32, b: u32, power: Int) {
  claim times_power(a ^ b, power) == times_power(a, power) ^ times_power(b, power)

  if power > 0 {
    power_is_linear(a, b, power - 1)
    x_is_linear(times_power(a, power - 1), times_power(b, power - 1))
  }
}

proof fn x_is_linear(a: u32, b: u32) { claim times_x(a ^ b) == times_x(a) ^ times_x(b) by bits }

proof fn powers_add(value: u32, first: Int, second: Int) {
  require first >= 0, second >= 0
  claim times_power(times_power(value, first), second) == times_power(value, first + second)

  if second > 0 { powers_add(value, first, second - 1) }
}

// A value that has room to be shifted needs no reducing.
proof fn power_is_shift(value: u32, power: Int) {
  require 0 <= power < 32, u64(value) << power < 1 << 32
  claim times_power(value, power) == value <<% power

  if power > 0 { power_is_shift(value, power - 1) }
}

proof fn byte_slides_in(remainder: u32, byte: u8) {
  claim plain_slide(remainder, byte, 0, 8) == times_power(remainder, 8) ^ u32(byte)

  twice = times_x(times_x(remainder))
  shifted_out = times_x(times_x(times_x(times_x(times_x(times_x(twice))))))
  prove times_power(remainder, 8) == shifted_out
}

// The register starts from all ones, and takes each byte 32 places higher than the remainder does.
proof fn register_is_remainder(bytes: [u8]) {
  claim register_after(bytes)
    == times_power(remainder_of_bytes(bytes), 32) ^ times_power(0xffff_ffff, 8 * bytes.size)

  if bytes.last() is some(last) {
    earlier = bytes[..bytes.size - 1]
    register_is_remainder(earlier)
    register_takes_byte(
      remainder_of_bytes(earlier),
      times_power(0xffff_ffff, 8 * earlier.size),
      last,
    )
    powers_add(0xffff_ffff, 8 * earlier.size, 8)
  }
}

proof fn register_takes_byte(remainder: u32, start: u32, byte: u8) {
  claim times_power(times_power(remainder, 32) ^ start ^ (u32(byte) << 24), 8)
    == times_power(plain_slide(remainder, byte, 0, 8), 32) ^ times_power(start, 8)

  // The two shifts can be made in either order.
  powers_add(remainder, 32, 8)
  powers_add(remainder, 8, 32)
}

// This is what lets the receiver watch for one value.
proof fn sound_has_one_remainder(frame: [u8]) {
  require frame.size == 24
  claim is_sound(frame) == (remainder_of_bytes(frame) == sound)

  bytes_slide_in(frame, 4)
  register_is_remainder(frame[..20])
  check_cancels(
    times_power(remainder_of_bytes(frame[..20]), 32),
    times_power(0xffff_ffff, 160),
    frame.load_be32(20),
  )
}

proof fn check_cancels(payload: u32, start: u32, check: u32) {
  claim (check == ~(payload ^ start)) == (payload ^ check == ~start) by bits
}

proof fn bytes_slide_in(frame: [u8], count: Int) {
  require frame.size == 24, 0 <= count <= 4
  claim big_endian(frame[20..20 + count]) < 1 << (8 * count)
  claim remainder_of_bytes(frame[..20 + count])
    == times_power(remainder_of_bytes(frame[..20]), 8 * count)
      ^ u32(big_endian(frame[20..20 + count]))

  if count > 0 {
    bytes_slide_in(frame, count - 1)
    payload = remainder_of_bytes(frame[..20])
    earlier = u32(big_endian(frame[20..19 + count]))
    byte = frame[19 + count]
    prove big_endian(frame[20..20 + count]) == 256 * earlier + byte
    byte_slides_in(remainder_of_bytes(frame[..19 + count]), byte)
    power_is_linear(times_power(payload, 8 * count - 8), earlier, 8)
    powers_add(payload, 8 * count - 8, 8)
    power_is_shift(earlier, 8)
    prove (earlier <<% 8) ^ u32(byte) == 256 * earlier + byte
  }
}

proof fn first_bit_splits(bits: [Bool]) {
  require bits.size > 0
  claim remainder_of(bits)
    == remainder_of(bits[1..]) ^ (if bits[0] { times_power(1, bits.size - 1) } else { 0 })

  if bits.size > 1 {
    earlier = bits[..bits.size - 1]
    first_bit_splits(earlier)
    first = if bits[0] { times_power(1, bits.size - 2) } else { 0 }
    prove times_x(first) == if bits[0] { times_power(1, bits.size - 1) } else { 0 }
    x_is_linear(remainder_of(earlier[1..]), first)
    terms_swap(times_x(remainder_of(earlier[1..])), times_x(first), u32(bits[bits.size - 1]))
  }
}

proof fn terms_swap(a: u32, b: u32, c: u32) { claim a ^ b ^ c == a ^ c ^ b by bits }

proof fn term_cancels(a: u32, b: u32) { claim a ^ b ^ b == a by bits }

// Returns the remainder of the 192 bits before `end`.
pub spec fn window_remainder(bits: [Bool], end: Int) -> u32 {
  require 192 <= end <= bits.size

  remainder_of(bits[end - 192..end])
}

proof fn window_takes_bit(bits: [Bool], end: Int) {
  require 192 <= end < bits.size
  claim window_remainder(bits, end + 1)
    == slide_bit(window_remainder(bits, end), bits[end], bits[end - 192])

  both = bits[end - 192..end + 1]
  first_bit_splits(both)
  prove remainder_of(both) == times_x(window_remainder(bits, end)) ^ u32(bits[end])
  term_cancels(window_remainder(bits, end + 1), if bits[end - 192] { departed_bit } else { 0 })
}

proof fn slide_takes_first_bit(remainder: u32, entering: u8, leaving: u8, lag: Lag) {
  claim plain_slide(remainder, entering, leaving, lag + 1) == plain_slide(
    slide_bit(remainder, has_bit(entering, lag), has_bit(leaving, lag)),
    entering,
    leaving,
    lag,
  ) by bits
}

pub proof fn window_slides(bits: [Bool], end: Int, entering: u8, leaving: u8, count: Int) {
  require count <= 8,
    precedes(entering, count, bits, end),
    precedes(leaving, count, bits, end - 192)
  claim window_remainder(bits, end)
    == plain_slide(window_remainder(bits, end - count), entering, leaving, count)

  if count > 0 {
    window_slides(bits, end, entering, leaving, count - 1)
    window_takes_bit(bits, end - count)
    slide_takes_first_bit(window_remainder(bits, end - count), entering, leaving, count - 1)
  }
}

proof fn bits_slide_in(bits: [Bool], end: Int, byte: u8, count: Int) {
  require count <= 8, precedes(byte, count, bits, end)
  claim remainder_of(bits[..end]) == plain_slide(remainder_of(bits[..end - count]), byte, 0, count)

  if count > 0 {
    bits_slide_in(bits, end, byte, count - 1)
    prove bits[..end - count + 1][..end - count] == bits[..end - count]
    slide_takes_first_bit(remainder_of(bits[..end - count]), byte, 0, count - 1)
  }
}

proof fn bytes_have_same_remainder(bits: [Bool], size: Int) {
  require bits.size == 192, 0 <= size <= 24
  claim remainder_of(bits[..8 * size]) == remainder_of_bytes(frame_of(bits)[..size])

  if size > 0 {
    bytes_have_same_remainder(bits, size - 1)
    bits_slide_in(bits, 8 * size, byte_at(bits, 8 * size - 8), 8)
  }
}

proof fn sliding_is_undone(remainder: u32, entering: u8, leaving: u8, lag: Lag) {
  claim passed(plain_slide(remainder, entering, leaving, lag), entering, leaving, lag)
    == (remainder == sound) by bits
}

pub proof fn passed_is_right(bits: [Bool], entering: u8, leaving: u8, lag: Lag) {
  require precedes(entering, lag, bits, bits.size), precedes(leaving, lag, bits, bits.size - 192)
  claim passed(window_remainder(bits, bits.size), entering, leaving, lag)
    == is_sound(frame_of(bits[bits.size - lag - 192..bits.size - lag]))

  window = bits[bits.size - lag - 192..bits.size - lag]
  window_slides(bits, bits.size, entering, leaving, lag)
  sliding_is_undone(remainder_of(window), entering, leaving, lag)
  bytes_have_same_remainder(window, 24)
  sound_has_one_remainder(frame_of(window))
}

pub proof fn sieve_keeps_blocks(remainder: u32, entering: u8, leaving: u8, lag: Lag) {
  claim if passed(remainder, entering, leaving, lag) { may_have_passed(remainder, leaving) } by bits
}

// Returns what one or two wrong bits add to a frame's remainder.
spec fn error_of(one: Place, other: Place?) -> u32 {
  times_power(1, one) ^ (if other is some(place) { times_power(1, place) } else { 0 })
}

proof fn lone_bit_is_found(bit: u32, start: Int) {
  require start >= 0
  claim if bit.is_power_of_two() {
    times_power(bit, start) == times_power(1, start + bit.trailing_zeros())
  }

  if bit.is_power_of_two() { power_is_shift(1, bit.trailing_zeros()) }
}

proof fn second_bit_is_found(moved: u32, start: Int, other: Int) {
  require 0 <= start <= other

  spec rest = moved ^ times_power(1, other - start)

  claim if rest.is_power_of_two() {
    times_power(moved, start)
      == times_power(1, start + rest.trailing_zeros()) ^ times_power(1, other)
  }

  lone_bit_is_found(rest, start)
  power_is_linear(moved, times_power(1, other - start), start)
  powers_add(1, other - start, start)
}

proof fn flip_adds_its_worth(frame: [u8; 24], place: Place, size: Int) {
  require 24 - place / 8 <= size <= 24
  claim remainder_of_bytes(flipped(frame, place)[..size])
    == remainder_of_bytes(frame[..size]) ^ times_power(1, place - 8 * (24 - size))
  decreases size

  changed = flipped(frame, place)
  power = place - 8 * (24 - size)
  last_byte_splits(frame, size)
  last_byte_splits(changed, size)
  if power < 8 {
    prove changed[..size - 1] == frame[..size - 1]
    power_is_shift(1, power)
    prove u32(changed[size - 1]) == u32(frame[size - 1]) ^ times_power(1, power)
  } else {
    flip_adds_its_worth(frame, place, size - 1)
    prove changed[size - 1] == frame[size - 1]
    powers_add(1, power - 8, 8)
  }
}

proof fn last_byte_splits(bytes: [u8], size: Int) {
  require 0 < size <= bytes.size
  claim remainder_of_bytes(bytes[..size])
    == times_power(remainder_of_bytes(bytes[..size - 1]), 8) ^ u32(bytes[size - 1])

  byte_slides_in(remainder_of_bytes(bytes[..size - 1]), bytes[size - 1])
}

proof fn flips_cancel_their_error(frame: [u8; 24], one: Place, other: Place?) {
  require remainder_of_bytes(frame) ^ sound == error_of(one, other)

  spec once = flipped(frame, one)

  claim is_sound(if other is some(place) { flipped(once, place) } else { once })

  flip_adds_its_worth(frame, one, 24)
  sound_has_one_remainder(once)
  if other is some(place) {
    flip_adds_its_worth(once, place, 24)
    errors_cancel(remainder_of_bytes(frame), times_power(1, one), times_power(1, place))
  }
}

proof fn errors_cancel(remainder: u32, a: u32, b: u32) {
  claim if remainder ^ sound == a ^ b { remainder ^ a ^ b == sound } by bits
}

// Returns what a wrong bit does to a frame's first 64.
spec fn opening_bit(place: Place) -> u64 {
  if place >= 128 { u64(1) << (place - 128) } else { 0 }
}

proof fn opening_flips(frame: [u8; 24], place: Place) {
  claim flipped(frame, place).load_be64(0) == frame.load_be64(0) ^ opening_bit(place) by {
    cases place / 8
  }
}

proof fn two_flips_change_two_bits(word: u64, one: Place, other: Place) {
  claim (word ^ (word ^ opening_bit(one))).count_ones() <= 2 by bits
  claim (word ^ (word ^ opening_bit(one) ^ opening_bit(other))).count_ones() <= 2 by bits
}

pub proof fn openings_are_near(sent: [u8; 24], frame: [u8; 24]) {
  require is_near(sent, frame)
  claim (frame.load_be64(0) ^ sent.load_be64(0)).count_ones() <= 2

  opening = frame.load_be64(0)
  prove every one: Place {
    (opening ^ flipped(frame, one).load_be64(0)).count_ones() <= 2
  } by {
    opening_flips(frame, one)
    two_flips_change_two_bits(opening, one, one)
  }

  prove every one: Place {
    every other: Place {
      (opening ^ flipped(flipped(frame, one), other).load_be64(0)).count_ones() <= 2
    }
  } by {
    // Each flip changes at most one bit of the opening.
    opening_flips(frame, one)
    opening_flips(flipped(frame, one), other)
    two_flips_change_two_bits(opening, one, other)
  }
}
