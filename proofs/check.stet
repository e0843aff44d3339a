// Why the tables and the sliding remainder agree with the definition of the CRC.

part of check

// x to the power of 192, which is what a bit is worth as it leaves the window.
const departed_bit: u32 = shifted(1, window_bits)

spec fn slide_bit(remainder: u32, entering: Bool, leaving: Bool) -> u32 {
  times_x(remainder) ^ u32(entering) ^ (if leaving { departed_bit } else { 0 })
}

// Slides the window over the low `count` bits of two bytes, one bit at a time.
spec fn plain_slide(remainder: u32, entering: u8, leaving: u8, count: Int) -> u32 {
  var value = remainder
  for lag in reverse 0..8 {
    if lag < count {
      value = slide_bit(value, (entering >> lag) & 1 == 1, (leaving >> lag) & 1 == 1)
    }
  }

  value
}

spec fn remainder_of_bytes(bytes: [u8]) -> u32 {
  last = bytes.last() else return 0
  plain_slide(remainder_of_bytes(bytes[..bytes.size - 1]), last, 0, 8)
}

proof fn constants_are_right() {
  claim departed_bit == times_power(1, 192)
  claim sound == ~times_power(0xffff_ffff, 160)
}

proof fn power_is_linear(a: u32, b: u32, power: Int) {
  claim times_power(a ^ b, power) == times_power(a, power) ^ times_power(b, power)

  if power > 0 {
    power_is_linear(a, b, power - 1)
    x_is_linear(times_power(a, power - 1), times_power(b, power - 1))
  }
}

proof fn x_is_linear(a: u32, b: u32) { claim times_x(a ^ b) == times_x(a) ^ times_x(b) by bits }

proof fn powers_add(value: u32, first: Int, second: Int) {
  require first >= 0, second >= 0
  claim times_power(times_power(value, first), second) == times_power(value, first + second)

  if second > 0 { powers_add(value, first, second - 1) }
}

// A value that has room to be shifted needs no reducing.
proof fn power_is_shift(value: u32, power: Int) {
  require 0 <= power < 32, u64(value) << power < 1 << 32
  claim times_power(value, power) == value <<% power

  if power > 0 { power_is_shift(value, power - 1) }
}

proof fn byte_slides_in(remainder: u32, byte: u8) {
  claim plain_slide(remainder, byte, 0, 8) == times_power(remainder, 8) ^ u32(byte)

  twice = times_x(times_x(remainder))
  shifted_out = times_x(times_x(times_x(times_x(times_x(times_x(twice))))))
  prove times_power(remainder, 8) == shifted_out by { unfold times_power(remainder, 8) 9 }
  prove plain_slide(remainder, byte, 0, 8) == shifted_out ^ u32(byte) by bits
}

// The register starts from all ones, and takes each byte 32 places higher than the remainder does.
proof fn register_is_remainder(bytes: [u8]) {
  claim register_after(bytes)
    == times_power(remainder_of_bytes(bytes), 32) ^ times_power(0xffff_ffff, 8 * bytes.size)

  if bytes.last() is some(last) {
    earlier = bytes[..bytes.size - 1]
    register_is_remainder(earlier)
    register_takes_byte(
      remainder_of_bytes(earlier),
      times_power(0xffff_ffff, 8 * earlier.size),
      last,
    )
    powers_add(0xffff_ffff, 8 * earlier.size, 8)
  } else {
    power_is_linear(0, 0, 32)
  }
}

proof fn register_takes_byte(remainder: u32, start: u32, byte: u8) {
  claim times_power(times_power(remainder, 32) ^ start ^ (u32(byte) << 24), 8)
    == times_power(plain_slide(remainder, byte, 0, 8), 32) ^ times_power(start, 8)

  byte_slides_in(remainder, byte)
  power_is_linear(times_power(remainder, 32) ^ start, u32(byte) << 24, 8)
  power_is_linear(times_power(remainder, 32), start, 8)
  power_is_linear(times_power(remainder, 8), u32(byte), 32)
  powers_add(remainder, 32, 8)
  powers_add(remainder, 8, 32)
  power_is_shift(u32(byte), 24)
  powers_add(u32(byte), 24, 8)
}

// This is what lets the receiver watch for one value.
pub proof fn sound_has_one_remainder(frame: [u8]) {
  require frame.size == 24
  claim is_sound(frame) == (remainder_of_bytes(frame) == sound)

  bytes_slide_in(frame, 4)
  prove big_endian(frame[20..24]) == frame.load_be32(20) by { unfold big_endian(frame[20..24]) 5 }
  register_is_remainder(frame[..20])
  constants_are_right()
  check_cancels(
    times_power(remainder_of_bytes(frame[..20]), 32),
    times_power(0xffff_ffff, 160),
    frame.load_be32(20),
  )
}

proof fn check_cancels(payload: u32, start: u32, check: u32) {
  claim (check == ~(payload ^ start)) == (payload ^ check == ~start) by bits
}

proof fn bytes_slide_in(frame: [u8], count: Int) {
  require frame.size == 24, 0 <= count <= 4
  claim big_endian(frame[20..20 + count]) < 1 << (8 * count)
  claim remainder_of_bytes(frame[..20 + count])
    == times_power(remainder_of_bytes(frame[..20]), 8 * count)
      ^ u32(big_endian(frame[20..20 + count]))

  if count > 0 {
    bytes_slide_in(frame, count - 1)
    payload = remainder_of_bytes(frame[..20])
    earlier = u32(big_endian(frame[20..19 + count]))
    byte = frame[19 + count]
    prove big_endian(frame[20..20 + count]) == 256 * earlier + byte
    byte_slides_in(remainder_of_bytes(frame[..19 + count]), byte)
    power_is_linear(times_power(payload, 8 * count - 8), earlier, 8)
    powers_add(payload, 8 * count - 8, 8)
    power_is_shift(earlier, 8)
    prove (earlier <<% 8) ^ u32(byte) == 256 * earlier + byte
  }
}
