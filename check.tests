import crc
import ./footprint { size_of }

const reference = crc.HighCrc.of(0x04c1_1db7, 32)

// The catalogued check value, which shows that the reference is the CRC that the format names.
expect ~reference.update_raw(0xffff_ffff, "123456789") == 0xfc89_1918

test "the checksum is CRC-32/BZIP2" (payload: [u8; 20]) {
  expect checksum(payload) == ~reference.update_raw(0xffff_ffff, payload)
}

test "a step of a byte equals eight steps of a bit" (start: u32, entering: u8, leaving: u8) {
  var remainder = start
  for at in reverse 0..8 {
    remainder = slide(remainder, (entering >> at) & 1, (leaving >> at) & 1, 1)
  }

  expect slide(start, entering, leaving, 8) == remainder
}

test "a block passes, whatever has slid out before it" (before: [u8; 24], payload: [u8; 20]) {
  frame = concat([payload, checksum(payload).be_bytes()])
  var remainder = u32(0)
  for byte in before { remainder = slide(remainder, byte, 0, 8) }
  for at, byte in frame { remainder = slide(remainder, byte, before[at], 8) }
  expect passed(remainder, frame[23], before[23], 0)
}

test "a line that's stuck at 0 or at 1 doesn't pass" {
  stuck = each(u8(0), 0xff)
  var remainder = u32(0)
  for _ in 0..24 { remainder = slide(remainder, stuck, 0, 8) }
  expect not passed(remainder, stuck, 0, 0)
}

// The sieve is only there for speed, which one that passed everything would lose.
test "the sieve rules out at least 31 steps in 32" {
  var suspects = 0
  for top in 0..256 {
    for leaving in 0..256 {
      suspects += Int(may_have_passed(u32(top) << 24, u8(leaving)))
    }
  }

  expect suspects <= 256 * 256 / 32
}

test "the tables take 480 bytes" {
  expect size_of((overflowed, departed, sound_after, sieve)) == 480
}
