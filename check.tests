import random
import ./test/helpers/footprint { size_of }
import ./test/helpers/reference { errors_of_one_bit, framed, reference_check }
import ./test/helpers/signal { flip_bits, random_places }

// The catalogued check value, which shows that the reference is the CRC that the format names.
expect reference_check("123456789") == 0xfc89_1918

test "the checksum is CRC-32/BZIP2" (payload: [u8; 20]) {
  expect checksum(payload) == reference_check(payload)
}

test "a step of a byte equals eight steps of a bit" (start: u32, entering: u8, leaving: u8) {
  var remainder = start
  for at in reverse 0..8 {
    remainder = slide(remainder, (entering >> at) & 1, (leaving >> at) & 1, 1)
  }

  expect slide(start, entering, leaving, 8) == remainder
}

test "a block passes, whatever has slid out before it" (before: [u8; 24], payload: [u8; 20]) {
  frame = concat([payload, checksum(payload).be_bytes()])
  var remainder = u32(0)
  for byte in before { remainder = slide(remainder, byte, 0, 8) }
  for at, byte in frame { remainder = slide(remainder, byte, before[at], 8) }
  expect passed(remainder, frame[23], before[23], 0)
}

test "a line that's stuck at 0 or at 1 doesn't pass" {
  stuck = each(u8(0), 0xff)
  var remainder = u32(0)
  for _ in 0..24 { remainder = slide(remainder, stuck, 0, 8) }
  expect not passed(remainder, stuck, 0, 0)
}

// The sieve is only there for speed, which one that passed everything would lose.
test "the sieve rules out at least 31 steps in 32" {
  var suspects = 0
  for top in 0..256 {
    for leaving in 0..256 {
      suspects += Int(may_have_passed(u32(top) << 24, u8(leaving)))
    }
  }

  expect suspects <= 256 * 256 / 32
}

test "the tables take 480 bytes" {
  expect size_of((overflowed, departed, sound_after, sieve)) == 480
}

const sample = framed("any twenty bytes do.")

test "every frame with one or two wrong bits is mended" {
  for first in 0..192 {
    for second in first..192 {
      var frame = sample
      flip_bits(edit frame, if first == second { [first][..] } else { [first, second][..] })
      expect mend(edit frame)
      expect frame == sample
    }
  }
}

test "a frame with up to four wrong bits is mended or left alone" (payload: [u8; 20], seed: u64) {
  var rng = random.new(seed)
  for count in 0..=4 {
    var frame = framed(payload)
    flip_bits(edit frame, random_places(edit rng, count))
    damaged = frame
    is_mended = mend(edit frame)
    expect is_mended == (count is 1 | 2)
    expect frame == if is_mended { framed(payload) } else { damaged }
  }
}

// If two differed in six bits or fewer, half of those would spoil the check just as the rest do.
// So four wrong bits never leave a frame within two of another.
test "any two sound frames differ in at least seven bits" {
  singles = errors_of_one_bit()
  var errors: List<u32> = [0]
  for first, one in singles {
    errors.push(one)
    for second, two in singles[..first] {
      errors.push(one ^ two)
      for three in singles[..second] { errors.push(one ^ two ^ three) }
    }
  }

  expect errors.size == 1 + 192 + 18_336 + 1_161_280
  expect Set.of(errors).size == errors.size
}
