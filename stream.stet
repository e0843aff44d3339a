// Words for claims about a stream of bits. Nothing here is compiled.

// Returns the low `count` bits of a byte, in the order that they're sent.
pub spec fn low_bits(byte: u8, count: Int) -> [Bool] {
  range_list(0, count).map(at => has_bit(byte, count - 1 - at))
}

pub spec fn bits_of(bytes: [u8]) -> [Bool] { bytes.flat_map(byte => low_bits(byte, 8)) }

// Whether the low `count` bits of a word are those that come just before `end`.
pub spec fn precedes(word: u64, count: Int, bits: [Bool], end: Int) -> Bool {
  0 <= count <= end <= bits.size
    and every age in 0..count { has_bit(word, age) == bits[end - 1 - age] }
}

pub spec fn byte_at(bits: [Bool], start: Int) -> u8 {
  opaque

  require 0 <= start, start + 8 <= bits.size
  claim precedes(result, 8, bits, start + 8)

  (u8(bits[start]) << 7)
    | (u8(bits[start + 1]) << 6)
    | (u8(bits[start + 2]) << 5)
    | (u8(bits[start + 3]) << 4)
    | (u8(bits[start + 4]) << 3)
    | (u8(bits[start + 5]) << 2)
    | (u8(bits[start + 6]) << 1)
    | u8(bits[start + 7])
}

pub spec fn frame_of(bits: [Bool]) -> [u8; 24] {
  opaque

  require bits.size == 192
  claim every at in 0..24 { result[at] == byte_at(bits, 8 * at) }

  var frame = [u8(0); 24]
  for at in 0..24 {
    invariant every done in 0..at { frame[done] == byte_at(bits, 8 * done) }

    frame[at] = byte_at(bits, 8 * at)
  }

  frame
}

pub proof fn only_one_byte_precedes(byte: u8, bits: [Bool], start: Int) {
  require precedes(byte, 8, bits, start + 8)
  claim byte == byte_at(bits, start)
}

pub proof fn frame_reads_back(frame: [u8; 24]) {
  claim bits_of(frame).size == 192 and frame_of(bits_of(frame)) == frame

  bytes_are_in_order(frame)
  prove every at in 0..24 { frame[at] == byte_at(bits_of(frame), 8 * at) } by {
    only_one_byte_precedes(frame[at], bits_of(frame), 8 * at)
  }
}

proof fn bytes_are_in_order(bytes: [u8]) {
  claim bits_of(bytes).size == 8 * bytes.size
  claim every at, byte in bytes { precedes(byte, 8, bits_of(bytes), 8 * at + 8) }

  if bytes.last() is some(last) {
    earlier = bytes[..bytes.size - 1]
    bytes_are_in_order(earlier)
  }
}
