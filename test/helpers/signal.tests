// Helpers for tests that work on a signal one bit at a time.

import random

pub fn to_bits(bytes: [u8]) -> List<Bool> {
  List.filled_by(bytes.size * 8, at => (bytes[at / 8] >> (7 - at % 8)) & 1 == 1)
}

// Pads the last byte with zeros.
pub fn to_bytes(bits: [Bool]) -> List<u8> {
  var bytes = List.filled((bits.size + 7) / 8, u8(0))
  for at, bit in bits {
    if bit { bytes[at / 8] |= u8(0x80) >> (at % 8) }
  }

  bytes
}

// Places count from 0, in the order that the bits are sent.
pub fn flip_bits(edit bytes: [u8], places: [Int]) {
  for at in places { bytes[at / 8] ^= u8(0x80) >> (at % 8) }
}

// Returns different places in a block.
pub fn random_places(edit rng: random.Rng, count: Int) -> List<Int> {
  var places = List<Int>()
  while places.size < count { _ = places.push_unique(rng.below(192)) }
  places
}
