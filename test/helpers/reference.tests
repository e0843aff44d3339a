// The CRC that tests compare with. It comes from the library `crc`, and has to stay independent of
// this package's own.

import crc
import ./signal { flip_bits }

// Returns the CRC-32/BZIP2 of some bytes.
pub fn reference_check(payload: [u8]) -> u32 { ~crc32.update_raw(0xffff_ffff, payload) }

const crc32 = crc.HighCrc.of(0x04c1_1db7, 32)

// Returns 20 bytes followed by their check.
pub fn framed(payload: [u8]) -> [u8; 24] {
  var frame = [u8(0); 24]
  frame[..20].copy_from(payload)
  frame.store_be32(20, reference_check(payload))
  frame
}

// Returns 0 for a frame that passes the check. A wrong bit always changes this in the same way.
pub fn check_error(frame: [u8]) -> u32 { frame.load_be32(20) ^ reference_check(frame[..20]) }

// Returns the error that each of the 192 bits makes when it alone is wrong.
pub fn errors_of_one_bit() -> List<u32> {
  List.filled_by(192, at => {
    var frame = framed("any twenty bytes do.")
    flip_bits(edit frame, [at])
    check_error(frame)
  })
}
