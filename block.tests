import codec
import random
import ./test/helpers/reference { check_error, errors_of_one_bit, framed }
import ./test/helpers/signal { to_bits, to_bytes }

const label = Label { region: 305, number: 7, revision: 2 }
const heading = Heading { label, districts: 0b1_1000, urgency: :emergency, size: 22 }

const piece = Piece {
  heading,
  index: 1,
  text: ['L', 'e', 'a', 'v', 'e', ' ', 'n', 'o', 'w', '.', ' ', ' '],
}

test "blocks match bytes that another program worked out from the format" {
  expect codec.hex(encode(:piece(piece))) == "26238001000c62c14c65617665206e6f772e20206ab82dee"
  expect codec.hex(encode(:cancellation(label)))
    == "26238001000000000000000000000000000000005a23c9a0"
}

test "a cancellation reads back" (cancelled: Label) {
  expect decode(encode(:cancellation(cancelled))) == :cancellation(cancelled)
}

test "a piece reads back, unless it's past the end of its text" (sent: Heading, index: PieceIndex) {
  block = Block.piece(Piece { ..piece, heading: sent, index })
  expect decode(encode(block)) == if Int(index) * 12 < sent.size { some(block) } else { none }
}

test "only printable characters are accepted" {
  for at in 8..20 {
    for byte in 0..256 {
      var frame = encode(:piece(piece))
      frame[at] = u8(byte)
      expect (decode(frame) is not none) == (32 <= byte <= 126)
    }
  }
}

test "a cancellation with any stray bit is refused" {
  for bit in 33..160 {
    var frame = encode(:cancellation(label))
    frame[bit / 8] |= u8(0x80) >> (bit % 8)
    expect decode(frame) is none
  }
}

expect Region.of(1023) == 1023 and Region.of(1024) is none

test "a block is read if it names a region up to 1023, and refused if it names a higher one" {
  last = Label { ..label, region: 1023 }
  block = each(
    Block.cancellation(last),
    Block.piece(Piece { ..piece, heading: Heading { ..heading, label: last } }),
  )

  var frame = encode(block)
  expect decode(frame) == block
  for region in 1024..2048 {
    frame.store_be16(0, (u16(region) << 5) | (frame.load_be16(0) & 31))
    expect decode(frame) is none
  }
}

test "a piece of an empty text is refused" {
  var frame = encode(:piece(piece))
  frame[6] &= 0b1110_0000
  frame[7] = 0
  expect decode(frame) is none
}

fn errors_of_up_to_two_bits() -> Set<u32> {
  singles = errors_of_one_bit()
  Set.of([u32(0)] + singles + singles.flat_map(one => singles.map(other => one ^ other)))
}

// Returns a piece and a cancellation for each of the 2,048 openings, unless a radio refuses them.
fn blocks_for_every_region() -> List<Frame> {
  var rng = random.new(1), frames = List<Frame>()
  for opening in 0..2048 {
    for block in [Block.piece(piece), Block.cancellation(label)] {
      var frame = encode(block)
      frame.store_be32(0, u32((opening << 21) + rng.below(1 << 21)))
      frame = framed(frame[..20])
      if decode(frame) is not none { frames.push(frame) }
    }
  }

  frames
}

// Of a block and a false one that overlaps it, one starts first, and a radio would accept either.
// So it's enough that the bits which start later are never within four of passing the check.
test "up to four wrong bits never make a false block that starts up to three bits early or late" {
  shift = each(1..=3)
  var errors = Map<(Int, Int), u32>()
  for frame in blocks_for_every_region() {
    for following in 0..1 << shift {
      later = to_bytes(to_bits(frame)[shift..] + to_bits([u8(following)])[8 - shift..])

      // Only the bits that leave and enter matter, so these blocks stand for all the others.
      ends = (Int(frame[0] >> (8 - shift)), following)
      expect errors.get_or_insert(ends, check_error(later)) == check_error(later)
    }
  }

  halves = errors_of_up_to_two_bits()
  mistakable = errors.filter((_, error) => halves.any(half => halves.has(error ^ half)))
  expect not errors.is_empty() and mistakable.keys() == []
}
