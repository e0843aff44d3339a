import codec

const label = Label { region: 305, number: 7, revision: 2 }
const heading = Heading { label, districts: 0b1_1000, urgency: :emergency, size: 22 }

const piece = Piece {
  heading,
  index: 1,
  text: ['L', 'e', 'a', 'v', 'e', ' ', 'n', 'o', 'w', '.', ' ', ' '],
}

test "blocks match bytes that another program worked out from the format" {
  expect codec.hex(encode(:piece(piece))) == "26238001000c62c14c65617665206e6f772e20206ab82dee"
  expect codec.hex(encode(:cancellation(label)))
    == "26238001000000000000000000000000000000005a23c9a0"
}

test "a cancellation reads back" (cancelled: Label) {
  expect decode(encode(:cancellation(cancelled))) == :cancellation(cancelled)
}

test "a piece reads back, unless it's past the end of its text" (sent: Heading, index: PieceIndex) {
  block = Block.piece(Piece { ..piece, heading: sent, index })
  expect decode(encode(block)) == if Int(index) * 12 < sent.size { some(block) } else { none }
}

test "only printable characters are accepted" {
  for at in 8..20 {
    for byte in 0..256 {
      var frame = encode(:piece(piece))
      frame[at] = u8(byte)
      expect (decode(frame) is not none) == (32 <= byte <= 126)
    }
  }
}

test "a cancellation with any stray bit is refused" {
  for bit in 33..160 {
    var frame = encode(:cancellation(label))
    frame[bit / 8] |= u8(0x80) >> (bit % 8)
    expect decode(frame) is none
  }
}

expect Region.of(2046) == 2046 and Region.of(2047) is none

test "a block for region 2046 is read, and one that names 2047 is refused" {
  last = Label { ..label, region: 2046 }
  block = each(
    Block.cancellation(last),
    Block.piece(Piece { ..piece, heading: Heading { ..heading, label: last } }),
  )

  var frame = encode(block)
  expect decode(frame) == block
  frame[1] |= 0b0010_0000
  expect decode(frame) is none
}

test "a piece of an empty text is refused" {
  var frame = encode(:piece(piece))
  frame[6] &= 0b1110_0000
  frame[7] = 0
  expect decode(frame) is none
}
