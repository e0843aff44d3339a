import random
import ./test/helpers/reference { check_error, framed }
import ./test/helpers/signal { to_bits, to_bytes }

// The plain version works out the CRC afresh at every position, and skips none.
fn plain_scan(bits: [Bool]) -> List<List<u8>> {
  var frames = List<List<u8>>()
  for end in 192..=bits.size {
    candidate = to_bytes(bits[end - 192..end])
    if check_error(candidate) == 0 { frames.push(candidate) }
  }

  frames
}

fn scan(bits: [Bool], stride: Stride) -> List<List<u8>> {
  var scanner = Scanner.new(), frames = List<List<u8>>()
  for step in bits.chunks(stride) {
    if not scanner.push(to_bytes(step)[0] >> (8 - step.size), step.size) { continue }
    for lag in reverse 0..step.size {
      if scanner.was_full(lag) and scanner.was_sound(lag) {
        frames.push(copy scanner.frame(lag)[..])
      }
    }
  }

  frames
}

const first: List<u8> = framed("the first 20 bytes..")
const second: List<u8> = framed("and twenty more here")

type Stretch =
  | whole([u8; 20])
  | flipped([u8; 20], u8)
  | slipped([u8; 20], u8)
  | cut([u8; 20], u8)
  | overlapping([u8; 20], u8)
  | noise(List<Bool>)

fn Stretch.bits(self) -> List<Bool> {
  match self {
    :whole(payload) => to_bits(framed(payload))
    :flipped(payload, at) => {
      var bits = to_bits(framed(payload))
      bits[at % 192] = not bits[at % 192]
      bits
    }
    :slipped(payload, at) => {
      bits = to_bits(framed(payload))
      bits[..at % 192] + bits[at % 192 + 1..]
    }
    :cut(payload, at) => copy to_bits(framed(payload))[..at % 192]
    :overlapping(payload, at) => overlapping(payload, 32 + Int(at) % 160)
    :noise(bits) => bits
  }
}

// Returns a block, and then enough bits to make another that starts `offset` bits into it.
fn overlapping(payload: [u8], offset: Int) -> List<Bool> {
  bits = to_bits(framed(payload))
  bits[..offset] + to_bits(framed(to_bytes((bits[offset..] + bits)[..160])))
}

test "it finds what a plain search finds" (stretches: [Stretch; 6], stride: Stride) {
  bits = stretches.flat_map(stretch => stretch.bits())
  expect scan(bits, stride) == plain_scan(bits)
}

test "blocks are found at every offset, with every stride" {
  var rng = random.new(1)
  for offset in 0..200 {
    bits = to_bits(rng.bytes(25))[..offset] + to_bits(first + second)
    for stride in 1..=8 { expect scan(bits, stride) == [first, second] }
  }
}

test "a block is found however far it overlaps the one before" {
  for offset in 32..192 {
    bits = overlapping(first[..20], offset)
    for stride in 1..=8 {
      expect scan(bits, stride) == [first, to_bytes(bits[offset..])]
    }
  }
}

test "a flipped bit costs only its own block" {
  for at in 0..192 {
    var bits = to_bits(first + first + second)
    bits[192 + at] = not bits[192 + at]
    expect scan(bits, 8) == [first, second]
  }
}

test "a lost or an extra bit costs only its own block" {
  var bits = to_bits(first + first + second)
  if each(true, false) { _ = bits.remove(300) } else { bits.insert(300, true) }
  expect scan(bits, 8) == [first, second]
}

test "the empty window isn't taken for the start of a block" {
  starts_with_zeros = framed([u8(0); 20])
  expect scan(to_bits(starts_with_zeros)[each(1, 8, 160)..], 8).is_empty()
}

// That one names region 2047, so it breaks the format.
test "of all the dropouts and bursts on a steady line, just one passes the check" {
  var frames = List<List<u8>>()
  for level in [false, true] {
    for size in 0..=192 {
      steady = List.filled(192, level)
      frames += scan(steady + List.filled(size, not level) + steady, 8)
    }
  }

  expect frames == [concat([[u8(255); 4], [u8(0); 16], [u8(255); 4]])]
}

// The loop repeats, so a block that was hidden in this way would be hidden on every pass.
test "bits that pass the check across two blocks don't hide the second" {
  straddling = framed(concat([first[12..], "8 others"]))
  next = framed(concat([straddling[12..], "8 others"]))
  expect scan(to_bits(first + next), each(1, 8)) == [first, straddling[..], next[..]]
}
