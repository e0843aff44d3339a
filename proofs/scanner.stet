// Why the scanner finds just what the plain search does.

part of scanner

spec fn holds_latest(window: Window, line: [Bool]) -> Bool {
  precedes(window[0], 64, line, line.size - 128)
    and precedes(window[1], 64, line, line.size - 64)
    and precedes(window[2], 64, line, line.size)
}

// Returns a word, with the low `count` bits of another shifted into it.
spec fn joined(high: u64, low: u64, count: Stride) -> u64 { (high <<% count) | low }

spec fn is_shifted(was: Window, bits: u8, stride: Stride, now: Window, leaving: u8) -> Bool {
  leaving == was[0] >> (64 - stride)
    and now[0] == joined(was[0], was[1] >> (64 - stride), stride)
    and now[1] == joined(was[1], was[2] >> (64 - stride), stride)
    and now[2] == joined(was[2], bits, stride)
}

proof fn joining_keeps_order(high: u64, low: u64, count: Stride, line: [Bool], end: Int) {
  require low < 1 << count, precedes(low, count, line, end), precedes(high, 64, line, end - count)
  claim precedes(joined(high, low, count), 64, line, end)

  prove every age in 0..64 {
    has_bit(joined(high, low, count), age) == line[end - 1 - age]
  }
}

proof fn window_follows(
  was: Window,
  earlier: [Bool],
  bits: u8,
  stride: Stride,
  now: Window,
  leaving: u8,
) {
  require bits < 1 << stride,
    holds_latest(was, earlier),
    is_shifted(was, bits, stride, now, leaving)

  spec line = earlier + low_bits(bits, stride)

  claim holds_latest(now, line) and leaving < 1 << stride
  claim precedes(bits, stride, line, line.size) and precedes(leaving, stride, line, line.size - 192)

  // Each word takes its new bits from the top of the next, and the last takes the step's.
  joining_keeps_order(was[0], was[1] >> (64 - stride), stride, line, line.size - 128)
  joining_keeps_order(was[1], was[2] >> (64 - stride), stride, line, line.size - 64)
  joining_keeps_order(was[2], bits, stride, line, line.size)
}

proof fn remainder_follows(earlier: [Bool], bits: u8, leaving: u8, stride: Stride) {
  spec line = earlier + low_bits(bits, stride)

  require precedes(bits, stride, line, line.size), precedes(leaving, stride, line, line.size - 192)

  claim check.window_remainder(line, line.size)
    == check.plain_slide(check.window_remainder(earlier, earlier.size), bits, leaving, stride)

  check.window_slides(line, line.size, bits, leaving, stride)
}

// Returns a word as it was `lag` bits ago, given the bits that have left it.
spec fn rewound(earlier: u64, word: u64, lag: Lag) -> u64 {
  ((earlier <<% (63 - lag)) <<% 1) | (word >> lag)
}

spec fn is_read_from(frame: Frame, window: Window, lag: Lag, leaving: u8) -> Bool {
  frame.load_be64(0) == rewound(leaving, window[0], lag)
    and frame.load_be64(8) == rewound(window[0], window[1], lag)
    and frame.load_be64(16) == rewound(window[1], window[2], lag)
}

proof fn rewinding_keeps_order(earlier: u64, word: u64, lag: Lag, line: [Bool], end: Int) {
  require precedes(word, 64, line, end), precedes(earlier, lag, line, end - 64)
  claim precedes(rewound(earlier, word, lag), 64, line, end - lag)
}

proof fn word_has_bytes(frame: Frame, start: Int, bits: [Bool], at: Int) {
  require 0 <= start <= 16, start <= at < start + 8
  require precedes(frame.load_be64(start), 64, bits, 8 * start + 64)
  claim frame[at] == stream.byte_at(bits, 8 * at)

  word = frame.load_be64(start)
  place = 7 - (at - start)
  prove frame[at] == byte_of(word, place)

  stream.only_one_byte_precedes(frame[at], bits, 8 * at)
}

proof fn frame_is_read(window: Window, line: [Bool], leaving: u8, lag: Lag, frame: Frame) {
  require holds_latest(window, line), precedes(leaving, lag, line, line.size - 192)
  require is_read_from(frame, window, lag, leaving)
  claim frame == frame_of(line[line.size - lag - 192..line.size - lag])

  bits = line[line.size - lag - 192..line.size - lag]

  // Each word takes back the bits that it passed to the one before.
  rewinding_keeps_order(leaving, window[0], lag, line, line.size - 128)
  rewinding_keeps_order(window[0], window[1], lag, line, line.size - 64)
  rewinding_keeps_order(window[1], window[2], lag, line, line.size)
  prove every at in 0..8 { frame[at] == frame_of(bits)[at] } by {
    word_has_bytes(frame, 0, bits, at)
  }

  prove every at in 8..16 { frame[at] == frame_of(bits)[at] } by {
    word_has_bytes(frame, 8, bits, at)
  }

  prove every at in 16..24 { frame[at] == frame_of(bits)[at] } by {
    word_has_bytes(frame, 16, bits, at)
  }
}

proof fn sieve_keeps_frames(line: [Bool], bits: u8, leaving: u8, stride: Stride) {
  require precedes(bits, stride, line, line.size), precedes(leaving, stride, line, line.size - 192)

  spec signal = line[192..]
  spec remainder = check.window_remainder(line, line.size)

  claim every lag in 0..stride {
    frame_ending(signal, signal.size - lag) is none or check.may_have_passed(remainder, leaving)
  } by {
    check.passed_is_right(line, bits, leaving, lag)
    check.sieve_keeps_blocks(remainder, bits, leaving, lag)
  }
}

pub proof fn finds_frame(before: [Bool], frame: Frame, after: [Bool]) {
  require check.is_sound(frame)
  claim frames_in(before + stream.bits_of(frame) + after).has(frame)
  decreases after.size

  if after.is_empty() {
    stream.frame_reads_back(frame)
  } else {
    finds_frame(before, frame, after[..after.size - 1])
  }
}
