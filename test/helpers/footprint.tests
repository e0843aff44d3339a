// A helper for tests of how much memory something takes.

import bytes

// `memory_size` rounds up to a size that the allocator has, so this spreads that over many copies.
pub fn size_of<T: Plain>(value: T) -> Int {
  copies = 10_000
  (bytes.memory_size(List.filled(copies, value)) else panic("it can't be measured")) / copies
}
