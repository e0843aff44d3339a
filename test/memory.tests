// The size of a receiver. memory.sh and radios.sh measure it together with its stack.

import warncast { Receiver }
import ./helpers/broadcast { home }
import ./helpers/footprint { size_of }

test "a receiver and the check's tables take under two kilobytes" {
  table_size = 480  // check.tests measures this.
  expect size_of(Receiver.new(home)) + table_size < 2000
  expect size_of(Receiver.new(home)) == 1480  // REFERENCE.md gives this figure.
}
