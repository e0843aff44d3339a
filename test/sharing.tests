// Examples of who gets a slot when all four are taken. fresh.tests and quiet.tests have those that
// turn on how long a message has waited.

import warncast { Receiver }
import ../station
import ./helpers/broadcast { bushfire, cancellation, home, label, warning }
import ./helpers/display { hear, send }

test "a warning that gets its slot back is restored, and not announced" {
  var receiver = Receiver.new(home)
  smoke = station.encode(warning(9, :advice, "Smoke"))
  _ = hear(edit receiver, smoke)
  for number in 0..4 {
    _ = send(edit receiver, [warning(u8(number), :emergency, bushfire)])
  }

  expect hear(edit receiver, cancellation(label(0, 1)) + smoke)
    == ["cancelled 0", "restored 9.1 advice Smoke"]
}
