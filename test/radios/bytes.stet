// A radio that keeps its receiver in a local variable, and feeds it a byte at a time.

import warncast { Area, Receiver }

pub port Hardware {
  next() -> Int
  beep()
}

export fn run() {
  var receiver = Receiver.new(Area { region: 305, district: 3 })
  loop {
    next = Hardware.next()
    if next < 0 { return }
    receiver.feed([u8.wrap(next)], _ => Hardware.beep())
  }
}
