// The radio of bits.stet, with repair off.

import warncast { Area, Receiver }

pub port Hardware {
  next() -> Int
  beep()
}

export fn run() {
  var receiver = Receiver.new(Area { region: 305, district: 3 }, repair: false)
  loop {
    next = Hardware.next()
    if next < 0 { return }
    receiver.feed_bit(next == 1, _ => Hardware.beep())
  }
}
