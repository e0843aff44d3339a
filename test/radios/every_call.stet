// A radio that keeps its receiver in a local variable, reads its district when it starts, and makes
// every call of the receiver.

import warncast { Area, District, Receiver, Region }

pub port Hardware {
  next() -> Int
  beep()
}

export fn run() {
  district = District.of(Hardware.next()) else return
  var receiver = Receiver.new(Area { region: 305, district })
  loop {
    next = Hardware.next()
    match next {
      0..=255 => receiver.feed([u8(next)], _ => Hardware.beep())
      256 | 257 => receiver.feed_bit(next == 257, _ => Hardware.beep())
      258 => receiver.drop_stale(_ => Hardware.beep())
      259 => receiver.move_to(District.of(Hardware.next()) else return, _ => Hardware.beep())
      260 => receiver.each_warning(_ => Hardware.beep())
      261 => if receiver.is_assembling() { Hardware.beep() }
      262 => {
        region = Region.of(Hardware.next()) else return
        receiver = Receiver.new(Area { region, district }, repair: Hardware.next() == 1)
      }
      else => return
    }
  }
}
