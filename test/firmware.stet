// The least that a radio's firmware would do with a receiver. memory.sh builds it as a C library,
// since that kind of build says how much stack it needs.

import warncast { Area, Event, Receiver }

const home = Area { region: 305, district: 3 }

pub type Radio { receiver: Receiver }

// The display is left to C, so that the compiler can't skip the work of making its events.
pub port Display {
  update(event: Event)
}

export fn Radio.new() -> Radio { Radio { receiver: Receiver.new(home) } }

export fn Radio.feed(edit self, bytes: [u8]) {
  @receiver.feed(bytes, event => Display.update(event))
}
