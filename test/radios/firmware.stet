// A radio whose receiver is held by C, with every call that its firmware can make. test/memory.sh
// builds it as a C library, since that kind of build says how much stack it needs.

import warncast { Area, District, Event, Receiver, Warning }

pub type Radio { receiver: Receiver }

// The display is left to C, so that the compiler can't skip the work of making its events.
pub port Display {
  update(event: Event)
  show(warning: Warning)
}

// The area isn't a constant, so that the compiler can't make the receiver ahead of time.
export fn Radio.new(area: Area, repair: Bool) -> Radio {
  Radio { receiver: Receiver.new(area, repair) }
}

export fn Radio.start_again(edit self, area: Area, repair: Bool) {
  @receiver = Receiver.new(area, repair)
}

export fn Radio.feed(edit self, bytes: [u8]) {
  @receiver.feed(bytes, event => Display.update(event))
}

export fn Radio.feed_bit(edit self, bit: Bool) {
  @receiver.feed_bit(bit, event => Display.update(event))
}

export fn Radio.drop_stale(edit self) { @receiver.drop_stale(event => Display.update(event)) }

export fn Radio.move_to(edit self, district: District) {
  @receiver.move_to(district, event => Display.update(event))
}

export fn Radio.each_warning(self) { @receiver.each_warning(warning => Display.show(warning)) }

export fn Radio.is_assembling(self) -> Bool { @receiver.is_assembling() }
