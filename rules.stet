// The rules as a listener would put them, in terms of the signal and the events alone.

part of warncast

internal spec fn Receiver.area(self) -> Area { @board.area }

// Returns every bit that has been fed.
internal spec fn Receiver.heard(self) -> [Bool] { @scanner.heard() }

// Returns every event that has been reported.
internal spec fn Receiver.events(self) -> [Event] { @log.events }

internal spec fn blocks_in(signal: [Bool]) -> [Block] {
  scanner.frames_in(signal).flat_map(frame => listed(block.decode(frame)))
}

// Returns what a display that has followed these events is showing for a warning's number.
internal spec fn shown(events: [Event], number: Number) -> Warning? {
  last = events.last() else return none
  shown_after(last, number, shown(events[..events.size - 1], number))
}

spec fn shown_after(event: Event, number: Number, before: Warning?) -> Warning? {
  match event {
    :announced(warning) | :restored(warning) => if warning.number == number {
      warning
    } else {
      before
    }
    :withdrawn(gone) => if gone.number == number { none } else { before }
  }
}
