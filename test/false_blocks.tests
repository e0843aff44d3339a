// Examples of bits that pass the check though no station sent them as a block: damaged blocks that
// are read a bit early or late, and dropouts on a steady line.

import codec
import warncast { Area, Receiver, Region }
import ../station { Label, Message }
import ./helpers/broadcast { cancellation, fillers, home, piece, warning, whole }
import ./helpers/display { alert, drop_stale, feed_bits, hear }
import ./helpers/signal { flip_bits, to_bits, to_bytes }

test "two wrong bits in any region's block don't cancel or revise my warning" {
  var showing = Receiver.new(home)
  expect hear(edit showing, whole([2])) == [alert(2)]
  for candidate in 0..2048 {
    label = Label { region: Region.of(candidate) else continue, number: 33, revision: 2 }
    omeo = Message { ..warning(33), label, text: "Fire near Omeo. Call 000." }
    for damaged in [cancellation(label, [32, 160]), piece(omeo, 2, [32, 160])] {
      var receiver = copy showing
      expect feed_bits(edit receiver, to_bits(damaged) + [true]).is_empty()
    }
  }
}

test "1023 is the last region, for a radio and for a station" {
  var receiver = Receiver.new(Area { region: 1023, district: 3 }), message = warning(1)
  message.label.region = 1023
  expect hear(edit receiver, station.encode(message)) == [alert(1)]
  reserved = each(1024, 1176, 2046, 2047)
  expect Region.of(reserved) is none and station.Region.of(reserved) is none
}

test "bits that name a reserved region aren't a block, whether they were sent or came by damage" {
  var receiver = Receiver.new(home)
  expect hear(edit receiver, whole([2])) == [alert(2)]
  reserved = try codec.from_hex("9310800100000000000000000000000000000000f36ff8af")
  damaged = cancellation(Label { region: 305, number: 1, revision: 2 }, [31, 159])
  expect feed_bits(edit receiver, to_bits(reserved) + [true] + to_bits(damaged)).is_empty()
  expect drop_stale(edit receiver, 0).is_empty()
  expect hear(edit receiver, fillers(1)).is_empty()
  expect drop_stale(edit receiver, 0) == ["stale 2"]
}

test "a real cancellation still counts after a stray bit" {
  var receiver = Receiver.new(home)
  expect hear(edit receiver, whole([2])) == [alert(2)]
  damaged = cancellation(Label { region: 152, number: 33, revision: 2 }, [32, 160])
  expect feed_bits(edit receiver, to_bits(damaged) + [true]).is_empty()
  real = cancellation(Label { region: 305, number: 2, revision: 6 })
  expect feed_bits(edit receiver, [true] + to_bits(real)) == ["cancelled 2"]
}

// REFERENCE.md gives these limits. Each is an intact piece for another region, crafted to show one.
test "a false block is still possible four bits late, or with five wrong bits" {
  (hex, following, wrong, label) = each(
    (
      "00fa6906b341d2c2353746645774504577636763207c5cef",
      [true, true, false, true][..],
      [25, 88, 117, 159][..],
      Label { region: 125, number: 13, revision: 1 },
    ),
    (
      "13e4418ce9e3dfc44a525359555a5a5a5352575439270a96",
      [true, true][..],
      [41, 43, 49, 167, 174][..],
      Label { region: 636, number: 34, revision: 1 },
    ),
  )

  var receiver = Receiver.new(Area { region: label.region, district: 3 })
  var bytes = try codec.from_hex(hex)
  flip_bits(edit bytes, wrong)
  expect hear(edit receiver, station.encode(Message { ..warning(0), label }))
    == [alert(label.number)]
  expect feed_bits(edit receiver, to_bits(bytes) + following) == ["revised {label.number}"]
}

// Returns a line of ones that drops to 0 for 128 bits.
fn dropout() -> List<u8> { concat([[u8(255); 24], [u8(0); 16], [u8(255); 24]]) }

test "a dropout cancels nothing, in any region that a radio can be given" {
  for candidate in 0..=2048 {
    region = Region.of(candidate) else continue
    var receiver = Receiver.new(Area { region, district: 3 })
    var message = Message {
      label: Label { region, number: 63, revision: 1 },
      districts: [3],
      urgency: :emergency,
      text: "Go",
    }

    expect hear(edit receiver, station.encode(message) + dropout())
      == ["announced 63.1 emergency Go"]
    message.label.revision = 2
    expect hear(edit receiver, station.encode(message))
      == ["revised 63", "announced 63.2 emergency Go"]
  }
}

test "a dropout doesn't count as a block" {
  var receiver = Receiver.new(home)
  expect hear(edit receiver, whole([1]) + dropout()) == [alert(1)]
  expect drop_stale(edit receiver, 0).is_empty()
  expect hear(edit receiver, fillers(1)).is_empty()
  expect drop_stale(edit receiver, 0) == ["stale 1"]
}

// Any block, for any region, would make the warning stale. A longer fault than these never has both
// of its ends in one block.
test "no dropout or burst on a steady line is taken for a block" {
  (level, size) = (each(false, true), each(0..=192))
  steady = List.filled(192, level)
  var receiver = Receiver.new(home)
  _ = hear(edit receiver, whole([1]))
  expect hear(edit receiver, to_bytes(steady + List.filled(size, not level) + steady)).is_empty()
  expect drop_stale(edit receiver, 0).is_empty()
}
