// Cases that a test can't readily bring about through a receiver: counts that wrap, and repairs
// with a chosen text. The board's other behavior is tested in test/, by subject.

import ./station { Message }
import ./warncast { Warning }
import ./test/helpers/broadcast {
  cancellation, fillers, first_pieces, home, label, piece, warning, whole,
}
import ./test/helpers/display { alert, describe }

// Gives the board each block in these bytes, as a receiver would, and describes what it changes.
fn Board.accept_all(edit self, bytes: [u8], condition: Condition = :intact) -> List<Text> {
  var lines = List<Text>()
  for chunk in bytes.chunks(24) {
    var frame = [u8(0); 24]
    frame.copy_from(chunk)
    @count_bits(192)
    outcome = @accept(block.decode(frame) else panic("it isn't a block"), condition)
    if outcome.withdrawn is some(gone) { lines.push(describe(:withdrawn(gone))) }
    match outcome.completed {
      some(:announced(at)) => lines.push(describe(:announced(@warning_at(at))))
      some(:restored(at)) => lines.push(describe(:restored(@warning_at(at))))
      some(:corrected(at)) => lines.push(describe(:corrected(@warning_at(at))))
      none => {}
    }
  }

  lines
}

fn Board.warning_at(self, at: SlotIndex) -> Warning {
  slot = @slot(at) else panic("it's free")
  Label { number, revision, .. } = slot.heading.label
  text = slot.text() else panic("it isn't complete")
  Warning { number, revision, urgency: slot.heading.urgency, text }
}

// Returns four emergencies of one block each, numbered 0 to 3.
fn four_held() -> List<u8> {
  [0, 1, 2, 3].flat_map(number => station.encode(warning(u8(number), text: "Held")))
}

test "a warning is stale just after its patience runs out, even as the count of blocks wraps" {
  var board = Board { ..Board.new(home), blocks_heard: each(0, 0xffff_fffd) }
  _ = board.accept_all(whole([7]) + fillers(2))
  expect not board.is_stale(0, 2)
  _ = board.accept_all(fillers(1))
  expect board.is_stale(0, 2)
  expect board.vacate(0, :stale) == Withdrawal { number: 7, reason: :stale }
}

test "a message goes quiet despite pieces with another heading, even as the count of blocks wraps" {
  var board = Board { ..Board.new(home), blocks_heard: each(0, 0xffff_fff0) }
  _ = board.accept_all(first_pieces([0, 1, 2, 3]))
  reused = station.encode(warning(0, text: "Reused"))
  fire = station.encode(warning(9, text: "Fire"))
  expect board.accept_all(fillers(1870) + reused + fire).is_empty()
  expect board.accept_all(fire) == [alert(9, text: "Fire")]
}

test "a warning is fresh for 38,400 bits, even if the count of blocks wraps meanwhile" {
  var board = Board { ..Board.new(home), blocks_heard: each(0, 0xffff_fff0) }
  _ = board.accept_all(four_held())
  fire = station.encode(warning(9, text: "Fire"))

  // Warning 0 is followed by 200 blocks of 192 bits, and then by one more.
  expect board.accept_all(fillers(196) + fire).is_empty()
  expect board.accept_all(fire) == ["displaced 0", alert(9, text: "Fire")]
}

test "a warning never becomes fresh again, however many bits arrive" {
  var board = Board.new(home)
  _ = board.accept_all(four_held() + fillers(200))
  fire = Block.piece(station.pieces(warning(9, text: "Fire"))[0])

  // That's over 2^32 bits.
  for _ in 0..150_000 {
    board.count_bits(30_000)
    var later = copy board
    expect later.accept(fire).withdrawn == Withdrawal { number: 0, reason: :displaced }
  }
}

// A warning, and what wrong repairs might make of both its pieces.
const right = warning(7, text: "Fire: north. Go south.", districts: [3, 4])
const misread = Message { ..right, text: "Fire: nOrth. Go sOuth." }

test "only a gap in a message that has a slot may be repaired" {
  var board = Board.new(home)
  pieces = station.pieces(right)
  expect not board.lacks(pieces[1])
  _ = board.accept_all(piece(right, 0))
  expect board.lacks(pieces[1]) and not board.lacks(pieces[0])
  expect not board.lacks(station.pieces(Message { ..right, label: label(7, 2) })[1])
  expect not board.lacks(station.pieces(Message { ..right, districts: [3] })[1])
  _ = board.accept_all(cancellation(right.label))
  expect not board.lacks(pieces[1])
}

test "the first intact copy replaces a repaired piece, and stays" {
  var board = Board.new(home)
  _ = board.accept_all(piece(right, 0))
  expect board.accept_all(piece(misread, 1), :repaired)
    == [alert(7, text: "Fire: north. Go sOuth.")]
  expect board.accept_all(station.encode(Message { ..right, districts: [3] })).is_empty()
  expect board.accept_all(station.encode(right)) == ["corrected 7.1 emergency {right.text}"]
  expect board.accept_all(station.encode(misread) + station.encode(right)).is_empty()
}

test "an intact copy that changes nothing, or only padding, gives no event and stays" {
  var board = Board.new(home), repaired = station.pieces(right)[1]
  repaired.text[10] = each(' ', '!')
  _ = board.accept_all(piece(right, 0))
  expect board.accept_all(block.encode(:piece(repaired)), :repaired) == [alert(7, text: right.text)]
  expect board.accept_all(station.encode(right) + station.encode(misread)).is_empty()
  expect board.warning_at(0).text == right.text
}

test "a slot's next message doesn't inherit its repairs" {
  var board = Board.new(home)
  earlier = Message { ..right, label: label(7, 0), text: "Fire: south. Go north." }
  _ = board.accept_all(piece(earlier, 0))
  _ = board.accept_all(piece(earlier, 1), :repaired)
  expect board.accept_all(station.encode(right) + station.encode(misread))
    == ["revised 7", alert(7, text: right.text)]
}
