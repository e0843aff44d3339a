import ./station { Message }

const home = Area { region: 305, district: 3 }

fn label(number: Number, revision: u16) -> Label { Label { region: home.region, number, revision } }

fn message(number: Number, revision: u16, text: Str, urgency: Urgency = :emergency) -> Message {
  Message { label: label(number, revision), districts: [3, 4], urgency, text }
}

fn Message.blocks(self) -> List<Block> { station.pieces(self).map(piece => Block.piece(piece)) }

// Two revisions of two pieces each. Any mixture of them would make sense, and be wrong.
fn first_revision() -> Message { message(7, 1, "Fire: north. Go south.") }
fn second_revision() -> Message { message(7, 2, "Fire: south. Go north.") }

// Returns a line for each change on the display.
fn Board.hear(edit self, blocks: [Block], condition: Condition = :intact) -> List<Text> {
  var lines = List<Text>()
  for block in blocks {
    @pass_time(192)
    outcome = @accept(block, condition)
    if outcome.withdrawn is some(gone) { lines.push("{gone.reason.name} {gone.number}") }
    match outcome.completed {
      some(:announced(at)) => lines.push(@text_at(at))
      some(:restored(at)) => lines.push("restored {@text_at(at)}")
      some(:corrected(at)) => lines.push("corrected {@text_at(at)}")
      none => {}
    }
  }

  lines
}

fn Board.text_at(self, at: SlotIndex) -> Str { @slot(at)?.text() else panic("it isn't complete") }

// Returns blocks for another region.
fn fillers(count: Size) -> List<Block> {
  List.filled(count, Block.cancellation(Label { region: 306, number: 0, revision: 0 }))
}

// Returns a board whose slots hold complete warnings 0 to 3.
fn full_board(urgencies: [Urgency; slot_count]) -> Board {
  var board = Board.new(home)
  for number, urgency in urgencies {
    _ = board.hear(message(u8(number), 1, "Held", urgency).blocks())
  }

  board
}

test "a warning is stale just after its patience runs out, even as the clock wraps" {
  var board = Board { ..Board.new(home), clock: each(0, 0xffff_fffd) }
  other = Block.cancellation(Label { region: 306, number: 0, revision: 0 })
  _ = board.hear(first_revision().blocks() + [other, other])
  expect board.drop_if_stale(0, 2) is none
  _ = board.hear([other])
  expect board.drop_if_stale(0, 2) == Withdrawal { number: 7, reason: :stale }
}

test "a warning is fresh for 200 blocks, even as the clock wraps" {
  var board = Board { ..Board.new(home), clock: each(0, 0xffff_fff0) }
  for number in 0..4 { _ = board.hear(message(u8(number), 1, "Held").blocks()) }
  fire = message(9, 1, "Fire").blocks()
  expect board.hear(fillers(196) + fire).is_empty()
  expect board.hear(fire) == ["displaced 0", "Fire"]
}

test "a warning never becomes fresh again, however many bits arrive" {
  var board = full_board([:emergency; 4])
  _ = board.hear(fillers(200))
  fire = message(9, 1, "Fire").blocks()

  // That's over 2^32 bits.
  for _ in 0..150_000 {
    board.pass_time(30_000)
    var later = copy board
    expect later.accept(fire[0]).withdrawn == Withdrawal { number: 0, reason: :displaced }
  }
}

test "a message goes quiet despite pieces with another heading, even as the clock wraps" {
  var board = Board { ..Board.new(home), clock: each(0, 0xffff_fff0) }
  for number in 0..4 {
    _ = board.hear(message(u8(number), 1, "In two pieces").blocks()[..1])
  }

  fire = message(9, 1, "Fire").blocks()
  expect board.hear(fillers(1870) + message(0, 1, "Reused").blocks() + fire).is_empty()
  expect board.hear(fire) == ["Fire"]
}

// What a wrong repair might make of the first revision.
fn misread() -> Message { message(7, 1, "Fire: nOrth. Go sOuth.") }

test "only a gap in a message that has a slot may be repaired" {
  var board = Board.new(home)
  pieces = station.pieces(first_revision())
  expect not board.lacks(pieces[1])
  _ = board.hear([:piece(pieces[0])])
  expect board.lacks(pieces[1]) and not board.lacks(pieces[0])
  expect not board.lacks(station.pieces(second_revision())[1])
  expect not board.lacks(station.pieces(Message { ..first_revision(), districts: [3] })[1])
  _ = board.hear([:cancellation(label(7, 1))])
  expect not board.lacks(pieces[1])
}

test "the first intact copy replaces a repaired piece, and stays" {
  var board = Board.new(home)
  (right, wrong) = (first_revision().blocks(), misread().blocks())
  _ = board.hear(right[..1])
  expect board.hear(wrong[1..], :repaired) == ["Fire: north. Go sOuth."]
  expect board.hear(Message { ..first_revision(), districts: [3] }.blocks()).is_empty()
  expect board.hear(right) == ["corrected {first_revision().text}"]
  expect board.hear(wrong + right).is_empty()
}

test "an intact copy that changes nothing, or only padding, gives no event and stays" {
  var board = Board.new(home), repaired = station.pieces(first_revision())[1]
  repaired.text[10] = each(' ', '!')
  blocks = first_revision().blocks()
  _ = board.hear(blocks[..1])
  expect board.hear([:piece(repaired)], :repaired) == [first_revision().text]
  expect board.hear(blocks + misread().blocks()).is_empty()
  expect board.text_at(0) == first_revision().text
}

test "a slot's next message doesn't inherit its repairs" {
  var board = Board.new(home)
  earlier = message(7, 0, second_revision().text).blocks()
  _ = board.hear(earlier[..1])
  _ = board.hear(earlier[1..], :repaired)
  expect board.hear(first_revision().blocks() + misread().blocks())
    == ["revised 7", first_revision().text]
}
