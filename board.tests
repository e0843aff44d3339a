import ./block { Urgency }
import ./station { Message }

const home = Area { region: 305, district: 3 }

fn label(number: Number, revision: u16) -> Label { Label { region: home.region, number, revision } }

fn message(number: Number, revision: u16, text: Str, urgency: Urgency = :emergency) -> Message {
  Message { label: label(number, revision), districts: [3, 4], urgency, text }
}

fn Message.blocks(self) -> List<Block> { station.pieces(self).map(piece => Block.piece(piece)) }

// Two revisions of two pieces each. Any mixture of them would make sense, and be wrong.
fn first_revision() -> Message { message(7, 1, "Fire: north. Go south.") }
fn second_revision() -> Message { message(7, 2, "Fire: south. Go north.") }

// Returns a line for each change on the display.
fn Board.hear(edit self, blocks: [Block]) -> List<Text> {
  var lines = List<Text>()
  for block in blocks {
    outcome = @accept(block)
    if outcome.withdrawn is some(gone) { lines.push("{gone.reason.name} {gone.number}") }
    if outcome.announced is some(at) { lines.push(@text_at(at)) }
  }

  lines
}

fn Board.text_at(self, at: SlotIndex) -> Str { @slots[at]?.text() else panic("it isn't complete") }

test "pieces from different passes make a warning, which is announced once" {
  var board = Board.new(home)
  blocks = first_revision().blocks()
  expect board.hear([blocks[1], blocks[1]]).is_empty()
  expect board.hear([blocks[0]]) == [first_revision().text]
  expect board.hear(blocks + blocks).is_empty()
}

test "a warning for somewhere else takes no slot" {
  var board = Board.new(home)
  elsewhere = each(
    Message { ..first_revision(), districts: [2, 4] },
    Message { ..first_revision(), label: Label { ..label(7, 1), region: 306 } },
  )

  expect board.hear(elsewhere.blocks()).is_empty()
  expect board.slots.all(slot => slot is none)
}

test "revisions aren't mixed, and a late piece of the old one is ignored" {
  var board = Board.new(home)
  (earlier, later) = (first_revision().blocks(), second_revision().blocks())
  expect board.hear([earlier[0], later[1], earlier[1], earlier[0]]).is_empty()
  expect board.hear([later[0]]) == [second_revision().text]
}

test "a revision's first piece withdraws the old text" {
  var board = Board.new(home)
  _ = board.hear(first_revision().blocks())
  later = second_revision().blocks()
  expect board.hear([later[0]]) == ["revised 7"]
  expect board.hear([later[1]]) == [second_revision().text]
}

test "a revision that no longer covers the listener withdraws the warning" {
  var board = Board.new(home)
  _ = board.hear(first_revision().blocks())
  moved = Message { ..second_revision(), districts: [4] }
  expect board.hear(moved.blocks() + first_revision().blocks()) == ["revised 7"]
}

test "a cancelled warning stays away, until its number is used for a higher revision" {
  var board = Board.new(home)
  _ = board.hear(first_revision().blocks())
  cancellation = Block.cancellation(label(7, each(1, 2)))
  expect board.hear([cancellation, cancellation]) == ["cancelled 7"]
  expect board.hear(first_revision().blocks()).is_empty()
  expect board.hear(message(7, 3, "Flood").blocks() + [cancellation]) == ["Flood"]
}

test "a cancellation stops a warning that's partly heard, or not yet heard" {
  var board = Board.new(home)
  blocks = first_revision().blocks()
  expect board.hear(blocks[..each(0, 1)] + [:cancellation(label(7, 1))] + blocks).is_empty()
}

test "the same number in another region is another warning" {
  var board = Board.new(home)
  _ = board.hear(first_revision().blocks())
  other = Label { region: 306, number: 7, revision: 9 }
  expect board.hear(Message { ..first_revision(), label: other }.blocks()).is_empty()
  expect board.hear([:cancellation(other)]).is_empty()
}

test "revisions run from 0 to 65,535, may skip, and don't wrap" {
  var board = Board.new(home)
  (lowest, highest) = (message(63, 0, "lowest").blocks(), message(63, 65_535, "highest").blocks())
  expect board.hear(lowest + highest + lowest) == ["lowest", "revised 63", "highest"]
}
