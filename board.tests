import ./station { Message }

const home = Area { region: 305, district: 3 }

fn label(number: Number, revision: u16) -> Label { Label { region: home.region, number, revision } }

fn message(number: Number, revision: u16, text: Str, urgency: Urgency = :emergency) -> Message {
  Message { label: label(number, revision), districts: [3, 4], urgency, text }
}

fn Message.blocks(self) -> List<Block> { station.pieces(self).map(piece => Block.piece(piece)) }

// Two revisions of two pieces each. Any mixture of them would make sense, and be wrong.
fn first_revision() -> Message { message(7, 1, "Fire: north. Go south.") }
fn second_revision() -> Message { message(7, 2, "Fire: south. Go north.") }

// Returns a line for each change on the display.
fn Board.hear(edit self, blocks: [Block], condition: Condition = :intact) -> List<Text> {
  var lines = List<Text>()
  for block in blocks {
    @pass_time(192)
    outcome = @accept(block, condition)
    if outcome.withdrawn is some(gone) { lines.push("{gone.reason.name} {gone.number}") }
    match outcome.completed {
      some(:announced(at)) => lines.push(@text_at(at))
      some(:restored(at)) => lines.push("restored {@text_at(at)}")
      some(:corrected(at)) => lines.push("corrected {@text_at(at)}")
      none => {}
    }
  }

  lines
}

fn Board.text_at(self, at: SlotIndex) -> Str { @slot(at)?.text() else panic("it isn't complete") }

test "pieces from different passes make a warning, which is announced once" {
  var board = Board.new(home)
  blocks = first_revision().blocks()
  expect board.hear([blocks[1], blocks[1]]).is_empty()
  expect board.hear([blocks[0]]) == [first_revision().text]
  expect board.hear(blocks + blocks).is_empty()
}

test "a warning for somewhere else takes no slot" {
  var board = Board.new(home)
  elsewhere = each(
    Message { ..first_revision(), districts: [2, 4] },
    Message { ..first_revision(), label: Label { ..label(7, 1), region: 306 } },
  )

  expect board.hear(elsewhere.blocks()).is_empty()
  expect every at in 0..slot_count { board.slot(at) is none }
}

test "revisions aren't mixed, and a late piece of the old one is ignored" {
  var board = Board.new(home)
  (earlier, later) = (first_revision().blocks(), second_revision().blocks())
  expect board.hear([earlier[0], later[1], earlier[1], earlier[0]]).is_empty()
  expect board.hear([later[0]]) == [second_revision().text]
}

test "a revision's first piece withdraws the old text" {
  var board = Board.new(home)
  _ = board.hear(first_revision().blocks())
  later = second_revision().blocks()
  expect board.hear([later[0]]) == ["revised 7"]
  expect board.hear([later[1]]) == [second_revision().text]
}

test "a revision that no longer covers the listener withdraws the warning" {
  var board = Board.new(home)
  _ = board.hear(first_revision().blocks())
  moved = Message { ..second_revision(), districts: [4] }
  expect board.hear(moved.blocks() + first_revision().blocks()) == ["revised 7"]
}

test "a cancelled warning stays away, until its number is used for a higher revision" {
  var board = Board.new(home)
  _ = board.hear(first_revision().blocks())
  cancellation = Block.cancellation(label(7, each(1, 2)))
  expect board.hear([cancellation, cancellation]) == ["cancelled 7"]
  expect board.hear(first_revision().blocks()).is_empty()
  expect board.hear(message(7, 3, "Flood").blocks() + [cancellation]) == ["Flood"]
}

test "a cancellation stops a warning that's partly heard, or not yet heard" {
  var board = Board.new(home)
  blocks = first_revision().blocks()
  expect board.hear(blocks[..each(0, 1)] + [:cancellation(label(7, 1))] + blocks).is_empty()
}

test "the same number in another region is another warning" {
  var board = Board.new(home)
  _ = board.hear(first_revision().blocks())
  other = Label { region: 306, number: 7, revision: 9 }
  expect board.hear(Message { ..first_revision(), label: other }.blocks()).is_empty()
  expect board.hear([:cancellation(other)]).is_empty()
}

test "revisions run from 0 to 65,535, may skip, and don't wrap" {
  var board = Board.new(home)
  (lowest, highest) = (message(63, 0, "lowest").blocks(), message(63, 65_535, "highest").blocks())
  expect board.hear(lowest + highest + lowest) == ["lowest", "revised 63", "highest"]
}

// Returns blocks for another region.
fn fillers(count: Size) -> List<Block> {
  List.filled(count, Block.cancellation(Label { region: 306, number: 0, revision: 0 }))
}

// Returns a board whose slots hold complete warnings 0 to 3.
fn full_board(urgencies: [Urgency; slot_count]) -> Board {
  var board = Board.new(home)
  for number, urgency in urgencies {
    _ = board.hear(message(u8(number), 1, "Held", urgency).blocks())
  }

  board
}

test "a newcomer displaces a least urgent warning, unless that's more urgent, or equal and fresh" {
  held = [each(Urgency.all), each(Urgency.all), each(Urgency.all), each(Urgency.all)]
  urgency = each(Urgency.all)
  var board = full_board(held)
  least = try held.find_min_by(other => other.level)
  wait = each(0, 200)
  lines = board.hear(fillers(wait) + message(9, 1, "New", urgency).blocks())
  if held[least].level > urgency.level or (held[least] == urgency and wait == 0) {
    expect lines.is_empty()
  } else {
    expect lines == ["displaced {least}", "New"]
  }
}

test "an emergency that needs no slot displaces nothing" {
  var board = full_board([:advice, :advice, :advice, :emergency])
  moved = Message { ..message(8, 2, "Fire"), districts: [4] }
  _ = board.hear(moved.blocks() + [:cancellation(label(9, 1))])
  (outdated, cancelled) = (message(8, 1, "Fire"), message(9, 1, "Fire"))
  expect board.hear(each(outdated, cancelled, moved, message(3, 1, "Held")).blocks()).is_empty()
}

test "an unfinished emergency keeps its slot against advice" {
  var board = Board.new(home)
  for number in 0..4 {
    _ = board.hear(message(u8(number), 1, "In two pieces").blocks()[..1])
  }

  expect board.hear(message(9, 1, "Smoke", :advice).blocks()).is_empty()
}

test "a displaced warning comes back without a second alert" {
  var board = full_board([:emergency, :advice, :emergency, :emergency])
  advice = message(1, 1, "Held", :advice).blocks()
  expect board.hear(message(9, 1, "Fire").blocks() + advice) == ["displaced 1", "Fire"]
  expect board.hear([Block.cancellation(label(9, 1))] + advice) == ["cancelled 9", "restored Held"]
}

test "a revision that lowers its urgency uses the slot that it frees" {
  var board = full_board([:emergency; 4])
  expect board.hear(message(2, 2, "Easing", :advice).blocks()) == ["revised 2", "Easing"]
}

test "64 equally urgent warnings are each announced, and then the display settles" {
  texts = List.filled_by(64, number => "This is fire number {number}")
  messages = List.filled_by(64, number => message(u8(number), 1, texts[number]).blocks())
  interleaved = messages.map(blocks => blocks[0]) + messages.map(blocks => blocks[1])
  var board = Board.new(home), lines = List<Text>()

  // Four are announced at a time, and they stay fresh for two more passes if there's no wait.
  (wait, passes) = each((200, 16), (0, 46))
  for _ in 0..passes { lines += board.hear(interleaved + fillers(wait)) }
  expect lines.filter(line => not line.starts_with("displaced")).sorted() == texts.sorted()
  expect board.hear(interleaved + fillers(200) + interleaved).is_empty()
}

test "among equals, the warning that was heard longest ago gives way" {
  var board = full_board([:emergency; 4])
  _ = board.hear(fillers(200) + message(0, 1, "Held").blocks())
  expect board.hear(message(9, 1, "Fire").blocks()) == ["displaced 1", "Fire"]
}

test "a warning is stale just after its patience runs out, even as the clock wraps" {
  var board = Board { ..Board.new(home), clock: each(0, 0xffff_fffd) }
  other = Block.cancellation(Label { region: 306, number: 0, revision: 0 })
  _ = board.hear(first_revision().blocks() + [other, other])
  expect board.drop_if_stale(0, 2) is none
  _ = board.hear([other])
  expect board.drop_if_stale(0, 2) == Withdrawal { number: 7, reason: :stale }
}

test "only a piece with the slot's own heading keeps its message from going stale" {
  var board = Board.new(home)
  _ = board.hear(first_revision().blocks())
  other = each(
    Message { ..first_revision(), districts: [3] },
    Message { ..first_revision(), urgency: :advice },
    Message { ..first_revision(), text: "Fire." },
    Message { ..first_revision(), label: label(7, 0) },
    Message { ..first_revision(), label: label(8, 1) },
  )

  _ = board.hear(other.blocks()[..1])
  expect board.drop_if_stale(0, 0) == Withdrawal { number: 7, reason: :stale }
}

test "among equals, a warning that's being collected again gives way before one that's shown" {
  var board = Board.new(home)
  blocks = first_revision().blocks()
  _ = board.hear(blocks)
  for number in 1..4 { _ = board.hear(message(u8(number), 1, "Held").blocks()) }
  _ = board.drop_if_stale(0, 0)
  expect board.hear(fillers(200) + blocks[..1] + message(9, 1, "Fire").blocks()) == ["Fire"]
}

test "a warning is fresh for 200 blocks, even as the clock wraps" {
  var board = Board { ..Board.new(home), clock: each(0, 0xffff_fff0) }
  for number in 0..4 { _ = board.hear(message(u8(number), 1, "Held").blocks()) }
  fire = message(9, 1, "Fire").blocks()
  expect board.hear(fillers(196) + fire).is_empty()
  expect board.hear(fire) == ["displaced 0", "Fire"]
}

test "a warning never becomes fresh again, however many bits arrive" {
  var board = full_board([:emergency; 4])
  _ = board.hear(fillers(200))
  fire = message(9, 1, "Fire").blocks()

  // That's over 2^32 bits.
  for _ in 0..150_000 {
    board.pass_time(30_000)
    var later = copy board
    expect later.accept(fire[0]).withdrawn == Withdrawal { number: 0, reason: :displaced }
  }
}

test "a message goes quiet despite pieces with another heading, even as the clock wraps" {
  var board = Board { ..Board.new(home), clock: each(0, 0xffff_fff0) }
  for number in 0..4 {
    _ = board.hear(message(u8(number), 1, "In two pieces").blocks()[..1])
  }

  fire = message(9, 1, "Fire").blocks()
  expect board.hear(fillers(1870) + message(0, 1, "Reused").blocks() + fire).is_empty()
  expect board.hear(fire) == ["Fire"]
}

test "a quiet message keeps its heading if a station reuses its revision" {
  var board = Board.new(home)
  blocks = first_revision().blocks()
  expect board.hear(blocks[..1] + fillers(2000) + message(7, 1, "Reused").blocks()).is_empty()
  expect board.hear(blocks[1..]) == [first_revision().text]
}

// What a wrong repair might make of the first revision.
fn misread() -> Message { message(7, 1, "Fire: nOrth. Go sOuth.") }

test "only a gap in a message that has a slot may be repaired" {
  var board = Board.new(home)
  pieces = station.pieces(first_revision())
  expect not board.lacks(pieces[1])
  _ = board.hear([:piece(pieces[0])])
  expect board.lacks(pieces[1]) and not board.lacks(pieces[0])
  expect not board.lacks(station.pieces(second_revision())[1])
  expect not board.lacks(station.pieces(Message { ..first_revision(), districts: [3] })[1])
  _ = board.hear([:cancellation(label(7, 1))])
  expect not board.lacks(pieces[1])
}

test "the first intact copy replaces a repaired piece, and stays" {
  var board = Board.new(home)
  (right, wrong) = (first_revision().blocks(), misread().blocks())
  _ = board.hear(right[..1])
  expect board.hear(wrong[1..], :repaired) == ["Fire: north. Go sOuth."]
  expect board.hear(Message { ..first_revision(), districts: [3] }.blocks()).is_empty()
  expect board.hear(right) == ["corrected {first_revision().text}"]
  expect board.hear(wrong + right).is_empty()
}

test "an intact copy that changes nothing, or only padding, gives no event and stays" {
  var board = Board.new(home), repaired = station.pieces(first_revision())[1]
  repaired.text[10] = each(' ', '!')
  blocks = first_revision().blocks()
  _ = board.hear(blocks[..1])
  expect board.hear([:piece(repaired)], :repaired) == [first_revision().text]
  expect board.hear(blocks + misread().blocks()).is_empty()
  expect board.text_at(0) == first_revision().text
}

test "a slot's next message doesn't inherit its repairs" {
  var board = Board.new(home)
  earlier = message(7, 0, second_revision().text).blocks()
  _ = board.hear(earlier[..1])
  _ = board.hear(earlier[1..], :repaired)
  expect board.hear(first_revision().blocks() + misread().blocks())
    == ["revised 7", first_revision().text]
}
