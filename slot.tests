import random
import ./station { Label, Message }

const label = Label { region: 305, number: 7, revision: 2 }
const fire = Message { label, districts: [3], urgency: :emergency, text: "Grass fire. Leave now." }

test "a text of any size is complete with its last piece, in any order" {
  var rng = random.new(1)
  for size in 1..=255 {
    var text = ""
    for _ in 0..size { text.push(u8(32 + rng.below(95))) }
    var pieces = station.pieces(Message { ..fire, text })
    rng.shuffle(edit pieces)

    var slot = Slot.new(pieces[0].heading)
    for piece in pieces {
      expect slot.text() is none
      slot.add(piece)
      slot.add(pieces[0])
    }

    expect slot.text() == text
  }
}

test "a piece with any other heading is left out" {
  other = each(
    Message { ..fire, label: Label { ..label, revision: 3 } },
    Message { ..fire, label: Label { ..label, number: 8 } },
    Message { ..fire, label: Label { ..label, region: 306 } },
    Message { ..fire, districts: [3, 4] },
    Message { ..fire, urgency: :advice },
    Message { ..fire, text: "Grass fire. Stay." },
  )

  opening = station.pieces(fire)[0]
  var slot = Slot.new(opening.heading)
  slot.add(opening)
  slot.add(station.pieces(other)[1])
  expect slot.text() is none
}

test "a complete text isn't overwritten" {
  pieces = station.pieces(fire) + station.pieces(Message { ..fire, text: "Grass fire. Stay here." })
  var slot = Slot.new(pieces[0].heading)
  for piece in pieces { slot.add(piece) }
  expect slot.text() == fire.text
}
