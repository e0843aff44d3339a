const label = Label { region: 305, number: 7, revision: 2 }

fn saying(text: Str) -> Message {
  Message { label, districts: [3, 4], urgency: :emergency, text }
}

test "a text is cut into numbered pieces, and the last is padded" {
  cut = pieces(saying("Grass fire. Leave now."))
  expect cut.map(piece => "{piece.index}:{piece.text.as_str()}")
    == ["0:Grass fire. ", "1:Leave now.  "]
  heading = Heading { label, districts: 0b1_1000, urgency: :emergency, size: 22 }
  expect cut.all(piece => piece.heading == heading)
}

test "each twelve characters take a block" {
  (size, blocks) = each((1, 1), (12, 1), (13, 2), (252, 21), (255, 22))
  expect encode(saying("x".repeat(size))).size == blocks * 24
}

expect encode_cancellation(label).size == 24

test "what a radio couldn't show is refused" {
  expect encode(saying("")) fails :no_text
  expect encode(saying("x".repeat(256))) fails :too_long(256)
  expect encode(saying("Go\nnow")) fails :unprintable(2)
  expect encode(saying("45°C")) fails :unprintable(2)
  expect encode(Message { ..saying("Go"), districts: [] }) fails :no_districts
}
