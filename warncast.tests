import codec
import random
import ./test/helpers/footprint { size_of }
import ./test/helpers/signal { to_bits, to_bytes }
import ./station { Message }

const home = Area { region: 305, district: 3 }
const fire = "Bushfire near Dargo is moving east. Leave now by the Bairnsdale road."

fn label(number: Number, revision: u16) -> Label { Label { region: home.region, number, revision } }

fn sent(number: Number, revision: u16, urgency: Urgency, text: Str) -> List<u8> {
  station.encode(Message { label: label(number, revision), districts: [3], urgency, text })
}

fn describe(event: Event) -> Text {
  match event {
    :announced(warning) =>
      "{warning.number}.{warning.revision} {warning.urgency.name} {warning.text}"
    :restored(warning) => "restored {warning.number}"
    :corrected(warning) => "corrected {warning.number} {warning.text}"
    :withdrawn(withdrawal) => "{withdrawal.reason.name} {withdrawal.number}"
  }
}

fn Receiver.hear(edit self, bytes: [u8]) -> List<Text> {
  var lines = List<Text>()
  @feed(bytes, event => lines.push(describe(event)))
  lines
}

fn Receiver.texts(self) -> List<Text> {
  var texts = List<Text>()
  @each_warning(warning => texts.push(warning.text))
  texts
}

test "a warning is announced, revised and cancelled" {
  var receiver = Receiver.new(home)
  expect receiver.hear(sent(7, 1, :advice, "Smoke")) == ["7.1 advice Smoke"]
  expect receiver.hear(sent(7, 2, :emergency, "Go")) == ["revised 7", "7.2 emergency Go"]
  expect receiver.hear(station.encode_cancellation(label(7, 2))) == ["cancelled 7"]
  expect receiver.texts().is_empty()
}

test "a listener can tune in at any bit of the loop" {
  pass = to_bits(sent(7, 1, :emergency, "Grass fire. Leave now."))
  for start in 0..pass.size {
    var receiver = Receiver.new(home)
    expect receiver.hear(to_bytes(pass[start..] + pass)) == ["7.1 emergency Grass fire. Leave now."]
  }
}

// The second noise passes the check together with the first 20 bytes of the block.
test "noise that passes the check doesn't hide the block that it overlaps" {
  noise = each("64356a26", "64356a27")
  signal = try codec.from_hex("{noise}26238000800461404c65617665206e6f772e2020873c2019")
  var receiver = Receiver.new(home)
  expect receiver.hear(signal) == ["7.1 emergency Leave now."]
}

test "a block that lost its last bit doesn't hide the block that finishes it" {
  (smoke, leave) = (to_bits(sent(6, 1, :advice, "Smoke")), to_bits(sent(7, 1, :emergency, "Go")))
  expect smoke[191] == leave[0]
  var receiver = Receiver.new(home)
  expect receiver.hear(to_bytes(smoke[..191] + leave)) == ["6.1 advice Smoke", "7.1 emergency Go"]
}

test "bits and bytes can be mixed" (start: u8, size: u8) {
  bits = to_bits(sent(7, 1, :emergency, fire))
  end = Int(start) + 8 * Int(size % 100)
  var receiver = Receiver.new(home), lines = List<Text>()
  for bit in bits[..start] { receiver.feed_bit(bit, event => lines.push(describe(event))) }
  lines += receiver.hear(to_bytes(bits[start..end]))
  for bit in bits[end..] { receiver.feed_bit(bit, event => lines.push(describe(event))) }
  expect lines == ["7.1 emergency {fire}"]
}

test "a warning gets through when only one piece survives each pass" {
  // It takes three wrong bits to lose a piece that could be repaired.
  (repair, damage) = each((false, u8(0b1)), (true, u8(0b111)))
  var receiver = Receiver.new(home, repair)
  for survivor in [4, 0, 5, 2, 1, 3] {
    expect receiver.texts().is_empty()
    var pass = sent(7, 1, :emergency, fire)
    for piece in 0..6 {
      if piece != survivor { pass[24 * piece + 10] ^= damage }
    }

    expect receiver.hear(pass).size == Int(survivor == 3)
  }

  expect receiver.texts() == [fire]
}

test "the display has only complete warnings, the most urgent first" {
  var receiver = Receiver.new(home)
  _ = receiver.hear(sent(1, 1, :advice, "Smoke") + sent(2, 1, :emergency, "Fire"))
  _ = receiver.hear(sent(3, 1, :emergency, fire)[..48] + sent(4, 1, :watch_and_act, "Flood"))
  expect receiver.texts() == ["Fire", "Flood", "Smoke"]
}

test "a warning that gets its slot back is restored, and not announced" {
  var receiver = Receiver.new(home)
  smoke = sent(9, 1, :advice, "Smoke")
  _ = receiver.hear(smoke)
  for number in 0..4 { _ = receiver.hear(sent(u8(number), 1, :emergency, fire)) }
  expect receiver.hear(station.encode_cancellation(label(0, 1)) + smoke)
    == ["cancelled 0", "restored 9"]
}

test "static changes nothing" {
  var receiver = Receiver.new(home), rng = random.new(1)
  _ = receiver.hear(sent(7, 1, :emergency, fire))
  expect receiver.hear(rng.bytes(100_000)).is_empty()
  expect receiver.texts() == [fire]
}

fn Receiver.tidy(edit self, patience: u32) -> List<Text> {
  var lines = List<Text>()
  @drop_stale(event => lines.push(describe(event)), patience)
  lines
}

test "warnings that have left the loop are dropped, which makes room for less urgent ones" {
  var receiver = Receiver.new(home)
  for number in 0..4 { _ = receiver.hear(sent(u8(number), 1, :emergency, "Fire")) }
  pass = sent(2, 1, :emergency, "Fire") + sent(9, 1, :advice, "Smoke")
  for _ in 0..6 { expect receiver.hear(pass).is_empty() }
  expect receiver.tidy(10) == ["stale 0", "stale 1", "stale 3"]
  expect receiver.hear(pass) == ["9.1 advice Smoke"]
  expect receiver.hear(sent(0, 1, :emergency, "Fire")) == ["restored 0"]
}

test "partly heard messages that have left the loop are dropped silently, and make room" {
  var receiver = Receiver.new(home)
  for number in 0..4 {
    _ = receiver.hear(sent(u8(number), 1, :emergency, fire)[..24])
  }

  leave = sent(9, 1, :emergency, "Go")
  expect receiver.hear(leave).is_empty() and receiver.is_assembling()
  expect receiver.tidy(0).is_empty()
  expect not receiver.is_assembling()
  expect receiver.hear(leave) == ["9.1 emergency Go"]
}

test "by default, a warning is stale after an hour of clean signal, and no sooner" {
  var receiver = Receiver.new(home), lines = List<Text>()
  other = station.encode_cancellation(label(9, 1))
  hour_size = 3600 * 1200 / 8
  _ = receiver.hear(sent(7, 1, :emergency, fire) + other.repeat(hour_size / other.size))
  receiver.drop_stale(event => lines.push(describe(event)))
  expect lines.is_empty()
  _ = receiver.hear(other)
  receiver.drop_stale(event => lines.push(describe(event)))
  expect lines == ["stale 7"]
}

test "losing the station doesn't make a warning stale" {
  var receiver = Receiver.new(home), rng = random.new(1)
  _ = receiver.hear(sent(7, 1, :emergency, fire) + rng.bytes(10_000))
  expect receiver.tidy(0).is_empty()
}

test "the gap between two revisions can be told from an all clear" {
  var receiver = Receiver.new(home)
  revision = sent(7, 2, :emergency, fire)
  _ = receiver.hear(sent(7, 1, :advice, "Smoke"))
  expect not receiver.is_assembling()
  _ = receiver.hear(revision[..24])
  expect receiver.texts().is_empty() and receiver.is_assembling()
  _ = receiver.hear(each(revision, station.encode_cancellation(label(7, 2))))
  expect not receiver.is_assembling()
}

const dargo = "Fire near Dargo. Leave."

// Returns both pieces of each of these warnings.
fn whole(numbers: [Number], urgency: Urgency = :emergency) -> List<u8> {
  numbers.flat_map(number => sent(number, 1, urgency, dargo))
}

fn first_pieces(numbers: [Number]) -> List<u8> {
  numbers.flat_map(number => copy whole([number])[..24])
}

// Returns blocks for another region.
fn fillers(count: Size) -> List<u8> {
  station.encode_cancellation(Label { region: 306, number: 0, revision: 0 }).repeat(count)
}

fn alert(number: Number, urgency: Urgency = :emergency) -> Text {
  "{number}.1 {urgency.name} {dargo}"
}

fn Receiver.numbers(self) -> List<Number> {
  var numbers = List<Number>()
  @each_warning(warning => numbers.push(warning.number))
  numbers.sorted()
}

test "a partly heard emergency gives way to another after five minutes of quiet" {
  var receiver = Receiver.new(home)
  expect receiver.hear(first_pieces([1, 2, 3, 4]) + fillers(1872) + whole([5])) == [alert(5)]
}

test "a partly heard emergency doesn't give way a block sooner" {
  var receiver = Receiver.new(home)
  expect receiver.hear(first_pieces([1, 2, 3, 4]) + fillers(1871) + whole([5])).is_empty()
  expect receiver.hear(first_pieces([5])) == [alert(5)]
}

test "a quiet emergency keeps its slot and its pieces against a less urgent warning" {
  var receiver = Receiver.new(home)
  expect receiver.hear(first_pieces([1, 2, 3, 4]) + fillers(3000)).is_empty()
  expect receiver.hear(whole([5], :watch_and_act)).is_empty()
  expect receiver.hear(whole([1])[24..]) == [alert(1)]
}

test "a quiet message gives way before a warning on the display" {
  var receiver = Receiver.new(home)
  expect receiver.hear(whole([1]) + first_pieces([2, 3, 4]) + fillers(2000) + whole([5]))
    == [alert(1), alert(5)]
  expect receiver.numbers() == [1, 5]
}

test "a quiet message gives way to a warning that has been announced before" {
  var receiver = Receiver.new(home)
  expect receiver.hear(whole([1]) + first_pieces([2, 3, 4]) + fillers(300) + whole([5, 1]))
    == [alert(1), "displaced 1", alert(5)]
  expect receiver.hear(fillers(2000) + whole([1])) == ["restored 1"]
  expect receiver.numbers() == [1, 5]
}

test "an emergency on the display gives way to another after half a minute" {
  var receiver = Receiver.new(home)
  expect receiver.hear(whole([1, 2, 3, 4])) == [alert(1), alert(2), alert(3), alert(4)]
  expect receiver.hear(fillers(194) + whole([5])) == ["displaced 1", alert(5)]
}

test "an emergency on the display doesn't give way a block sooner" {
  var receiver = Receiver.new(home)
  expect receiver.hear(whole([1, 2, 3, 4])) == [alert(1), alert(2), alert(3), alert(4)]
  expect receiver.hear(fillers(193) + first_pieces([5])).is_empty()
  expect receiver.hear(whole([5])[24..]) == ["displaced 1"]
  expect receiver.hear(first_pieces([5])) == [alert(5)]
}

test "a warning that has had its time gives way before a fresh one, even if it has just repeated" {
  var receiver = Receiver.new(home)
  expect receiver.hear(whole([1]) + fillers(300) + whole([2, 3, 4]))
    == [alert(1), alert(2), alert(3), alert(4)]
  expect receiver.hear(whole([1, 5])) == ["displaced 1", alert(5)]
}

test "a fresh warning gives way to a more urgent one at once" {
  var receiver = Receiver.new(home)
  numbers: [Number; 4] = [1, 2, 3, 4]
  expect receiver.hear(whole(numbers, :watch_and_act))
    == numbers.map(number => alert(number, :watch_and_act))
  expect receiver.hear(whole([5])) == ["displaced 1", alert(5)]
}

test "a restored warning gets its half a minute again" {
  var receiver = Receiver.new(home)
  _ = receiver.hear(whole([1]) + fillers(300))
  expect receiver.tidy(0) == ["stale 1"]
  expect receiver.hear(first_pieces([2, 3, 4]) + whole([1])) == ["restored 1"]
  expect receiver.hear(fillers(199) + first_pieces([5])).is_empty()
  expect receiver.hear(first_pieces([5])) == ["displaced 1"]
}

// Returns a line of ones that drops to 0 for 128 bits.
fn dropout() -> List<u8> { concat([[u8(255); 24], [u8(0); 16], [u8(255); 24]]) }

test "a dropout cancels nothing, in any region that a radio can be given" {
  for candidate in 0..=2048 {
    region = Region.of(candidate) else continue
    var receiver = Receiver.new(Area { region, district: 3 })
    var message = Message {
      label: Label { region, number: 63, revision: 1 },
      districts: [3],
      urgency: :emergency,
      text: "Go",
    }

    expect receiver.hear(station.encode(message) + dropout()) == ["63.1 emergency Go"]
    message.label.revision = 2
    expect receiver.hear(station.encode(message)) == ["revised 63", "63.2 emergency Go"]
  }
}

test "a dropout doesn't count as a block" {
  var receiver = Receiver.new(home)
  expect receiver.hear(whole([1]) + dropout()) == [alert(1)]
  expect receiver.tidy(0).is_empty()
  expect receiver.hear(fillers(1)).is_empty()
  expect receiver.tidy(0) == ["stale 1"]
}

// Any block, for any region, would make the warning stale. A longer fault than these never has both
// of its ends in one block.
test "no dropout or burst on a steady line is taken for a block" {
  (level, size) = (each(false, true), each(0..=192))
  steady = List.filled(192, level)
  var receiver = Receiver.new(home)
  _ = receiver.hear(whole([1]))
  expect receiver.hear(to_bytes(steady + List.filled(size, not level) + steady)).is_empty()
  expect receiver.tidy(0).is_empty()
}

test "a receiver and the check's tables take under two kilobytes" {
  table_size = 480  // check.tests measures this.
  expect size_of(Receiver.new(home)) + table_size < 2000
  expect size_of(Receiver.new(home)) == 1480  // README.md gives this figure.
}
