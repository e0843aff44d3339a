// Compares how a receiver shares its slots, repairs pieces and moves with a plain model, on random
// broadcasts whose gaps and static are long enough for messages to go quiet, or stop being fresh.

import random
import warncast { District, Number, Receiver, Urgency }
import ../station { Label, Message }
import ./helpers/broadcast { dargo, fillers, home, label, piece }
import ./helpers/display { drop_stale, feed, feed_bits, move_to }
import ./helpers/signal { random_places, to_bits, to_bytes }

const numbers = 8
const halves: List<Text> = ["Fire near Da", "rgo. Leave."]

// The revision of a warning that's on the air. Each has two pieces.
data Issue { label: Label, districts: List<District>, urgency: Urgency }

// A piece as it comes off the air. It has the text of the nearest intact piece, and `distance` is
// how many bits away that is.
data Heard { index: Int, text: Text, distance: Int }

// `heard_at` counts blocks, and `shown_at` counts bits.
data Held { issue: Issue, pieces: Map<Int, Heard> = Map(), heard_at: Int, shown_at: Int? = none }

// Returns a complete message as the display should be told of it.
fn Held.details(self) -> Text {
  text = @pieces[0].text + @pieces[1].text
  "{@issue.label.number}.{@issue.label.revision} {@issue.urgency.name} {text}"
}

type Model {
  repair: Bool,
  district: District = home.district,
  blocks: Int = 0,
  bits: Int = 0,
  slots: List<Held> = [],
  announced: Set<Label> = Set(),
}

// Returns a message's row in REFERENCE.md's table of who gives way.
fn Model.kind(self, held: Held) -> Int {
  if held.shown_at is some(shown_at) {
    return if @bits - shown_at > 32 * 1200 { 3 } else { 4 }
  }

  if @blocks - held.heard_at > 1875 { return 1 }
  if @announced.has(held.issue.label) { 2 } else { 5 }
}

fn Model.may_displace(self, newcomer: Issue, held: Held) -> Bool {
  if newcomer.urgency != held.issue.urgency {
    return newcomer.urgency.level > held.issue.urgency.level
  }

  @kind(held) <= if @announced.has(newcomer.label) { 1 } else { 3 }
}

fn Model.withdraw(edit self, at: Int, reason: Str) -> List<Text> {
  held = @slots.remove(at)
  if held.shown_at is none { [] } else { ["{reason} {held.issue.label.number}"] }
}

fn Model.find(self, number: Number) -> Int? {
  @slots.find_where(held => held.issue.label.number == number)
}

fn Model.hear(edit self, issue: Issue, heard: Heard) -> List<Text> {
  @bits += 192
  has_gap = @slots.any(held => held.issue == issue and not held.pieces.has(heard.index))
  if heard.distance > 0 and not (@repair and heard.distance <= 2 and has_gap) { return [] }

  @blocks += 1
  number = issue.label.number
  var lines = List<Text>()
  if @find(number) is some(at) and @slots[at].issue != issue { lines += @withdraw(at, "revised") }
  if not issue.districts.has(@district) { return lines }

  if @find(number) is none {
    if @slots.size == 4 {
      weakest = @slots.find_min_by(held => (held.issue.urgency.level, @kind(held), held.heard_at))
        else panic("the slots are full")
      if not @may_displace(issue, @slots[weakest]) { return lines }
      lines += @withdraw(weakest, "displaced")
    }

    @slots.push(Held { issue, heard_at: @blocks })
  }

  at = @find(number) else panic("it has a slot")
  edit held = @slots[at]
  held.heard_at = @blocks
  if held.pieces.get(heard.index) is some(earlier) and earlier.distance == 0 { return lines }
  has_changed = held.pieces.get(heard.index)?.text != heard.text
  held.pieces[heard.index] = heard
  if held.shown_at is not none and has_changed { lines.push("corrected {held.details()}") }
  if held.shown_at is none and held.pieces.size == 2 {
    held.shown_at = @bits
    verb = if @announced.has(issue.label) { "restored" } else { "announced" }
    lines.push("{verb} {held.details()}")
    @announced.add(issue.label)
  }

  lines
}

fn Model.drop_stale(edit self, patience: Int) -> List<Text> {
  var lines = List<Text>()
  while @slots.find_where(held => @blocks - held.heard_at > patience) is some(at) {
    lines += @withdraw(at, "stale")
  }

  lines
}

fn Model.move_to(edit self, district: District) -> List<Text> {
  @district = district
  var lines = List<Text>()
  while @slots.find_where(held => not held.issue.districts.has(district)) is some(at) {
    lines += @withdraw(at, "moved")
  }

  lines
}

// Feeds the first few bits singly, so that the block ends within a byte, before some stray zeros.
fn hear_split(edit receiver: Receiver, block: [u8], singles: Int) -> List<Text> {
  bits = to_bits(block)
  expect feed_bits(edit receiver, bits[..singles]).is_empty()
  feed(edit receiver, to_bytes(bits[singles..]))
}

fn hear_static(edit receiver: Receiver, size: Size) {
  expect feed_bits(edit receiver, List.filled(size % 8, false)).is_empty()
  expect feed(edit receiver, List.filled(size / 8, u8(0))).is_empty()
}

// Returns enough static for one of the next few blocks to end just as a warning stops being fresh,
// give or take a bit, or just after a 16-bit count of its age would have wrapped.
fn Model.random_static(self, edit rng: random.Rng) -> Size {
  shown_at = rng.choice(@slots)?.shown_at else return 0
  end = shown_at + [32 * 1200, 32 * 1200, 1 << 16][rng.below(3)] + rng.below(4) - 1
  max(end - 192 * (1 + rng.below(2)) - @bits, 0)
}

fn Issue.message(self) -> Message {
  Message { label: @label, districts: @districts, urgency: @urgency, text: dargo }
}

// Returns which bits of a piece go wrong, and what that makes of it.
fn random_damage(edit rng: random.Rng) -> (List<Int>, Heard) {
  index = rng.below(2)

  // All seven of these make another intact piece.
  if index == 1 and rng.chance(0.4) {
    var wrong: List<Int> = [65, 68, 108, 114, 135, 143, 188]
    rng.shuffle(edit wrong)
    distance = rng.below(3)
    return (copy wrong[distance..], Heard { index, text: ":go. DEawd.", distance })
  }

  distance = 1 + rng.below(4)
  (random_places(edit rng, distance), Heard { index, text: halves[index], distance })
}

// Most warnings have the usual urgency, and cover most of the districts, so that equals often meet.
fn random_issue(
  edit rng: random.Rng,
  number: Int,
  revision: u16,
  usual: Urgency,
  districts: [District],
) -> Issue {
  center = districts[rng.below(districts.size)]
  Issue {
    label: label(u8(number), revision),
    districts: districts.filter(district => district == center or rng.chance(0.7)),
    urgency: if rng.chance(0.8) { usual } else { Urgency.all[rng.below(3)] },
  }
}

test "messages give way just as they do in a plain model" (seed: u64, usual: Urgency) {
  compare_with_model(seed, usual, repair: true, damaged_copies: 0)
}

test "pieces are repaired just as they are in a plain model" (seed: u64, usual: Urgency) {
  compare_with_model(seed, usual, repair: each(true, false), damaged_copies: 2)
}

test "a move keeps and drops just what it does in a plain model" (seed: u64, usual: Urgency) {
  compare_with_model(seed, usual, repair: each(true, false), damaged_copies: 2, districts: [
    0, 3, 15,
  ])
}

// Each intact piece comes among `damaged_copies` of its message's pieces. The listener wanders
// among `districts`.
fn compare_with_model(
  seed: u64,
  usual: Urgency,
  repair: Bool,
  damaged_copies: Int,
  districts: [District] = [home.district],
) {
  var rng = random.new(seed), receiver = Receiver.new(home, repair), model = Model { repair }
  var on_air =
    List.filled_by(numbers, number => random_issue(edit rng, number, 0, usual, districts))
  for _ in 0..200 {
    // A gap stops just short of a limit, so that the next few pieces fall on both sides of it.
    if rng.chance(0.06) {
      gap = [200, 200, 1875][rng.below(3)] - rng.below(12)
      expect feed(edit receiver, fillers(gap)).is_empty()
      model.blocks += gap
      model.bits += 192 * gap
    }

    if rng.chance(0.1) {
      size = model.random_static(edit rng)
      hear_static(edit receiver, size)
      model.bits += size
    }

    if rng.chance(0.1) {
      district = districts[rng.below(districts.size)]
      expect move_to(edit receiver, district).sorted() == model.move_to(district).sorted()
      expect receiver.is_assembling() == model.slots.any(held => held.shown_at is none)
    }

    (number, index) = (rng.below(numbers), rng.below(2))
    edit issue = on_air[number]
    if rng.chance(0.1) {
      issue = random_issue(edit rng, number, issue.label.revision + 1, usual, districts)
    }

    var copies = List.filled_by(damaged_copies, _ => random_damage(edit rng))
    copies.push(([], Heard { index, text: halves[index], distance: 0 }))
    rng.shuffle(edit copies)
    for (wrong, heard) in copies {
      singles = rng.below(16)
      expect hear_split(edit receiver, piece(issue.message(), heard.index, wrong), singles)
        == model.hear(issue, heard)
      model.bits += singles % 8
    }

    // This is tried on copies, so that the slots stay full.
    patience = rng.below(20)
    var tidied = copy receiver, tidied_model = copy model
    expect drop_stale(edit tidied, u32(patience)).sorted()
      == tidied_model.drop_stale(patience).sorted()
  }
}
