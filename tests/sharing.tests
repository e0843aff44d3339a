// Compares how a receiver shares its slots with a plain model, on random broadcasts whose gaps are
// long enough for messages to go quiet.

import random
import warncast { Area, Event, Number, Receiver, Urgency }
import ../station { Label, Message }

const home = Area { region: 305, district: 3 }
const numbers = 8

// The revision of a warning that's on the air. Each has two pieces.
data Issue { label: Label, urgency: Urgency }

data Held { issue: Issue, has_piece: [Bool; 2] = [false; 2], heard_at: Int, shown_at: Int? = none }

type Model { blocks: Int = 0, slots: List<Held> = [], announced: Set<Label> = Set() }

// Returns a message's row in README.md's table of who gives way.
fn Model.kind(self, held: Held) -> Int {
  if held.shown_at is some(shown_at) {
    return if @blocks - shown_at > 200 { 3 } else { 4 }
  }

  if @blocks - held.heard_at > 1875 { return 1 }
  if @announced.has(held.issue.label) { 2 } else { 5 }
}

fn Model.may_displace(self, newcomer: Issue, held: Held) -> Bool {
  if newcomer.urgency != held.issue.urgency {
    return newcomer.urgency.level > held.issue.urgency.level
  }

  @kind(held) <= if @announced.has(newcomer.label) { 1 } else { 3 }
}

fn Model.withdraw(edit self, at: Int, reason: Str) -> List<Text> {
  held = @slots.remove(at)
  if held.shown_at is none { [] } else { ["{reason} {held.issue.label.number}"] }
}

fn Model.find(self, number: Number) -> Int? {
  @slots.find_where(held => held.issue.label.number == number)
}

fn Model.hear(edit self, issue: Issue, piece: Int) -> List<Text> {
  @blocks += 1
  number = issue.label.number
  var lines = List<Text>()
  if @find(number) is some(at) and @slots[at].issue != issue { lines += @withdraw(at, "revised") }

  if @find(number) is none {
    if @slots.size == 4 {
      weakest = @slots.find_min_by(held => (held.issue.urgency.level, @kind(held), held.heard_at))
        else panic("the slots are full")
      if not @may_displace(issue, @slots[weakest]) { return lines }
      lines += @withdraw(weakest, "displaced")
    }

    @slots.push(Held { issue, heard_at: @blocks })
  }

  at = @find(number) else panic("it has a slot")
  edit held = @slots[at]
  held.heard_at = @blocks
  held.has_piece[piece] = true
  if held.shown_at is none and held.has_piece == [true, true] {
    held.shown_at = @blocks
    lines.push(if @announced.has(issue.label) { "restored {number}" } else { "announced {number}" })
    @announced.add(issue.label)
  }

  lines
}

fn hear(edit receiver: Receiver, bytes: [u8]) -> List<Text> {
  var lines = List<Text>()
  receiver.feed(bytes, event => lines.push(describe(event)))
  lines
}

fn describe(event: Event) -> Text {
  match event {
    :announced(warning) => "announced {warning.number}"
    :restored(warning) => "restored {warning.number}"
    :corrected(warning) => "corrected {warning.number}"
    :withdrawn(gone) => "{gone.reason.name} {gone.number}"
  }
}

fn Issue.block(self, piece: Int) -> List<u8> {
  text = "Fire near Dargo. Leave."
  message = Message { label: @label, districts: [home.district], urgency: @urgency, text }
  copy station.encode(message)[24 * piece..][..24]
}

// Most warnings have the usual urgency, so that equals often meet.
fn random_issue(edit rng: random.Rng, number: Int, revision: u16, usual: Urgency) -> Issue {
  Issue {
    label: Label { region: home.region, number: u8(number), revision },
    urgency: if rng.chance(0.8) { usual } else { Urgency.all[rng.below(3)] },
  }
}

test "messages give way just as they do in a plain model" (seed: u64, usual: Urgency) {
  var rng = random.new(seed), receiver = Receiver.new(home), model = Model {}
  var on_air = List.filled_by(numbers, number => random_issue(edit rng, number, 0, usual))
  filler = station.encode_cancellation(Label { region: 306, number: 0, revision: 0 })
  for _ in 0..200 {
    // A gap stops just short of a limit, so that the next few pieces fall on both sides of it.
    if rng.chance(0.06) {
      gap = [200, 200, 1875][rng.below(3)] - rng.below(12)
      expect hear(edit receiver, filler.repeat(gap)).is_empty()
      model.blocks += gap
    }

    (number, piece) = (rng.below(numbers), rng.below(2))
    edit issue = on_air[number]
    if rng.chance(0.1) {
      issue = random_issue(edit rng, number, issue.label.revision + 1, usual)
    }

    expect hear(edit receiver, issue.block(piece)) == model.hear(issue, piece)
  }
}
