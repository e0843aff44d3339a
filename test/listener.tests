// Checks the rules as a listener would see them, on random broadcasts over a bad channel. It knows
// what the station sent and what the display was told, and nothing of how the receiver works.

import random
import warncast { Event, Receiver, Urgency, Warning }
import ../station { Label, Message }
import ./helpers/broadcast { fillers, home }
import ./helpers/signal { to_bits, to_bytes }

const numbers = 8
const revisions = 3

// One revision of a warning. It has no text if it's a cancellation.
data Issue { label: Label, district: warncast.District, urgency: Urgency, text: Text? }

fn Issue.bytes(self) -> List<u8> {
  text = @text else return station.encode_cancellation(@label)
  station.encode(Message { label: @label, districts: [@district], urgency: @urgency, text })
}

fn random_issue(edit rng: random.Rng, label: Label, longest: Int) -> Issue {
  var text = ""
  for _ in 0..=rng.below(longest) { text.push(u8(32 + rng.below(95))) }
  Issue {
    label,
    district: if rng.chance(0.85) { home.district } else { 4 },
    urgency: Urgency.all[rng.below(3)],
    text: if rng.chance(0.85) { text } else { none },
  }
}

type Listener {
  // What has been sent for the listener's region, by number and revision.
  issues: Map<(u8, u16), Issue> = Map(),
  alerts: Set<(u8, u16)> = Set(),
  // The revision of each warning on the display, going by the events alone.
  display: Map<u8, u16> = Map(),
  previous: Issue? = none,
  // Every block that has been sent, and the latest 192 bits, to tell which of them survived.
  blocks: Map<Window, Label> = Map(),
  window: Window = [0; 3],
  survivors: Int = 0,
  // How many blocks had survived when each revision was last heard.
  heard_at: Map<Label, Int> = Map(),
  // Chooses the radio's calls, and leaves the signal to the test's own numbers.
  choices: random.Rng,
}

type Window = [u64; 3]

fn Listener.count_survivors(edit self, on_air: Issue, bits: [Bool]) {
  for block in on_air.bytes().chunks(24) {
    @blocks[[block.load_be64(0), block.load_be64(8), block.load_be64(16)]] = on_air.label
  }

  for bit in bits {
    [a, b, c] = @window
    @window = [(a <<% 1) | (b >> 63), (b <<% 1) | (c >> 63), (c <<% 1) | u64(bit)]
    if @blocks.get(@window) is some(label) {
      @survivors += 1
      @heard_at[label] = @survivors
    }
  }
}

fn Listener.see(edit self, event: Event, on_air: Issue) {
  match event {
    :announced(warning) | :restored(warning) => {
      key = (warning.number, warning.revision)
      expect @alerts.has(key) == (event is :restored(_))
      @alerts.add(key)
      @show(warning)
    }
    // This channel is far too good for a wrong repair to be likely. model.tests makes them.
    :corrected(_) => panic("a repair was wrong")
    :withdrawn(gone) => {
      revision = @display.swap_remove(gone.number) else panic("it wasn't on the display")
      if gone.reason is :displaced {
        expect @issue(gone.number, revision).urgency.level <= on_air.urgency.level
      } else {
        expect on_air.label.region == home.region and on_air.label.number == gone.number
        expect on_air.label.revision > revision
        expect gone.reason == if on_air.text is none { :cancelled } else { :revised }
      }
    }
  }
}

fn Listener.show(edit self, warning: Warning) {
  issue = @issue(warning.number, warning.revision)
  expect issue.text == warning.text and issue.urgency == warning.urgency
  expect issue.district == home.district and not @display.has(warning.number)
  @display[warning.number] = warning.revision
}

fn Listener.issue(self, number: u8, revision: u16) -> read Issue {
  @issues.get((number, revision)) else panic("it was never sent")
}

fn Listener.hear(edit self, edit receiver: Receiver, on_air: Issue, bits: [Bool]) {
  if on_air.label.region == home.region {
    @issues[(on_air.label.number, on_air.label.revision)] = on_air
  }

  // A block that lost its last few bits can be finished by the bits that follow it. So an event
  // belongs to the issue that sent most of its block.
  previous = replace(edit @previous, on_air) else on_air
  @feed(edit receiver, previous, bits[..96])
  @feed(edit receiver, on_air, bits[96..])
  @count_survivors(on_air, bits)
  @compare_display(receiver)
}

// Gives the receiver a mixture of single bits and runs of bytes.
fn Listener.feed(edit self, edit receiver: Receiver, on_air: Issue, bits: [Bool]) {
  var at = 0
  while at < bits.size {
    if @choices.chance(0.7) {
      receiver.feed_bit(bits[at], event => @see(event, on_air))
      at += 1
    } else {
      size = 8 * @choices.below((bits.size - at) / 8 + 1)
      receiver.feed(to_bytes(bits[at..at + size]), event => @see(event, on_air))
      at += size
    }
  }
}

// Exactly those warnings go that have been unheard for too long.
fn Listener.drop_stale(edit self, edit receiver: Receiver) {
  patience = @choices.below(60)
  var expected = Set<u8>()
  for number, revision in @display {
    heard_at = @heard_at[Label { region: home.region, number, revision }]
    if @survivors - heard_at > patience { expected.add(number) }
  }

  receiver.drop_stale(patience: u32(patience), report: event => {
    :withdrawn(gone) = event else panic("only a withdrawal is expected")
    expect gone.reason is :stale and expected.has(gone.number)
    _ = expected.swap_remove(gone.number)
    _ = @display.swap_remove(gone.number)
  })

  expect expected.is_empty()
  @compare_display(receiver)
}

fn Listener.compare_display(self, receiver: Receiver) {
  var listed = Map<u8, u16>()
  receiver.each_warning(warning => {
    expect not listed.has(warning.number)
    expect @issue(warning.number, warning.revision).text == warning.text
    listed[warning.number] = warning.revision
  })

  expect listed == @display
}

// Sends 200 blocks for another region, so that no warning is fresh at the next.
fn leave_time_to_read(edit receiver: Receiver) {
  receiver.feed(fillers(200), _ => panic("a filler changes nothing"))
}

// Flips, loses or adds one bit for every two blocks, on average.
fn damaged(edit rng: random.Rng, take bits: List<Bool>) -> List<Bool> {
  for _ in 0..rng.below(bits.size / 192 + 1) {
    at = rng.below(bits.size)
    match rng.below(3) {
      0 => bits[at] = not bits[at]
      1 => _ = bits.remove(at)
      else => bits.insert(at, true)
    }
  }

  bits
}

test "the rules hold through a bad day, and the warnings get through when it clears" (seed: u64) {
  listen_through_bad_day(seed, longest: 36, tidiness: 0.0, repair: each(true, false))
}

test "the rules hold on a radio that drops stale warnings" (seed: u64) {
  listen_through_bad_day(seed, longest: 36, tidiness: 0.2, repair: false)
}

test "the rules hold for texts of any size" (seed: u64) {
  set_time_limit(120s)
  listen_through_bad_day(seed, longest: 255, tidiness: 0.05, repair: false)
  listen_through_bad_day(seed, longest: 255, tidiness: 0.0, repair: true)
}

test "the rules hold when the next message's first bit finishes a block" {
  listen_through_bad_day(6_291_492, longest: 36, tidiness: 0.0, repair: each(true, false))
}

test "the rules hold when a warning is still fresh as the signal clears" {
  listen_through_bad_day(
    1_200_497_726_074_745_375,
    longest: 36,
    tidiness: 0.0,
    repair: each(true, false),
  )
}

// `tidiness` is the chance that the radio drops stale warnings after each damaged message. It has
// to be 0 with `repair`, since the listener can't tell which damaged blocks were counted.
// model.tests has a model that can.
fn listen_through_bad_day(seed: u64, longest: Int, tidiness: F64, repair: Bool) {
  var rng = random.new(seed), receiver = Receiver.new(home, repair), issues = List<Issue>()
  var listener = Listener { choices: random.new(~seed) }
  for revision in 0..revisions {
    for number in 0..numbers {
      for region in [home.region, home.region + 1] {
        label = Label { region, number: u8(number), revision: u16(revision) }
        issues.push(random_issue(edit rng, label, longest))
      }
    }

    // Outdated revisions stay on the air, as they would from a relay that lags.
    for _ in 0..50 {
      issue = issues[rng.below(issues.size)]
      listener.hear(edit receiver, issue, damaged(edit rng, to_bits(issue.bytes())))
      if listener.choices.chance(tidiness) { listener.drop_stale(edit receiver) }
    }
  }

  current = issues.filter(issue => issue.label.revision == revisions - 1)
  for _ in 0..3 {
    for at, issue in current {
      before = listener.display
      listener.hear(edit receiver, issue, to_bits(issue.bytes()))

      // At first, a warning may still be fresh from before the signal cleared.
      if at == 0 or listener.display != before { leave_time_to_read(edit receiver) }
    }
  }

  expect listener.display.all((_, revision) => revision == revisions - 1)
  due = current.filter(issue => {
    issue.label.region == home.region and issue.district == home.district and issue.text is not none
  })

  // The display has the four most urgent, and any that ties with them has had its alert.
  shown = listener.display.map((number, revision) => listener.issue(number, revision).urgency.level)
  expect shown.sorted() == due.map(issue => issue.urgency.level).sorted().last_items(4)
  for issue in due {
    if shown.any(level => level <= issue.urgency.level) {
      expect listener.alerts.has((issue.label.number, issue.label.revision))
    }
  }
}
