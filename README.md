# warncast
This Stet package lets a battery radio show fire and flood warnings that a station sends as slow data beside its sound. You give it the bits from your demodulator, starting anywhere, and it tells your display about the complete warnings for the listener's area. It fits in two kilobytes of RAM, and uses no heap, clock or other port. It also has the encoder that a station needs.

A station cuts each warning into *pieces* of 12 characters, sends each in a *block* of 192 bits, and repeats them in a loop. The receiver keeps whichever pieces survive each pass, and repairs those with one or two wrong bits. It has four *slots*, each of which holds one warning, complete or not. A warning has a number, and gets a higher *revision* whenever it changes.

If you run a station, go to [What a station has to do](#what-a-station-has-to-do). [REFERENCE.md](REFERENCE.md) has the details of slots, repair and moving, and the figures for waits, memory and speed.

## Receiving a warning
In your project, run `stet add PATH/TO/THIS/FOLDER radio/warncast`. Then save this as example.stet, and run `stet run example.stet`.

```stet
import radio/warncast { Area, Receiver }
import radio/warncast/station { Label, Message }

fn main() {
  // The station's side. A radio would get these bits from its demodulator.
  signal = station.encode(Message {
    label: Label { region: 305, number: 7, revision: 1 },
    districts: [3, 4],
    urgency: :emergency,
    text: "Grass fire near Dargo. Leave now.",
  })

  // The radio tunes in partway through a block, and then hears two whole passes.
  var receiver = Receiver.new(Area { region: 305, district: 3 })
  receiver.feed(signal[30..] + signal + signal, event => match event {
    :announced(warning) => Console.print("BEEP {warning.urgency.title}: {warning.text}")
    :restored(warning) | :corrected(warning) =>
      Console.print("{warning.urgency.title}: {warning.text}")
    :withdrawn(gone) => Console.print("Warning {gone.number} is {gone.reason.name}")
  })
}
```

It prints one line, however often the warning repeats.

```text
BEEP Emergency Warning: Grass fire near Dargo. Leave now.
```

For a whole radio on a weak signal, read demo/main.stet, and run it with `stet run demo/main.stet`.

## What the display should do
| Event | What happened | What to do |
|-|-|-|
| `announced` | A revision is complete for the first time. | Show it, and alert the listener. |
| `restored` | A revision that was announced, and then lost its slot, is complete again. | Show it, with no alert. |
| `corrected` | A piece had been repaired wrongly, and a good copy has arrived. | Replace the text, with no alert. |
| `withdrawn` | A warning has left its slot. | Stop showing it, and go by the reason. |

**Only `cancelled` is an all clear.**

| Reason | What happened | What to tell the listener |
|-|-|-|
| `cancelled` | The station has ended the warning. | It's over. |
| `revised` | A piece of a higher revision has arrived, so the old advice may be dangerous. | It has changed. The new text follows if it still covers the listener and gets a slot, which can take minutes on a weak signal. |
| `displaced` | A warning that's at least as urgent needed the slot. | It may still be in force. |
| `stale` | It has gone unheard for too long. | It may still be in force. |
| `moved` | It doesn't cover the listener's new district. | It may still be in force where they were, and the new district may have warnings that the radio has yet to collect. |

## What a radio has to do
| Call | When to make it |
|-|-|
| `Receiver.new(area)` | Call it to start, and again for another region. A new receiver has no warnings, so clear the display. Add `repair: false` to turn repair off. |
| `feed(bytes, report)` or `feed_bit(bit, report)` | Pass on every bit, even when the signal fades, since the bits are the receiver's only measure of time. |
| `drop_stale(report)` | Call it every minute or so, in case a cancellation was missed. It drops whatever has gone unheard for over 22,500 blocks, which is an hour of clean signal, or for a `patience` that you give. |
| `move_to(district, report)` | Call it when the listener moves within the region. |
| `each_warning(visit)` | Call it to draw the whole display, the most urgent warning first. |
| `is_assembling()` | While it's true, show that a warning is arriving, so that the gap between two revisions doesn't look like an all clear. It doesn't count a warning that has no slot. |

A radio's maker also has to allow for these limits.
- **A radio that loses the station keeps its warnings,** even if they've been cancelled. No call or event says that the station has gone. Notice that yourself, as from the demodulator, and tell the listener that the display may be out of date.
- **A weak signal can delay a warning by minutes, or even hours.** See [Waits](REFERENCE.md#waits).
- **With repair on, a warning can be announced with wrong text.** See [Repair](REFERENCE.md#repair).
- **A block can be forged, or rarely made by damage,** and can then revise or cancel a real warning. See [False blocks](REFERENCE.md#false-blocks).
- **Little of the two kilobytes is left over,** so measure your own radio. See [Memory](REFERENCE.md#memory).

## What a station has to do
Make each warning's blocks with `station.encode`, and a cancellation's with `station.encode_cancellation`. Send them back to back, in any order, and then start again.

1. **Send only regions 0 to 1,023.** Those from 1024 to 2047 are reserved, so give their listeners lower ones. Radios ignore their warnings, and with two wrong bits, one of their blocks can revise or cancel a warning in a lower region.
2. **Send a warning for each region that it reaches.** A region has 16 districts and 64 warning numbers. A warning covers one or more of those districts, and has 1 to 255 characters of printable ASCII.
3. **Use a higher revision for every change, and for every reuse of a number.** Revisions run to 65,535, and don't wrap. If you reuse one, radios that announced it give no second alert, and those that heard it cancelled ignore it. The new text isn't shown while the old one has a slot. But if the two have the same districts, urgency and size, a radio can mix them into a text that nobody sent.
4. **Keep your revisions across restarts.** A radio ignores lower revisions than it has heard, and their cancellations, until it restarts.
5. **Keep looping your cancellations,** even when there's nothing else to send. Each covers its own revision and all earlier ones.
6. **Keep the whole loop, for all regions, within 1,875 blocks.** In a longer one, a partly heard warning can lose its slot and its pieces to an equally urgent one on every pass, and be announced late or never. A weak signal can do that too.
7. **Don't revise more often than you need to.** Each revision starts the collection again, so [frequent ones](REFERENCE.md#waits) can keep a warning off a weak radio.

## What's proved
These hold for any bits, and any mixture of calls to a `Receiver`. A block is *intact* if it passes the CRC and fits the format. It isn't proved that a station sent it, and the proofs don't cover what your own closures do. No rule is left to a check at run time.

- **No intact block is missed,** at whichever bit it starts, and whatever comes before or after it. The receiver acts on nothing else but repaired pieces, and the events don't depend on how the bits are split among calls.
- **A warning on the display is complete, and covers the listener's district,** even after a move.
- **Revisions are never mixed,** except by a wrong repair. If the station sends one text for each revision, and there's no wrong repair or false block, what's shown is the whole of that text.
- **A revision is announced at most once,** and only restored after that. Once the radio has heard it revised or cancelled, it's off the display, and never returns.
- **The events are true,** as the two tables above describe them. A display that follows them shows the same warnings as `each_warning`, which visits each once, the most urgent first. `is_assembling` is true just when a slot's warning is incomplete.
- **A less urgent warning never pushes a more urgent one out of its slot.** The rules for [who gets a slot](REFERENCE.md#slots) hold too, with their limits in blocks and bits. The order in which equally urgent warnings give way is only tested.
- **A warning keeps every piece that arrives while it has a slot,** and is announced or restored when it has them all.
- **A repair only fills a gap,** and is one or two bits from the latest 192. It never starts, revises, cancels or displaces a warning, or changes a character that a slot has. With repair on, every one that's found is used if it fills a gap. A wrong one spoils only its own piece, and the first intact copy replaces it for good, with no alert.
- **`drop_stale` drops exactly the warnings that have gone unheard for too long,** and `move_to` exactly those that don't cover the new district, complete or not. They report nothing else. A move leaves the other slots just as they were, and loses no bits.
- **`station.encode` accepts just the messages that fit the format and name a district.** Its blocks carry the whole text, and each reads back as it was sent.
- **The receiver never panics, allocates or hangs.**

The exact claims are in warncast.stet, rules.stet, board_rules.stet and proved.stet.

## What's only tested
- One or two wrong bits are always found. All 18,528 cases are tried.
- Up to four wrong bits never turn a block that a station may send into another, in the same place or up to three bits early or late. That's a search of all the cases.
- No single dropout or burst on a steady line is taken for a block.
- Equally urgent warnings give way in the right order, and a mixture of moves and damaged pieces gives the right events. Both are compared with a plain model.
- A loop of equally urgent warnings ends with all of them announced.
- The most urgent warnings end up on the display once a bad signal clears. That's tried on random broadcasts with flipped, lost and extra bits.
- A move withdraws warnings in the order that they were listed.
- The default patience is an hour of clean signal.
- `station.encode` gives the right reason for a refusal, and pads with spaces.
- The claims' definitions of the CRC and the format match bytes that were worked out elsewhere.
- A receiver and its stack fit in two kilobytes on x86-64, and a radio that says `must not panic` can be released, whichever calls it makes.

## Working on the package
Run `stet prove --thorough`, and then `stet test --thorough --scripts`, which needs `cc`. NOTES.md has the rules that every change has to keep. Tests of one module are beside it. The receiver's are in test/, with a file for each subject, and the helpers that they share are in test/helpers/.
