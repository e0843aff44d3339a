# warncast
A Stet package for battery radios, which assembles fire and flood warnings from the data bits that are carried beside the sound. The bits have no start markers, so it slides a table-driven CRC along them until a block lines up. It collects whichever pieces survive each pass of the station's loop in four fixed slots, and gives the display the complete warnings for the listener's area.

A receiver takes 1,456 bytes, and its tables 480 more. It uses no heap, clock or other port.

## Using it
Add it to your project with `stet add PATH/TO/THIS/FOLDER radio/warncast`.

```stet
import radio/warncast { Area, Receiver }
import radio/warncast/station { Label, Message }

fn main() {
  // The station's side. A radio would get these bits from its demodulator.
  signal = station.encode(Message {
    label: Label { region: 305, number: 7, revision: 1 },
    districts: [3, 4],
    urgency: :emergency,
    text: "Grass fire near Dargo. Leave now.",
  })

  var receiver = Receiver.new(Area { region: 305, district: 3 })
  receiver.feed(signal[30..] + signal + signal, event => match event {
    :announced(warning) => Console.print("BEEP {warning.urgency.title}: {warning.text}")
    :restored(warning) => Console.print("{warning.urgency.title}: {warning.text}")
    :withdrawn(gone) => Console.print("Warning {gone.number} is {gone.reason.name}")
  })
}
```

That tunes in partway through a block, and prints `BEEP Emergency Warning: Grass fire near Dargo. Leave now.` once. For a whole radio on a weak signal, read demo/main.stet, and build it with `stet build demo/main.stet -o tmp/demo`.

| Call | What it does |
|-|-|
| `Receiver.new(area)` | Starts a receiver that has heard nothing. Make a new one if the listener moves. |
| `feed(bytes, report)`, `feed_bit(bit, report)` | Take the next bits, and report each change to the display. |
| `each_warning(visit)` | Visits the warnings to show now, the most urgent first. |
| `is_assembling()` | Says whether a message has partly arrived. Show that, so that the gap between two revisions doesn't look like an all clear. |
| `drop_stale(report)` | Drops the warnings that have gone unheard for over 22,500 blocks, or a number that you give. Call it every minute or so, in case a cancellation was missed. |

When the slots are full, a new message displaces a less urgent one, or an equally urgent one that has already been announced. A warning that gets its slot back is `restored`, with no second alert.

## The broadcast
Each block is 192 bits, and carries 12 characters. The top of block.stet has its layout.
- There are 2,048 regions, each with 16 districts and 64 warning numbers. A warning covers any districts of one region, so send one for each region that a fire reaches.
- A text is 1 to 255 characters of printable ASCII.
- Every change to a warning, and every reuse of its number, needs a higher revision. Revisions run to 65,535 and don't wrap, so a station has to keep its counts across restarts.
- A station should loop its cancellations too, even when it has nothing else to send.

## What's proved
For any series of decoded blocks, in any order:
- No piece of another revision or warning gets into a text. If the station sends one text for each revision, what's shown is the whole of that text.
- A revision is announced at most once, only when it's complete and covers the listener's area, and none is shown without having been announced.
- A message loses its slot to a block only if that block revises it, cancels it, or is at least as urgent. A current message for the listener's area does get a slot if one is free or holds something less urgent.
- Once a revision has been heard to be replaced or cancelled, it's never shown again.

For any bits at all, the receiver never panics, allocates or hangs. That doesn't cover the closures that you pass it.

## What's only tested
- Finding the blocks, against a plain search that works out the CRC afresh at each bit.
- Encoding and decoding them, reporting withdrawals, and passing the slots' contents on as events and lists.
- That a message does become complete once all of its pieces have arrived.
- That equally urgent warnings each get their turn, which of them gives way, and when one is stale.
- That a receiver and its tables take under 2,000 bytes. That leaves out the code and the stack.
- The rules from end to end, on random broadcasts with flipped, lost and extra bits.

The CRC guards against noise, and not against someone who forges a broadcast.

## Speed
bench/main.stet feeds a receiver a week of signal at 1,200 bits a second. On one x86-64 core, a clean loop of 64 of the longest warnings takes about 0.5 s, and pure static about 0.3 s. That's under 1 ns a bit.
