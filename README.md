# warncast
A Stet package for battery radios, which assembles fire and flood warnings from the data bits that are carried beside the sound. The bits have no start markers, so it slides a table-driven CRC along them until a block lines up. It collects whichever pieces survive each pass of the station's loop in four fixed slots, repairs those with one or two wrong bits, and gives the display the complete warnings for the listener's area.

A receiver and its stack fit in two kilobytes of RAM, as [Memory](#memory) sets out. It uses no heap, clock or other port.

## Using it
Add it to your project with `stet add PATH/TO/THIS/FOLDER radio/warncast`.

```stet
import radio/warncast { Area, Receiver }
import radio/warncast/station { Label, Message }

fn main() {
  // The station's side. A radio would get these bits from its demodulator.
  signal = station.encode(Message {
    label: Label { region: 305, number: 7, revision: 1 },
    districts: [3, 4],
    urgency: :emergency,
    text: "Grass fire near Dargo. Leave now.",
  })

  var receiver = Receiver.new(Area { region: 305, district: 3 })
  receiver.feed(signal[30..] + signal + signal, event => match event {
    :announced(warning) => Console.print("BEEP {warning.urgency.title}: {warning.text}")
    :restored(warning) | :corrected(warning) =>
      Console.print("{warning.urgency.title}: {warning.text}")
    :withdrawn(gone) => Console.print("Warning {gone.number} is {gone.reason.name}")
  })
}
```

That tunes in partway through a block, and prints `BEEP Emergency Warning: Grass fire near Dargo. Leave now.` once. For a whole radio on a weak signal, read demo/main.stet, and build it with `stet build demo/main.stet -o tmp/demo`.

| Call | What it does |
|-|-|
| `Receiver.new(area)`, `Receiver.new(area, repair: false)` | Starts a receiver that has heard nothing, with repair on or off. |
| `feed(bytes, report)`, `feed_bit(bit, report)` | Take the next bits, and report each change to the display. |
| `move_to(district, report)` | Moves to a district of the same region, and reports each change to the display. Another region needs a new receiver. |
| `each_warning(visit)` | Visits the warnings to show now, the most urgent first. |
| `is_assembling()` | Says whether a message has partly arrived. Show that, so that the gap between two revisions doesn't look like an all clear. |
| `drop_stale(report)` | Drops the warnings that have gone unheard for over 22,500 blocks, or a number that you give. Call it every minute or so, in case a cancellation was missed, since the receiver never calls it for you. |

A warning's old text is withdrawn at the first piece of its revision, since its advice may now be dangerous. On a weak signal that can leave minutes with no text. With repair off, 1% of bits wrong and ten of the longest warnings in the loop, one such gap took 11 minutes.

### Moving
When the listener moves, a message that covers the new district keeps its slot and its pieces, with no event. Every other message loses its slot at once. Those on the display are withdrawn as `moved`, in the order that `each_warning` listed them. **`moved` isn't an all clear.** The warning may still be in force where the listener was, and the new district may have warnings that the radio has yet to collect.

Those are collected from the pieces that arrive after the move. A block that's partway in is judged by the district at its last bit. The receiver still knows what it has heard of the region's revisions, so one that was revised or cancelled stays away. One that it announced before competes for a slot as a displaced one does, and if it gets one, it's `restored` with no second alert. A move isn't a block, and the counts for quiet, fresh and stale carry on.

**Another region still needs a new receiver,** which starts with an empty display.

### Repair
A block is *intact* if it passes the CRC and fits the format. If the latest 192 bits are one or two bits from an intact piece, that piece is *repaired*, so long as a slot holds a message with exactly its heading, and lacks it. It then acts and counts as if it had come intact. All other damaged bits are static, so only an intact block can start a message, take a slot, revise or cancel.

This is how long a listener who tunes in waits for a 160-character emergency in a 20-second loop, in minutes and seconds. bench/waits.stet measures it on 1,000 listeners, with bits that go wrong independently.

| Bits wrong | Median, repair off | Median, repair on | Nine in ten, repair off | Nine in ten, repair on |
|-|-|-|-|-|
| 0.5% | 2:04 | 0:30 | 3:26 | 0:46 |
| 1% | 6:22 | 1:00 | 9:51 | 1:35 |
| 2% | 47:31 | 4:23 | 77:48 | 7:06 |

**A repair can be wrong.** With up to four wrong bits, a block's own 192 bits are read as they were sent, or ignored. With five or more, about one in 230,000 is within two bits of other bits that pass the CRC. If those are printable and fill a gap, the radio stores a piece that nobody sent. Even if they always did, that would affect about one such warning in 250,000 with 1% of bits wrong, and one in 12,000 with 2%. The risk grows quickly on a worse signal.

So with repair on, **a warning can be announced with wrong text**, of up to 12 characters for each wrong repair. That piece may even be made from another revision's bits. The warning's number, revision, urgency, area and size always come from an intact block. The promise that the text is what the station sent covers only the pieces that have come intact.

The first intact copy of a repaired piece replaces it, and stays. If that changes a text on the display, the event is `corrected`: show it in place of the old text, with no alert. The warning keeps its place in the list, and doesn't become fresh again. On average, that copy takes 7 passes of the loop to arrive with 1% of bits wrong, and 48 with 2%.

Repair is tried at every bit, so a block that's read early or late can be two bits from a piece for another region. One bit away, that takes at least three wrong bits, but ten bits away it can happen to an intact block. That's a wrong repair too, but only if the block's shifted heading is exactly that of a message with a gap. The end of test/repair.tests has a pair that was crafted to do so.

### When the slots are full
A new message takes a free slot if there is one, and otherwise the least urgent message's. It never displaces a more urgent one. Equally urgent messages give way in this order, and within each kind, the one that was heard longest ago goes.

| | Kind | Which equally urgent newcomer can displace it |
|-|-|-|
| 1 | *Quiet:* incomplete, with more than 1,875 blocks heard since its last piece | Any |
| 2 | Announced before, and being collected again | One that hasn't been announced |
| 3 | On the display, and not fresh | One that hasn't been announced |
| 4 | *Fresh:* announced or restored at most 38,400 bits ago. Repeats don't renew that | None |
| 5 | Not yet announced | None |

Fresh goes by air time, and at 1,200 bits a second it lasts 32 seconds, however weak the signal. Every bit counts, static too, from the last bit of the block that announced or restored the warning to the last bit of the newcomer's. So keep feeding the receiver when the signal fades. Quiet goes by blocks heard, and 1,875 take five minutes on a clean signal. That takes in every region's blocks, and the one that has just arrived, but no static.

A piece that gets no slot is ignored, so its message has to wait for a later pass. A quiet message keeps its pieces until it loses its slot, which gives no event. A more urgent message, a revision, a cancellation, `drop_stale` and `move_to` all act on a fresh warning at once.

A displaced warning doesn't take turns on the display. If it gets a slot back, it's `restored`, with no second alert. One that's `displaced` or `stale` may still be in force, so don't show that as an all clear. `is_assembling` doesn't count it.

### On a weak signal, or none
**Quiet and stale take far longer on a weak signal.** They count only the blocks that are heard, since a weak radio can't tell a message that has gone from one that it keeps missing. bench/waits.stet and bench/weak.stet measure these median waits, with repair on, for 160-character emergencies in a 20-second loop.

| Wait | Clean | 1% of bits wrong | 2% |
|-|-|-|-|
| For an alert, with a free slot | 12 s | 1 min | 4.4 min |
| The same, just after four others were announced, and are *fresh* | 37 s | 86 s | 4.7 min |
| The same, after four half-heard ones left the air, and have to go *quiet* | 5 min | 35 min | 4 hours |
| For `drop_stale` to drop a warning whose cancellation was missed, as *stale* | 1 hour | 7 hours | 48 hours |

**Frequent revisions can keep a warning off a weak radio,** since each one starts the collection again. When such an emergency was revised every five minutes, with 2% of bits wrong, 38% of its revisions were never announced, and there was text for 32% of the time. With 1% wrong, all were announced, and there was text for 82%.

**A radio that loses the station keeps its warnings,** for as long as it hears no blocks, even if they've been cancelled. No call or event says that the station has gone. The radio has to notice that itself, as from its demodulator, and tell the listener that the display may be out of date.

## The broadcast
Each block is 192 bits, and carries 12 characters. The top of block.stet has its layout.
- Regions run from 0 to 1,023, and each has 16 districts and 64 warning numbers. A warning covers any districts of one region, so send one for each region that a fire reaches.
- Regions 1024 to 2047 are reserved. They aren't `Region`s, and bits that name one do nothing and don't count as a block. Otherwise a dropout on an idle line could pass for a cancellation, and so could a block that's read a bit early or late, with two bits wrong.
  - **A station must stop sending those regions,** and give their listeners lower ones. Radios ignore their warnings. And with two wrong bits, a block for one of them can be exactly a stray bit and a real block for a lower region, so no radio can keep it from revising or cancelling a warning there.
- A text is 1 to 255 characters of printable ASCII.
- Every change to a warning, and every reuse of its number, needs a higher revision. Revisions run to 65,535 and don't wrap. A radio never forgets one, so a station has to keep its counts across restarts.
  - If it loses them, radios ignore its lower revisions and their cancellations until they restart.
  - If it reuses a revision, radios that announced it give no second alert, and those that heard it cancelled ignore it. The new text isn't shown while the old one has a slot, even a quiet one. But if the two have the same districts, urgency and size, a radio can mix their pieces into a text that nobody sent.
- Keep the whole loop, for all regions, within 1,875 blocks. A longer one can make live messages quiet between passes, and so can a weak signal. If the slots are full, an equally urgent message can then displace a partly heard one, which loses its pieces. That can recur on every pass, so a warning that needs several passes may be announced late, or never.
- A station should loop its cancellations too, even when it has nothing else to send.

## What's proved
These hold for any bits, and any mixture of calls to a `Receiver`. rules.stet, board.stet and proved.stet have their exact terms. A piece's *heading* is its message's region, number, revision, districts, urgency and size. A message is *current* until the radio hears it revised or cancelled. To tell what's quiet or stale, blocks are counted modulo 2^32, which is 21 years of signal.

**It isn't proved that a station sent what the radio hears.** Any 192 bits that pass the CRC and fit the format count as an intact block, even if they overlap another. Such a *false block* can revise or cancel a real warning, and keep it off the display until the station sends a higher revision than the false one.
- Up to four wrong bits never turn a block that a station may send into a false one that starts up to three bits early or late. That's only tested. **A false block is still possible at a greater offset, or with more wrong bits,** with repair on or off. test/false_blocks.tests has one that's four bits late with four wrong, and one that's two bits late with five. Ten bits away, two wrong bits can be enough.
- Anyone who can broadcast can forge a block.
- By an estimate, pure static or the bits that straddle two undamaged blocks make one less than once in 2^32 positions, so a station needn't check its loop for those. Two blocks can be crafted to do it on every pass.

**Finding blocks**
- The receiver acts on every intact block, at whichever bit it starts. With repair off, it acts on nothing else. Below, a "block" may also be a repaired piece.
- The events don't depend on how the bits are split among calls.
- A block that survives is received, whatever comes before or after it.
- `station.encode` accepts just the messages that fit the format and name a district. Its blocks carry the whole text and the right heading, and each reads back as it was sent.

**Repairs**
- A repaired piece is one or two bits from the latest 192, and only fills a gap. It never starts, revises, cancels or displaces a message, or changes a character that a slot has.
- With repair on, the receiver uses every repair that it finds, if that fills a gap. That it finds every piece with one or two wrong bits is only tested.
- The first intact copy of a repaired piece replaces it, and stays. If that changes a text on the display, the event is `corrected`, with no alert. Otherwise there's no event.

**What the display is told**
- A warning that's announced, restored or corrected is complete and covers the listener's area. Every character came in a block with the same heading, so revisions are never mixed, except by a wrong repair.
- If the station sends one text for each revision, and there's no wrong repair or false block, what's shown is the whole of that text. A wrong repair spoils only its own piece, until an intact copy arrives.
- A revision is announced at most once, and only restored after that.
- Once a block has revised or cancelled a warning, its old text is off the display, and never returns.
- A warning is reported as withdrawn just when it leaves the display. A display that follows the events shows the same warnings as `each_warning`, which visits each once, the most urgent first.
- A withdrawal gives the right reason. `revised` and `cancelled` follow a block that does so, and `displaced` follows one that's at least as urgent. Only `drop_stale` gives `stale`, only `move_to` gives `moved`, and they report nothing else.

**Collecting pieces**
- A message with a slot keeps every piece that arrives, and is announced or restored when it has them all. That's unless it's revised, cancelled, displaced, dropped as stale or left behind by a move. Until it has been announced, only a more urgent message can displace it, or an equally urgent one while it's quiet.
- `drop_stale` empties exactly the slots whose messages have gone unheard for too long, even if they're only partly heard.
- `is_assembling` is true just when a slot's message is incomplete.

**Sharing the slots**
- When an intact piece arrives, a current message for the listener's area gets a slot if one is free or holds something less urgent. That's unless a station has reused its revision, and the other message has a slot.
- Failing that, it takes an equally urgent message's slot in just two cases. Either that message is quiet, or it has been announced and isn't fresh, while the newcomer hasn't been announced.
- So a quiet message never keeps out another warning that's at least as urgent.
- A warning that's announced or restored stays on the display for the next 38,400 bits, unless it's revised, cancelled, dropped as stale, left behind by a move or displaced by a more urgent one. It's fresh for no longer than that, whatever the bits hold, and however long it stays.
- A message is only displaced by a current one that's at least as urgent and takes its slot, and only if no slot is free or holds something less urgent. While it keeps its slot, it keeps its pieces.

**Moving**
- After a move, as after any other call, every warning on the display covers the listener's district.
- `move_to` empties exactly the slots whose messages don't cover the new district. The others stay just as they were, with their pieces, their repairs and their counts for quiet, fresh and stale.
- A move loses no bits, isn't a block, and leaves repair on or off. A move to the current district does nothing.

The receiver never panics, allocates or hangs.

The proofs don't cover what your own closures do. No rule is left to a check at run time.

## What's only tested
- That one or two wrong bits are always found. All 18,528 cases are tried.
- That up to four wrong bits never turn a block's own 192 bits into another block. A search of all the cases shows that any two blocks differ in at least seven bits.
- That they never make a false block that starts up to three bits early or late, whatever bits are beside it. That's a search of all the cases too.
- That a move withdraws warnings in the order that they were listed. Every mixture of urgencies in four slots is tried.
- That a mixture of moves and intact, damaged and wrongly repaired pieces gives the same events as a plain model.
- That a loop of equally urgent warnings ends with all of them announced.
- Which of several equally urgent messages gives way. That's compared with a plain model.
- That no single dropout or burst on a steady line is taken for a block.
- That the default patience is an hour of clean signal.
- Which reason `station.encode` gives for a refusal, and that it pads with spaces.
- That a receiver and its stack fit in two kilobytes. test/radios.sh checks radios that keep it in a local variable, and test/memory.sh one that holds it from outside.
- That a radio which says `must not panic` can be released, whichever of the receiver's calls it makes. test/radios.sh does that from a project of its own.
- That the claims' definitions of the CRC and the format match bytes that were worked out elsewhere.
- That the most urgent warnings end up on the display once a bad signal clears. That's tried on random broadcasts with flipped, lost and extra bits, and texts of any size.

## Memory
A receiver takes 1,480 bytes. Its tables take another 480, which are read-only and needn't be in RAM. These are the bytes that a radio needs for its receiver and its stack together, by the compiler's count, in an ordinary release as a C library.

| The radio | x86-64 | aarch64 |
|-|-|-|
| Keeps its receiver in a local variable, and calls `feed_bit`, with repair on or off (test/radios/bits.stet) | 1,712 | 1,632 |
| The same, calling `feed` with a byte at a time | 1,856 | 1,856 |
| The same, reading its area as it runs, and making every call (test/radios/every_call.stet) | 1,904 | 1,920 |
| Has C hold its receiver, makes every call, and passes each event to C (test/radios/firmware.stet) | 1,944 | 1,976 |

The first three have one receiver and a few numbers, and their closures only beep. `must not panic` doesn't change their figures. The tests hold the x86-64 column under two kilobytes. The aarch64 radios were built but not run, and no other target or kind of build is covered.

**To find your own figure,** run `stet release radio.stet --lib c -o out`, with `--target` for another machine. For each export it prints "its own frames take about N bytes of stack", and `radio_stet_own_stack` in out/radio.h is the most for any call. That counts your Stet code, its closures and a receiver in a local variable. If C holds the receiver, add the `sizeof` of its handle. Then add what your C functions and interrupt handlers use, which isn't counted. A buffer or a copy of the receiver can take a radio over two kilobytes, so look again after each change, and with each new compiler. The package relies on `hint.no_inline` to keep its locals out of your frame.

## Speed
bench/main.stet feeds a receiver a week of signal at 1,200 bits a second. On one x86-64 core, a clean loop of 64 of the longest warnings takes about 1 s, and pure static about 0.6 s, with repair on or off. That's 1 to 2 ns a bit. `feed_bit` takes about 8 ns a bit.

Repair only costs time while a message is incomplete. With four incomplete throughout, and only their pieces on the air, a week takes about 7 s with 1% of bits wrong, and 8 s with 2%. That's about 10 ns a bit.
