# Reviews

## 2027-01-08, after `move_to` was added
One bug was found. It isn't in moving.

Everything was tried from a separate project that adds the package. Below, bits are counted from 0 in the order that they're sent. Unless a case says otherwise, the radio is in region 305, district 3, and a warning is revision 1 of an emergency for that district, which reads "Fire near Dargo. Leave."

### Bug: two wrong bits in another region's block cancel or revise my emergency
**Input,** with repair on or off:
1. Send warning 2, which is announced.
2. Send `station.encode_cancellation(Label { region: 1176, number: 33, revision: 2 })`, with bits 32 and 160 flipped. Undamaged, it's `9310800100000000000000000000000000000000f36ff8af`.
3. Send a 1 bit, as any block for region 1176 starts with.
4. Go on sending warning 2, and then its revisions 2 to 6.

**The right answer** is that warning 2 stays on the display, and that its revisions are announced. No station cancelled it, and the damaged block isn't even for this region. The owner has ruled that a damaged block mustn't revise or cancel, since that "could hide real warnings for good", and has had the dropout that cancelled a warning mended. Rule 11 in NOTES.md leaves out overlaps, but what the owner settled there was a repair, which the next intact copy puts right. Nothing puts this right.

**What it did.** At step 3, warning 2 is withdrawn as `cancelled`, which a listener would take for an all clear. The display is empty, and `is_assembling` is false. Step 4 gives no event. Revision 7 is the first to be shown.

Other inputs do the same:

| Radio's region, and the warning shown | What arrives | What it did |
|-|-|-|
| 1176, warning 32 | A 1, and then the cancellation of region 305, number 1, revision 2, with bits 31 and 159 flipped | `cancelled`. Revisions 2 and 32,768 are ignored too |
| 2044, warning 2 | The cancellation of region 2046, number 1, revision 3, with bits 32 and 160 flipped, and then a 1 | `cancelled` |
| 305, warning 2 | The last piece of "Fire near Omeo. Call 000." (region 1176, number 33, revision 2, an emergency for district 3), with bits 32 and 160 flipped, and then a 1 | `revised`, with nothing to replace it. Revisions 1, 2 and 5 are then ignored |

**Ordinary noise does it.** A 20-second loop held the undamaged cancellation of step 2, followed by a warning for region 1176, and five for region 305. With 1% of bits wrong at random, the emergency was falsely cancelled on **11 of 200 days**, each with a new receiver. That's about once in 80,000 copies of the cancellation.

It needs a radio to hear both regions of a pair such as these, one of which is 1024 or above, and it hits one warning number. Of 20,000 random cancellations with revisions from 1 to 20, a quarter had such a twin one bit early, and a quarter one bit late.

### For the owner to decide
These are as README.md or NOTES.md says, but could hurt a listener. Each was seen.
1. **Driving back into a fire gives no alert, and may show nothing.** Send 1, move to district 4 and back, and send 1: it's `restored` silently. If four other emergencies that cover both districts filled the slots meanwhile, 1 isn't shown at all in an hour of clean loop, and `is_assembling` is false. A new receiver announces it on the first pass, and shows it until it's displaced. This is the open question in NOTES.md.
2. **Just after a move, an empty display looks like an all clear.** `is_assembling` is false until an intact piece for the new district arrives. Only the `moved` event tells the radio otherwise.
3. **A radio that has lost the station keeps its warnings for good.** After a day of static, `drop_stale` leaves the emergency listed, and no call says that the signal has gone. A driver can now meet that by leaving the station's range.
4. **A loop of over 1,875 blocks can hide every warning.** Eight two-piece emergencies, interleaved in fours with 1,900 other blocks between, gave no alert in 20 clean passes.

The owner has already accepted these, which also happen as described: a wrong repair is announced with wrong text until an intact copy comes, a station that loses its revision counts is ignored, and one that reuses a revision can have two texts mixed. README.md also warns of forgery, and one forged cancellation of revision 65,535 does silence that number.

### What showed no fault
- 2,000 random runs of 500 steps, against a model written in another language from README.md's rules. They mixed moves, revisions, cancellations, up to four wrong bits, stray bits, `drop_stale`, full slots, ties and gaps around 200 and 1,875 blocks. The model leaves out the order in which equally urgent warnings are listed or go stale, so each move's withdrawals were checked against the receiver's own list.
- Every size of text from 1 to 255, at the highest region, number, revision and district, against an independent encoder, and tuning in at a random bit. Empty, overlong, accented and control-character texts are refused.
- 64 of the longest emergencies, in order and with their pieces shuffled, clean and with 1% of bits wrong. Each was announced once, and 400 passes took half a second.
- README.md's example, which prints what it says.

## 2027-01-08, a second review of the same code
One more bug was found, in how much RAM a radio needs. This looked where the review above didn't: memory, a radio's release, other targets, dropouts and slips, and waits on a weak signal. It has the same conventions, and also used separate projects that add the package.

### Bug: a radio that's written in Stet needs more than two kilobytes
**Input.** This keeps its receiver in a local variable, as README.md's example does. Save it as fw.stet, and build it with `stet release fw.stet --lib c -o out`. From C, paint a stack, call `run` on it, and give it the bits of warning 1.

```stet
import radio/warncast { Area, Receiver }

pub port Hardware {
  next() -> Int
  beep()
}

export fn run() {
  var receiver = Receiver.new(Area { region: 305, district: 3 })
  loop {
    next = Hardware.next()
    if next < 0 { return }
    receiver.feed_bit(next == 1, _ => Hardware.beep())
  }
}
```

**The right answer** is under 2,048 bytes for the receiver and its stack, by SPEC.md and rule 7 in NOTES.md. README.md gives 1,488 and about 480, and doesn't say that it depends on how the radio is written.

**What it did.** It used **2,472 bytes** on x86-64, so a radio that set aside two kilobytes would overflow its stack. The same loop with no receiver uses 80. No C is needed to see it, since the release prints the second column below.

| The radio | Bytes, as the release estimates | Used by warning 1 | Used by a busy loop with 1% of bits wrong |
|-|-|-|-|
| As above | 2,512 | 2,472 | 2,496 |
| With `repair: false` | 2,096 | 2,088 | 2,088 |
| With `feed` of a byte at a time | 2,176 | 2,136 | 2,160 |
| Built with `--min` | 2,032 | 2,024 | 2,024 |
| Built for aarch64 | 2,224 | Not run | Not run |

The shape that test/firmware.stet has does fit. There C holds the receiver and makes each call, and it used 1,904 bytes. If its area isn't a constant, or it makes a new receiver for another region, it uses 1,976, though test/memory.sh's sum would then be 2,096.

### Another input for the false cancellation above
One dropout does it too, with no other damage. Show warning 0. Send the cancellation of region 1176, number 32, revision 3, with bits 32 to 160 all 0, and then a 1. Warning 0 is withdrawn as `cancelled`.

### For the owner to decide
Each was seen, and none breaks a stated rule.
1. **On a weak signal, quiet, fresh and stale take far longer than README.md's times.** They count only the blocks that are heard, as the owner ruled, and README.md gives times just for a clean signal. So the emergency that "should take five" minutes can again wait for hours, with an empty display. These are median minutes in a 20-second loop, with repair on, of 21 listeners, or 3 in the last row.

   | Wait | Clean | 1% of bits wrong | 2% |
   |-|-|-|-|
   | For an emergency, with the slots free | Under 1 | 1 | 6 |
   | The same, after four half-heard ones have left the air | 5 | 36 | 251 |
   | The same, just after four others were announced | 1 | 5 | 33 |
   | For `drop_stale` to drop a warning whose cancellation was missed | 60 | 413 | 2,915 |

2. **A warning that's often revised is mostly off a weak radio's display.** With 2% of bits wrong, and a 160-character emergency revised every five minutes, 39 of 100 revisions were never announced. There was text for 31% of the time, or 81% with 1% of bits wrong.
3. **A radio that says `must not panic` can't be released,** though README.md says that the receiver never panics. The release, even with `--thorough`, refuses any call of `feed` or `feed_bit`: "It reaches a call of `panic` at deps/radio.warncast/warncast.stet:348". With `must only panic explicitly` it passes. No panic was seen at run time.

### What showed no fault
- 12 million single faults in a loop of two warnings and three cancellations for one region, in regions 0, 305, 1176 and 2046. At every bit, a run of 1 to 400 bits was set to 0, set to 1, inverted, lost or inserted. Both warnings were announced with the right text, and there was no other event.
- A noisy broadcast with revisions, cancellations, moves and `drop_stale` gave the same 835 events in plain, `--dev`, `--min`, JavaScript and Wasm builds.
- README.md's table of waits comes out exactly, and its risk of a wrong repair is on the safe side. By a count of all the cases, five wrong bits mislead the check once in 305,000.
