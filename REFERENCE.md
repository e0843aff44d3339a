# Reference
This page has the details behind [README.md](README.md), which you should read first. Its times are for 1,200 bits a second. The layout of a block is at the top of block.stet.

## Slots
A warning is *current* until the radio hears it revised or cancelled. When an intact piece of a current warning for the listener's area arrives, that warning takes a free slot if it has none yet. Failing that, it takes the slot of the least urgent warning, if that's less urgent, or is equally urgent and this table allows it. Equally urgent warnings give way in the table's order, and within each kind, the one that was heard longest ago goes.

| | Kind of warning | Which equally urgent newcomer can displace it |
|-|-|-|
| 1 | It's *quiet:* incomplete, with more than 1,875 blocks heard since its last piece. | Any |
| 2 | It was announced before, and is being collected again. | One that hasn't been announced |
| 3 | It's on the display, and was announced or restored more than 38,400 bits ago. | One that hasn't been announced |
| 4 | It's *fresh:* on the display, and was announced or restored at most 38,400 bits ago. Repeats don't renew that. | None |
| 5 | It hasn't been announced yet. | None |

Fresh goes by air time, so it lasts 32 seconds however weak the signal. Every bit counts, static too, from the last bit of the block that announced or restored the warning to the last bit of the newcomer's. Being fresh doesn't delay a more urgent warning, a revision, a cancellation, `drop_stale` or `move_to`.

Quiet and stale go by the blocks that are heard, since a weak radio can't tell a warning that has gone from one that it keeps missing. That takes in every region's blocks, repaired pieces and the block that has just arrived, but no static. On a clean signal, 1,875 take five minutes. The count wraps at 2^32, which is 21 years of signal.

A piece that gets no slot is ignored, so its warning has to wait for a later pass. An incomplete warning keeps its pieces until it loses its slot, which gives no event. Displaced warnings don't take turns on the display, so one may stay off it for as long as the slots are full.

## Moving
When the listener moves, a warning that covers the new district keeps its slot and its pieces, with no event. Every other one loses its slot at once, and those on the display are withdrawn in the order that `each_warning` listed them. A move isn't a block, so the counts for quiet, fresh and stale carry on, and repair stays on or off. A move to the current district does nothing.

The new district's warnings are collected from the pieces that arrive after the move, and `is_assembling` doesn't count them until one has. A block that's partway in is judged by the district at its last bit.

The receiver still knows what it has heard of the region's revisions, so one that was revised or cancelled stays away. **A listener who drives back into a warning gets no second alert.** It competes for a slot as a displaced warning does, and is `restored` if it gets one.

## Repair
Every piece carries its warning's *heading,* which is the region, number, revision, districts, urgency and size. If the latest 192 bits are one or two bits from an intact piece, that piece is repaired, so long as a slot holds a warning with exactly its heading, and lacks it. It then acts as if it had come intact. All other damaged bits are static.

With up to four wrong bits, a block's own 192 bits are read as they were sent, or ignored. With five or more, about one in 230,000 is within two bits of other bits that pass the CRC. If those are printable and fill a gap, the radio stores a piece that nobody sent. Even if they always did, that would affect about one 160-character warning in 250,000 with 1% of bits wrong, and one in 12,000 with 2%. The risk grows quickly on a worse signal.

Each wrong repair spoils up to 12 characters, and may even be made from another revision's bits. The warning's heading always comes from an intact block. On average, the intact copy that puts a piece right takes 7 passes of the loop to arrive with 1% of bits wrong, and 48 with 2%. A corrected warning keeps its place in the list, and doesn't become fresh again.

Repair is tried at every bit, so a block that's read early or late can be two bits from a piece for another region. One bit away, that takes at least three wrong bits, but ten bits away it can happen to an intact block. That's a wrong repair too, but only if the block's shifted heading is exactly that of a warning with a gap. The end of test/repair.tests has a pair that was crafted to do so.

## False blocks
Any 192 bits that pass the CRC and fit the format count as an intact block, even if they overlap another. If no station sent them, they're a *false block.* One can revise or cancel a real warning, and keep it off the display until the station sends a higher revision than the false one. That's so with repair on or off.

- Anyone who can broadcast can forge a block.
- A damaged block can make a false one only if it has five or more wrong bits, or is read four or more bits early or late. test/false_blocks.tests has one that's four bits late with four wrong, and one that's two bits late with five. Ten bits away, two wrong bits can be enough.
- By an estimate, pure static or the bits that straddle two undamaged blocks make one less than once in 2^32 positions, so a station needn't check its loop for those. Two blocks can be crafted to do it on every pass.

Regions from 1024 up are reserved to rule out two likelier kinds: a dropout on an idle line, and a block that's read one bit early or late with two bits wrong. They aren't `Region`s, and bits that name one don't count as a block.

## Waits
These figures are for 160-character emergencies in a 20-second loop, with bits that go wrong independently. The first table gives how long a listener who tunes in with a free slot waits for an alert, in minutes and seconds. bench/waits.stet measures it on 1,000 listeners.

| Bits wrong | Median, repair off | Median, repair on | Nine in ten, repair off | Nine in ten, repair on |
|-|-|-|-|-|
| None | 0:12 | 0:12 | 0:20 | 0:20 |
| 0.5% | 2:04 | 0:30 | 3:26 | 0:46 |
| 1% | 6:22 | 1:00 | 9:51 | 1:35 |
| 2% | 47:31 | 4:23 | 77:48 | 7:06 |

**Quiet and stale take far longer on a weak signal.** bench/weak.stet measures these median waits, with repair on.

| Wait | No bits wrong | 1% | 2% |
|-|-|-|-|
| For an alert, just after four others were announced, and are fresh | 0:37 | 1:26 | 4:44 |
| For an alert, after four half-heard ones left the air, and have to go quiet | 5 minutes | 35 minutes | 4 hours |
| For `drop_stale` to drop a warning whose cancellation was missed | 1 hour | 7 hours | 48 hours |

When such an emergency was revised every five minutes, with 2% of bits wrong, 38% of its revisions were never announced, and there was text for 32% of the time. With 1% wrong, all were announced, and there was text for 82%. With repair off, 1% of bits wrong and ten of the longest warnings in the loop, one gap between two revisions took 11 minutes.

## Memory
A receiver takes 1,480 bytes. Its tables take another 480, which are read-only and needn't be in RAM. This table gives the bytes that a radio needs for its receiver and its stack together, by the compiler's count, in an ordinary release as a C library. **The figures rely on `hint.no_inline`,** which keeps the package's locals out of your frame.

| The radio, in test/radios/ | x86-64 | aarch64 |
|-|-|-|
| bits.stet and no_repair.stet keep the receiver in a local variable, and call `feed_bit`. | 1,712 | 1,632 |
| bytes.stet calls `feed` instead, with a byte at a time. | 1,856 | 1,856 |
| every_call.stet reads its area as it runs, and makes every call. | 1,904 | 1,920 |
| firmware.stet has C hold its receiver, makes every call, and passes each event to C. | 1,944 | 1,976 |

The radios in the first three rows have one receiver and a few numbers, and their closures only beep. `must not panic` doesn't change their figures. test/radios.sh and test/memory.sh check the x86-64 radios. The aarch64 ones were built but not run, and no other target or kind of build is covered.

**To find your own figure,** run `stet release radio.stet --lib c -o out`, with `--target` for another machine. For each export it prints "its own frames take about N bytes of stack", and `radio_stet_own_stack` in out/radio.h is the most for any call. That counts your Stet code, its closures and a receiver in a local variable. If C holds the receiver, add the `sizeof` of its handle. Then add what your C functions and interrupt handlers use, which isn't counted. A buffer or a copy of the receiver can take a radio over two kilobytes, so look again after each change, and with each new compiler.

## Speed
bench/main.stet feeds a receiver a week of signal. On one x86-64 core, a clean loop of 64 of the longest warnings takes about 1 s, and pure static about 0.6 s, with repair on or off. That's 1 to 2 ns a bit. `feed_bit` takes about 8 ns a bit.

Repair only costs time while a warning is incomplete. With four incomplete throughout, and only their pieces on the air, a week takes about 7 s with 1% of bits wrong, and 8 s with 2%. That's about 10 ns a bit.
