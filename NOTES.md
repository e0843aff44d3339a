# Notes

## Rules that must always hold
1. I never read a warning that mixes pieces from different revisions, going by the heading that each piece has once it's repaired. Five or more wrong bits can, rarely, be repaired into a piece that nobody sent, which the owner accepts because an intact copy replaces it.
2. I'm alerted once for each revision of a warning, however often it repeats.
3. I'm only shown a warning that is complete and covers the district that I'm in, even just after a move.
4. A move never takes away a warning that covers my new district, or any piece of it.
5. Once my radio has heard that a warning was revised or cancelled, the old text never comes back.
6. A less urgent message never pushes a more urgent one out of its slot, even a quiet one.
7. A half-heard message that has gone quiet never keeps an equally urgent warning from me, unless a station has sent both under one number and revision.
8. A warning is fresh for 32 seconds of air time, which is 38,400 bits, and no longer, however weak the signal. While it's fresh, an equally urgent one can't push it off my display.
9. Wherever I tune in, and whatever noise came before, my radio finds the blocks that survive.
10. A block that a station may send, with up to four wrong bits, is either read just as it was sent or ignored. It never becomes a false block that starts in the same place or up to three bits early or late, whatever bits are beside it. That doesn't rule out repairing a piece where it overlaps another block.
11. A repair only fills a gap. It never revises, cancels or displaces a warning, or changes a piece that my radio already has.
12. An intact copy always replaces a repaired piece, and that never alerts me again.
13. No signal crashes the receiver, or makes it use two kilobytes of RAM. That counts its stack, whether my radio keeps it in a local variable or holds it from outside, and not the read-only tables.

## Other rules
- If a station sends two different messages under one revision, a slot keeps the first heading and the first intact copy of each piece. A piece with another heading doesn't keep that message from going quiet or stale.
- A radio accepts any printable padding, and a piece that covers no district, though `station.encode` sends neither.
