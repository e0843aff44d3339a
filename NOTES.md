# Notes

## Open questions
None.

## Rules that must always hold
1. I never read a warning that mixes pieces from different revisions.
2. I'm alerted once for each revision of a warning, however often it repeats.
3. I'm only shown a warning that is complete and covers my area.
4. A less urgent message never pushes a more urgent one out of its slot, even a quiet one.
5. Once my radio has heard that a warning was revised or cancelled, the old text never comes back.
6. Wherever I tune in, and whatever noise came before, my radio finds the blocks that survive.
7. No signal crashes the receiver, or makes it use two kilobytes of RAM. That counts its stack, whether my radio keeps it in a local variable or holds it from outside, and not the read-only tables.
8. A half-heard message that has gone quiet never keeps an equally urgent warning from me.
9. A warning is fresh for 32 seconds of air time, which is 38,400 bits, and no longer, however weak the signal. While it's fresh, an equally urgent one can't push it off my display.
10. A repair only fills a gap. It never revises, cancels or displaces a warning, or changes a piece that my radio already has.
11. A block with up to four wrong bits is either read just as it was sent, or ignored. That's about its own 192 bits: a piece is repaired even where it overlaps another block.
12. An intact copy always replaces a repaired piece, and that never alerts me again.
13. From the moment that I move, my display has only warnings that cover my new district.
14. A move never takes away a warning that covers my new district, or any piece of it.
15. Up to four wrong bits never turn a block that a station may send into a false one that starts up to three bits early or late, whatever bits are beside it.

Five or more wrong bits can, rarely, be repaired into a piece that nobody sent. The owner accepts that, given rule 12. Rule 1 goes by the heading that a piece has once it's repaired.

## Other rules
- A cancellation covers its own revision and all earlier ones.
- If a station sends two different messages under one revision, which it mustn't, a slot keeps the first heading and the first intact copy of each piece. A piece with another heading doesn't keep that message from going quiet or stale. Nor does it get a slot while that message has one, even a quiet one, so rule 8 is about other numbers and revisions.
- `drop_stale` also drops a partly heard message, with no event.
- A radio accepts any printable padding, and a piece that covers no district, though `station.encode` sends neither.
