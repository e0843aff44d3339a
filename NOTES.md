# Notes

## Open questions
- SPEC.md gives no wire format, so this package defines its own.
- What does "in under two kilobytes" count? Here the receiver's state fits together with its stack, and also together with the check's read-only tables. All three take 2,400 bytes. Fitting those too would cost a slot and the tables that make the search fast.
- Should an outdated text stay up while its revision is still arriving? Here it's withdrawn at the revision's first piece, since its advice may now be dangerous. On a weak signal, that leaves a gap with no text, during which `is_assembling` is true. With 1% of bits wrong and ten of the longest warnings in the loop, one such gap took 11 minutes.
- SPEC.md doesn't say what ends a warning whose cancellation was missed. Here nothing does until the radio calls `drop_stale`, so that rule 4 has no exception.
- Should a radio ever forget a revision? Here it doesn't, because of rules 2 and 5. So if a station loses its counts, radios ignore its lower revisions until they restart. A reused revision gets no second alert, and if its heading is the same too, its two texts can be mixed. Forgetting after a long silence would cure the first, and the last needs a check of the whole text in the format.
- Two blocks that overlap are both accepted, since rule 6 lets neither hide the other. So bits that straddle two real blocks are taken for a third if they pass the CRC and fit the format. By chance, that's rarer than once in 2^32 positions of a loop, but it would repeat on every pass. Two valid blocks can be chosen so that they revise a third warning in this way, and hide its later revisions. Should a station check its loop for that?

## Rules that must always hold
1. I never read a warning that mixes pieces from different revisions.
2. I'm alerted once for each revision of a warning, however often it repeats.
3. I'm only shown a warning that is complete and covers my area.
4. A less urgent message never pushes a more urgent one out of its slot, even a quiet one.
5. Once my radio has heard that a warning was revised or cancelled, the old text never comes back.
6. Wherever I tune in, and whatever noise came before, my radio finds the blocks that survive.
7. No signal crashes the receiver, or makes it use two kilobytes of RAM.
8. A half-heard message that has gone quiet never keeps an equally urgent warning from me.
9. A warning stays on my display for 200 blocks before an equally urgent one can push it off.

## Other rules
- A cancellation covers its own revision and all earlier ones.
- If a station sends two different messages under one revision, which it mustn't, a slot keeps the first heading and the first copy of each piece. A piece with another heading doesn't keep that message from going quiet or stale.
- `drop_stale` also drops a partly heard message, with no event.
- A radio accepts any printable padding, and a piece that covers no district, though `station.encode` sends neither.
