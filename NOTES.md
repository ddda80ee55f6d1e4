# Notes

## Open questions
- **Which weights "would overflow"?** We refuse only those whose total doesn't fit in an Int, so a total of 2^63 - 1 is accepted however many items there are. The total times the number of items needn't fit.
- **Should `draw_from_bits` give up on a stuck source?** Today it loops forever. It could panic after, say, 128 rejected words in a row. That wouldn't bias the draws that return, and a good source would practically never get there. But it could no longer be proved not to panic.
- **Should `draw_from_bits` refuse a 32-bit generator?** Today a u32 is silently widened, and nearly every draw then gives the same item. Only the README warns of that. Taking a type of its own in place of u64 would stop it, but every caller would have to change.

## Rules that must always hold
1. If I run through every pair of numbers that a table takes, each item comes up exactly in proportion to its weight.
2. An item of weight zero is never drawn.
3. A table never changes, and the same table and numbers always give me the same item.
4. My weights are refused if one is negative, or if their total is zero or overflows, and for no other reason.
5. No weights, and no numbers within the table's ranges, crash my program.
6. Building takes time in proportion to the number of items, and a draw takes constant time, whatever the weights are.
7. My saved seeds give the same draws in every later version. So which numbers or words select which item never changes, even in a way that keeps the odds.

## Other rules
- An empty list is refused as a zero total.
- The first negative weight is reported, even if the total would also be zero or overflow.
- An item that's listed twice stays as two entries, so its chances add up.
- Which numbers select which item depends on the order of the entries.
- If the caller's source of numbers or words fails, the draw fails with that same failure.
- `draw_from_bits` has no limit on its retries. A source that's stuck on a rejected word, as 0 usually is, makes it loop forever.
