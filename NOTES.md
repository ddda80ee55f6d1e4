# Notes

## Open questions
None.

## Rules that must always hold
1. If I run through every pair of numbers that a table takes, each item comes up exactly in proportion to its weight.
2. An item of weight zero is never drawn.
3. A table never changes, and the same table and numbers always give me the same item.
4. My weights are refused if one is negative, or if their total is zero or overflows, and for no other reason.
5. No weights, and no numbers within the table's ranges, crash my program.
6. Building takes time in proportion to the number of items, and a draw takes constant time, whatever the weights are.
7. My saved seeds give the same draws in every later version. So which numbers or words select which item never changes, even in a way that keeps the odds.
8. If I hand `draw_from_bits` a generator of fewer than 64 bits as it is, my program doesn't compile.
9. All that's proved about my 64-bit words stays proved, in my own project too.

## Other rules
- Weights "would overflow" only when their total is above 2^63 - 1, however many items there are.
- An empty list is refused as a zero total.
- The first negative weight is reported, even if the total would also be zero or overflow.
- An item that's listed twice stays as two entries, so its chances add up.
- Which numbers select which item depends on the order of the entries.
- If the caller's source of numbers or words fails, the draw fails with that same failure.
- `draw_from_bits` never gives up on a stuck source, since a panic would break the promise that users' own proofs rely on. One that's stuck on a rejected word, as 0 usually is, makes it loop forever. A caller who wants a limit makes the source fail after so many words.
- A source is refused by its type, and never by its values. A small u64 is a good word.
