# Notes

## Open questions
There are none.

## Rules that must always hold
1. If I run through every pair of numbers that a table takes, each item comes up exactly in proportion to its weight.
2. An item of weight zero is never drawn.
3. A table never changes, and the same table and numbers always give me the same item.
4. My weights are refused if one is negative, or if their total is zero or overflows, and for no other reason.
5. No weights, and no numbers within the table's ranges, crash my program.
6. Building takes time in proportion to the number of items, and a draw takes constant time, whatever the weights are.
7. My saved seeds give the same draws and deals in every later version. So which numbers or words select which item never changes, even in a way that keeps the odds.
8. If I hand `draw_from_bits` or `deal_from_bits` a generator of fewer than 64 bits as it is, my program doesn't compile.
9. All that's proved about my 64-bit words stays proved, in my own project too.
10. At every pick of a deal, running through all the numbers in range selects each available entry exactly as many times as its weight, and selects nothing else.
11. A deal that succeeds gives me exactly the count I asked for, with no repeat, nothing I left out, and nothing of weight zero.
12. No count, no positions and no numbers in range crash my program.
13. A deal's time and memory grow at most with the count plus the number of positions left out, times the logarithm of the table's size, whatever the weights are.
14. A boost to 100 percent, or of no positions, gives the same draws and deals as the old table, from the same numbers.
15. No percentage and no positions to boost crash my program.
16. `draw_from_bits` makes its numbers for the same two ranges as `draw`.
17. `deal_from_bits` refuses just what `deal` refuses, for the same reason.
18. A boost multiplies every weight by the smallest whole number that makes them all whole. Overflow is judged on the multiplied total, even if rounded weights would fit. My saved seeds may rely on both.
19. Programs that trust a release that I publish can assume its claims.

## Other rules
- Weights "would overflow" only when their total is above 2^63 - 1, however many items there are.
- An empty list is refused as a zero total.
- The first negative weight is reported, even if the total would also be zero or overflow.
- An item that's listed twice stays as two entries, so its chances add up.
- Which numbers select which item depends on the order of the entries.
- If the caller's source of numbers or words fails, the draw or deal fails with that same failure, and asks no more. A deal gives no partial answer.
- `draw_from_bits` and `deal_from_bits` never give up on a stuck source, since a panic would break the promise that users' own proofs rely on. One that's stuck on a rejected word, as 0 usually is, makes them loop forever. A caller who wants a limit makes the source fail after so many words.
- A source is refused by its type, and never by its values. A small u64 is a good word.
- A deal gives positions, counted from 0, in the order picked. Both entries of an item that's listed twice may be dealt.
- An entry is available if its weight is above zero, it isn't left out, and this deal hasn't picked it. Positions to leave out may come in any order, repeat, and name entries of weight zero.
- A pick asks for exactly one number, below the sum of the available weights, even if only one entry is available. It's the first available entry, in table order, at which the running sum of available weights exceeds that number. A deal of one needn't match a single draw.
- A deal turns words into numbers just as a draw does, and panics on a number out of range as a draw does.
- A deal is refused before its source is asked, for the first of these that applies: a negative count, a position to leave out that isn't in the table (the first in the list), or fewer entries available than the count (it says how many are). Otherwise a count of zero gives an empty answer and asks for nothing.
- For the sake of deals, a table may hold one more byte for each entry, plus a small fixed amount, and may take a tenth longer to build.
- A boost gives a new table with copies of the same items, in the same order. Each listed entry counts for exactly that percentage of its old weight, and every other for 100 percent of its own. The percentage has no upper limit.
- Positions to boost may come in any order, repeat, and name entries of weight zero. An entry that's named twice is boosted once.
- A boost's weights are never divided by a common factor. Rule 7 covers them, since they decide which numbers select which item.
- A boost is refused for the first of these that applies: a negative percentage (even with no positions), a position that isn't in the table (the first in the list), or a new total that's zero or overflows. That last failure is the same as building's.
- A boost's time is linear in the table's size plus the number of positions.
