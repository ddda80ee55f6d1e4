# Notes

## Open questions
There are none.

## Rules that must always hold
**Building and drawing**

1. If I run through every pair of numbers that a table takes, each item comes up exactly in proportion to its weight.
2. An item of weight zero is never drawn.
3. A table never changes, and the same table and numbers always give me the same item.
4. My weights are refused if one is negative, or if their total is zero or overflows, and for no other reason.
5. Building takes time in proportion to the number of items, and a draw takes constant time, whatever the weights are.

**Dealing**

6. At every pick of a deal, running through all the numbers in range selects each available entry exactly as many times as its weight, and selects nothing else.
7. A deal that succeeds gives me exactly the count I asked for, with no repeat, nothing I left out, and nothing of weight zero.
8. A deal's time and memory grow at most with the count plus the number of positions left out, times the logarithm of the table's size, whatever the weights are.

**Boosting**

9. A boost multiplies every weight by the smallest whole number that makes them all whole, and never divides them by a common factor. Overflow is judged on the multiplied total, even if rounded weights would fit.
10. A boost to 100 percent, or of no positions, gives the same draws and deals as the old table, from the same numbers.

**Words of random bits**

11. If I hand `draw_from_bits` or `deal_from_bits` a generator of fewer than 64 bits as it is, my program doesn't compile.
12. `draw_from_bits` makes its numbers for the same two ranges as `draw`.
13. `deal_from_bits` refuses just what `deal` refuses, for the same reason.

**Every call and every version**

14. No weights, counts, positions or percentages crash my program, and nor do any numbers in range.
15. My saved seeds give the same draws and deals in every later version. So which numbers or words select which item never changes, even in a way that keeps the odds. Nor do the weights that a boost gives, or which boosts overflow.
16. The proofs reach my own project. All that's proved about my 64-bit words stays proved there, and programs that trust a release that I publish can assume its claims.

## Other rules
- An empty list is refused as a zero total.
- The first negative weight is reported, even if the total would also be zero or overflow.
- The chances of an item that's listed twice add up.
- A word is never refused for being small. A u64 that would fit in 32 bits is a good word.
- A deal of zero that isn't refused gives an empty answer, and asks for nothing.
- For the sake of deals, a table may hold one more byte for each entry, plus a small fixed amount, and may take a tenth longer to build.
- A boost's percentage has no upper limit, and a negative one is refused even with no positions.
- Positions to boost may name entries of weight zero.
