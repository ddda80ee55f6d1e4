# Reviews

## 2027-01-07, of 8638ee2
**No bug was found.**

### What was tried
All of it was run from a separate project that adds the package.
- 6,000 random boosts of tables with 1 to 513 entries, with ties, zeros and totals up to the limit, and a deal after each that succeeded. The weights, bounds, picks and refusals matched a model in Python that uses exact fractions. The old and new tables gave every entry exactly its cells.
- Tables of a million, 2^24 - 1, 2^24 and 2^24 + 1 entries, with one giant weight, were exact before and after a boost. At 2^24 entries, a boost took about 0.6 s and leaving out half took 2.2 s. Evenly spaced or repeated positions weren't slower.
- Items that are empty records, optionals or other tables, a table that's a constant, and a boost of the positions that a deal gave.
- Changing a table, or replacing it in the middle of a draw, doesn't compile. Numbers out of range panic. Sources of u32s, i32s and Ints are refused as words.
- Native, JavaScript and WebAssembly builds gave the same draws, deals and boosts from one seed. A user's program with `must not panic` was released, and ran.

### For the owner to decide
README.md names each of these gaps, but they could hurt a user.
1. **A 32-bit generator can still skew the odds without warning, with no conversion in sight.** With crown 1 and coin 999, `draw_from_bits(() => saved.pop() else next32(edit rng))` compiles if `saved` is a list of u64s. Once that's empty, it drew 10,000 crowns in 10,000, where about 10 are due. So did an `if` with a u64 in one branch and a u32 in the other. README.md warns that Stet converts unasked, but its examples are only of declared types.
2. **A boost can be refused for overflow when the weights that were asked for would fit.** With the weights 2^62, 1, turning position 1 *down* to 50 percent fails with "the weights add up to more than 9223372036854775807". Small tables get there too: with 70, 0, 20, 6, 4, the eighteenth boost in a row of positions 3, 4 to 110 percent is refused, though the total would be about 146. This is the open question in NOTES.md.
3. **A source that's stuck at zero hangs the caller.** With crown 1 and coin 999, `draw_from_bits(() => u64(0))` ran until it was stopped after 5 s. A xorshift generator that's seeded with 0 is such a source.

### What's called proved
Two slips, made in a scratch copy, passed `stet prove`, though README.md said that they couldn't. The tests caught both, and the committed code has neither.
- `deal_from_bits` reports the wrong refusal, with `if count > @size() { fail DealError.too_few_available(@size()) }` as its first line.
- `draw_from_bits` uses the wrong ranges, with `@draw(bound => uniform.below(min(bound, 1000), () => next_word().word()))` as its body.

`stet prove` prints that it doesn't build some lines of `deal`'s loop, but it does prove the loop: a wrong pick there was refused.
