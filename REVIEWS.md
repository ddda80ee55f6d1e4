# Reviews

## 2027-01-07, of 8638ee2
**No bug was found.**

### What was tried
All of it was run from a separate project that adds the package.
- 6,000 random boosts of tables with 1 to 513 entries, with ties, zeros and totals up to the limit, and a deal after each that succeeded. The weights, bounds, picks and refusals matched a model in Python that uses exact fractions. The old and new tables gave every entry exactly its cells.
- Tables of a million, 2^24 - 1, 2^24 and 2^24 + 1 entries, with one giant weight, were exact before and after a boost. At 2^24 entries, a boost took about 0.6 s and leaving out half took 2.2 s. Evenly spaced or repeated positions weren't slower.
- Items that are empty records, optionals or other tables, a table that's a constant, and a boost of the positions that a deal gave.
- Changing a table, or replacing it in the middle of a draw, doesn't compile. Numbers out of range panic. Sources of u32s, i32s and Ints are refused as words.
- Native, JavaScript and WebAssembly builds gave the same draws, deals and boosts from one seed. A user's program with `must not panic` was released, and ran.

### For the owner to decide
README.md names each of these gaps, but they could hurt a user.
1. **A 32-bit generator can still skew the odds without warning, with no conversion in sight.** With crown 1 and coin 999, `draw_from_bits(() => saved.pop() else next32(edit rng))` compiles if `saved` is a list of u64s. Once that's empty, it drew 10,000 crowns in 10,000, where about 10 are due. So did an `if` with a u64 in one branch and a u32 in the other. README.md warns that Stet converts unasked, but its examples are only of declared types.
2. **A boost can be refused for overflow when the weights that were asked for would fit.** With the weights 2^62, 1, turning position 1 *down* to 50 percent fails with "the weights add up to more than 9223372036854775807". Small tables get there too: with 70, 0, 20, 6, 4, the eighteenth boost in a row of positions 3, 4 to 110 percent is refused, though the total would be about 146. This is the open question in NOTES.md.
3. **A source that's stuck at zero hangs the caller.** With crown 1 and coin 999, `draw_from_bits(() => u64(0))` ran until it was stopped after 5 s. A xorshift generator that's seeded with 0 is such a source.

### What's called proved
Two slips, made in a scratch copy, passed `stet prove`, though README.md said that they couldn't. The tests caught both, and the committed code has neither.
- `deal_from_bits` reports the wrong refusal, with `if count > @size() { fail DealError.too_few_available(@size()) }` as its first line.
- `draw_from_bits` uses the wrong ranges, with `@draw(bound => uniform.below(min(bound, 1000), () => next_word().word()))` as its body.

`stet prove` prints that it doesn't build some lines of `deal`'s loop, but it does prove the loop: a wrong pick there was refused.

## 2027-01-07, of 2540a18
**No bug was found.** This review looked where the one above didn't, and that one's three questions for the owner are still open.

### What was tried
The calls were made from a separate project that adds the package.
- **The edges of each entry.** 3,000 tables of 1 to 1,025 entries were built to have a chosen total, such as 2^23, 2^32 ± 1, 2^53 ± 1 or 2^63 - 1, many with ties or near ties. Their 2.4 million cells at the ends of a column or beside its cut matched a model in Python. So did deals and draws from words that were aimed at an entry's first or last number, with 24,000 rejected words among them. The answers were the same in plain, `--dev`, `--min`, `--no-avx512`, release, JavaScript and WASI builds.
- **The two things that README.md says are only tested.** `draw_from_bits` used the right ranges in all those tables. `deal_from_bits` gave the same answer or refusal as `deal` for 729 mixes of counts and positions, from -2^63 to 2^63 - 1.
- **Hidden copies.** A table that's kept in one record with its generator, or in a Map, isn't copied by a draw, and nor is an item of 10 MB. A deal from such a record took about as long with 200,000 entries as with 1,000.
- **Several callers at once.** 2,000 parallel boosts, deals and draws from one table gave what they give in turn. So did 50 tasks whose sources wait in the middle of a deal.
- **Ways round the checks.** None of these compiles: reading a table from JSON or bytes, `AliasTable { ..table, total: 5 }`, taking its `items`, declaring `u32 is Word64`, a float or u64 weight, or a source that edits `leave_out`. Weights that are u8s add up without wrapping.
- **Items with a cleanup** are each dropped once, whether the table is built or refused for any of its three reasons.
- **README.md's figures.** The 17 in 20, the 5 in 12, the tenth boost to 99 percent and the advice on `fn() -> any Word64` are right. Measured memory was near the bytes for each item that it gives. Dealing a whole table took 2 s for a million entries, and 27 s for 8 million.

### For the owner to know
`stet publish` passes, but reports `malformed-claim` in alias_table.stet, deck.stet, heavy_set.stet and packed.stet, where a type's claim or a `proved require` uses a spec function from proofs/. It says that programs that trust the package will therefore have to prove the claims that they rely on for themselves. No answer is affected, and `stet prove deps` passed in a user's project, in 54 s. It also notes that there's no LICENSE file.
