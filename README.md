# alias_table
This is a Stet package for making weighted random choices, such as a game's loot drops or a load test's mix of requests. You give it items of any type, each with a whole-number weight. It builds a table in linear time, which never changes afterward, and each draw from that table takes constant time. It uses only integers, so the probabilities are exactly proportional to the weights. It can also deal several entries with no repeats, and give you a new table with some entries boosted.

The odds and the refusals are proved, and the speed is only tested. "What's proved" and "What's only tested" give the details and the limits.

## Your first draw
In an empty folder, make a project and add the package. Replace `PATH_TO_THIS_FOLDER` with the path of the folder that holds this README.md.

```sh
stet new . tool empty
stet add PATH_TO_THIS_FOLDER local/alias_table
```

Replace what's in src/main.stet with this:

```stet
import local/alias_table { AliasTable }

fn main() {
  loot = AliasTable<Text>.new([("coin", 70), ("potion", 29), ("crown", 1)])
  Console.print(loot.draw(bound => Random.below(bound)))
}
```

Then run `stet run`. It prints one word, which is `coin` 70 times in 100, `potion` 29 times and `crown` once.

The package has no randomness of its own. A draw asks your function for random numbers, each below a bound, and here those come from `Random.below`. For draws that a seed repeats, pass `bound => rng.below(bound)`, as demo/main.stet does.

## The calls
| Call | What it does |
|-|-|
| `AliasTable.new(entries)` | Builds a table from `(item, weight)` pairs. It fails with a `WeightError`: `:negative_weight(index)`, `:zero_total`, or `:total_overflows` if the total is above 2^63 - 1. |
| `draw(below)` | Calls `below(size())` and then `below(total)`, and returns the item that those numbers select. |
| `item_at(column, height)` | Returns the item for two numbers that you already have, with `0 <= column < size()` and `0 <= height < total`. |
| `index_at(column, height)` | Returns that item's index in `items`. |
| `draw_from_bits(next_word)` | Draws from a source of random u64s, such as `() => rng.next()`. It rejects the words that would cause bias, so its time is constant only on average. It never gives up on a source that's stuck on such a word. If you want a limit, make the source fail after so many words. |
| `deal(count, leave_out, below)` | Returns `count` different positions in `items`, in the order picked, and none that's in `leave_out`. It calls `below` once for each. |
| `deal_from_bits(count, leave_out, next_word)` | Deals from a source of random u64s, which it turns into numbers just as `draw_from_bits` does. |
| `boost(positions, percent)` | Returns a new table of the same items, in which the entries at those positions count for that percentage of their weights. It copies the items, so it's only for those that can be copied. |
| `size()`, `total` | The number of items and the sum of their weights, which are the two ranges. |
| `items`, `weights` | What the table was built from, in order. Both are read-only. |

The probabilities are exact if your numbers are uniform and independent, so don't make them with `%`. Each word for `draw_from_bits` or `deal_from_bits` needs all 64 bits to be random. The compiler catches only some sources that have fewer, so if any of your words come from a 32-bit generator, read "With a 32-bit generator".

A number outside its range is a bug in the caller, and panics. A draw borrows its item from the table, and copies nothing.

## Dealing without repeats
This offers three different rewards, and none that the player already owns:

```stet
import local/alias_table { AliasTable }
import random

fn main() {
  loot = AliasTable<Text>.new([("coin", 70), ("potion", 29), ("hat", 9), ("sword", 1), ("crown", 1)])
  owned = [2]  // Positions count from 0, so this is the hat.
  var rng = random.new(1)
  for position in loot.deal(3, owned, bound => rng.below(bound)) {
    Console.print(loot.items[position])
  }
}
```

It prints `potion`, `coin` and `crown`, each on its own line.

An entry is *available* if its weight is above zero, it isn't left out, and this deal hasn't picked it yet. Each pick asks for one number below the sum of the available weights, even if only one entry is available. It takes the first available entry at which their running sum exceeds that number. That's fixed for good, so saved seeds can rely on it, but a deal of one needn't match a draw from the same seed.

**Each pick is proportional to the weights, but an entry's chance of being somewhere in the deal isn't.** With the weights 3, 2 and 1, a deal of two has the first entry 17 times in 20, and the last 5 times in 12. That's about twice as often, and not three times.

Positions to leave out may come in any order, repeat, or have a weight of zero. An item that's listed twice is two entries, and both may be dealt.

Before it asks your source for anything, a deal fails with the first `DealError` that applies:
1. `:negative_count`.
2. `:not_in_table(position)`, with the first such position in `leave_out`.
3. `:too_few_available(available)`, with how many entries are available.

If your source fails, the deal fails with that same failure, and gives no partial answer. If the source itself deals, have it wrap a `DealError` in a type of your own, so that you can tell whose refusal it is.

A deal's time and memory grow with `count` plus the size of `leave_out`, times the logarithm of the table's size, whatever the weights are. It keeps what it has removed in a hash map of its own, so the table doesn't change.

## Boosting some entries
For a weekend event, this gives swords and crowns 150 percent of their usual weight:

```stet
import local/alias_table { AliasTable }
import random

fn main() {
  usual = AliasTable<Text>.new([("coin", 70), ("hat", 0), ("potion", 20), ("sword", 6), ("crown", 4)])
  weekend = usual.boost([3, 4], 150)  // Positions count from 0.
  Console.print("On the weekend: {weekend.weights}")  // This is 70, 0, 20, 9, 6.

  var rng = random.new(1)
  Console.print(weekend.draw(bound => rng.below(bound)))
  Console.print("Afterward: {usual.weights}")  // This is still 70, 0, 20, 6, 4.
}
```

200 percent doubles an entry against the others, 50 halves it, and 0 switches it off. Positions may come in any order, and an entry that's named twice is boosted once. The result is an ordinary table, which you can draw from, deal from or boost again. A boost's time is linear in the table's size plus the number of positions.

**Nothing is rounded.** If a new weight wouldn't be whole, *every* weight is multiplied by the smallest whole number that makes them all whole, which is at most 100. So boosting the last of 70, 29, 1 to 150 percent gives 140, 58, 3, which has exactly the odds of 70, 29, 1.5. That can make a total overflow even below 100 percent, and boosts of boosts can get there quickly: from the weights 1, 1, the tenth boost of one entry to 99 percent is refused. Where you can, boost the usual table each time.

A boost fails with the first of these that applies:
1. `BoostError.negative_percent`.
2. `BoostError.not_in_table(position)`, with the first such position in your list.
3. `WeightError.zero_total` or `WeightError.total_overflows`, as `new` does for the new weights.

## With a 32-bit generator
A program that gives `draw_from_bits` or `deal_from_bits` a source of u32s, u16s or u8s doesn't compile. For u32s, stet reports an `unmet-trait` error, which says `` `u32` doesn't meet the trait `local/alias_table.…` ``. The trait whose name it leaves out is `Word64`. It goes on to suggest a type of your own, but that wouldn't supply the missing bits. Join two 32-bit values into each word instead:

```stet
import local/alias_table { AliasTable }
import random { Rng }

// This stands in for your own generator.
fn next32(edit rng: Rng) -> u32 { u32.wrap(rng.next()) }

fn next64(edit rng: Rng) -> u64 {
  high = next32(edit rng)
  low = next32(edit rng)
  (u64(high) << 32) | u64(low)
}

fn main() {
  loot = AliasTable<Text>.new([("crown", 1), ("coin", 999)])
  var rng = random.new(1), crowns = 0
  for _ in 0..100_000 {
    if loot.draw_from_bits(() => next64(edit rng)) == "crown" { crowns += 1 }
  }

  Console.print("{crowns} crowns")  // This is about 100.
}
```

The check goes by the type alone, so **it can't catch a narrow value that your own code converts to u64.** `() => u64(next32(edit rng))` compiles, and here it would draw a crown every time. Stet also converts without being asked, as when a function or a parameter of yours is declared to return u64. So if you pass a source through a function of your own, import `Word64` and declare the source as `fn() -> any Word64`, which keeps the check.

A source has to say that its values are u64s. Write `() => u64(0)` and not `() => 0`, and make a source that only ever fails a function that's declared `-> u64`.

### A source that mixes u64s with a 32-bit generator
**The check also misses a source that has a u64 on one path and a u32 on another,** for draws and deals alike. You needn't write a conversion or declare a type. Stet widens the u32 to match the u64, so the whole source counts as u64s. If `saved` is a list of u64s, both of these compile, and both are wrong:
- `() => saved.pop() else next32(edit rng)`
- `() => if saved.pop() is some(word) { word } else { next32(edit rng) }`

Once `saved` is empty, the top half of every word is zero. With crown 1 and coin 999, every draw and every deal of one then gives the crown.

Make every path give 64 random bits, by joining two 32-bit values on the path that uses the generator. To try that, replace `main` in the example above with this one:

```stet
fn main() {
  loot = AliasTable<Text>.new([("crown", 1), ("coin", 999)])
  var saved = List<u64>()  // The words to replay, with the next one last.
  var rng = random.new(1), drawn = 0, dealt = 0
  for _ in 0..100_000 {
    if loot.draw_from_bits(() => saved.pop() else next64(edit rng)) == "crown" { drawn += 1 }
    if loot.deal_from_bits(1, [], () => saved.pop() else next64(edit rng)) == [0] { dealt += 1 }
  }

  Console.print("{drawn} crowns drawn, and {dealt} dealt")  // Each is about 100.
}
```

## How it works
Picture a grid with one column for each item, each as tall as the total weight. An item of weight `w` gets exactly `w * size()` cells, and no column holds more than two items, so a draw is one comparison. saved_grid.stet says which item belongs in each cell, columns.stet is the plain way to fill the grid, and packed.stet fills the same grid faster and in less room.

| Table | Bytes for each item, beside the item itself |
|-|-|
| Up to 256 items, with a total below 2^23 | 12 |
| Others of up to 2^24 items | 12.25, and 8 more if its weight is at least the mean |
| Larger | 24 |

For deals, a table also keeps a running sum for each 64 weights (running_sums.stet), which adds an eighth of a byte for each item, and 32 bytes for the table. saved_picks.stet says which entry each number picks, and deck.stet finds it by a binary search of those sums, less the weights that the deal has removed.

saved_boost.stet says which weights a boost gives. boost.stet finds them with a greatest common divisor, and the new table is then built like any other.

A draw from a large table, or from one of many small ones, mostly waits for memory. bench/load.stet times both.

## What's proved
**Building and drawing**
- `new` fails exactly when a weight is negative, or the total is zero or overflows, and says which. Otherwise the table has the items and weights that it was given.
- Running through every column and height selects each entry exactly `weight * size()` times (`draws_are_exact`). An entry of weight zero is never selected.
- Which entry a column and a height select depends only on the weights and their order, for tables of every size. It can't change unless the rule in saved_grid.stet does.
- `draw` asks for a number below `size()` and then one below `total`, and returns the item that they select. `draw_from_bits` makes its numbers for the same two ranges, and returns the same item.

**Dealing**
- A deal is refused exactly when "Dealing without repeats" says, before it asks your source for anything. `deal` and `deal_from_bits` both report the first reason that applies, with its position or its number available.
- A deal that succeeds has exactly `count` positions of the table, with no repeat, nothing that was left out and nothing of weight zero.
- Each pick asks for one number below the sum of the available weights. It takes the first available entry at which their running sum exceeds that number.
- At every pick, running through the numbers in range selects each available entry exactly as many times as its weight, and no other entry (`picks_are_exact`).

**Boosting**
- A boost is refused exactly as "Boosting some entries" says. Otherwise the new table has the same items in the same order.
- The new weights are the old weights at their percentages, times the smallest whole number that makes them all whole. So the odds are exact, and only 0 percent switches an entry off.
- A boost to 100 percent, or of no positions, is never refused for its total. It gives the same weights, and the same draws and deals from the same numbers.

**Your source**
- `draw_from_bits` and `deal_from_bits` make each number from the first word that they don't reject, and never give up. Every number in a range comes from the same count of words (`scale_is_unbiased`).
- A draw, or a deal that isn't refused, fails only if your source does. It passes on that very failure, and doesn't ask again.

**Panics and endless loops**
- No weights, counts, positions, percentages or words cause a panic, and nor do numbers in range.
- `new`, `item_at`, `index_at`, `draw`, `deal` and `boost` always end. `draw_from_bits` and `deal_from_bits` may not, since a source can give rejected words forever.

### Using the proofs in your project
A published release carries its proofs. `stet publish` proves every claim for any importer, and none is made an exception. To assume them, add `trusted` to the end of the package's line in your package.stet. `stet prove` then lists the package under "Assumed". That works for a copy of this folder too, since package.proved has the record.

Trusting a package takes its author's word, and also gives it all of your program's access, though this one uses none. If you don't trust it, or your version of Stet isn't the one that it was published with, your project proves the claims that it relies on for itself. Either way, Stet may check some things again for your own items and sources, as it does under `must not panic`.

### Where the proofs stop
- The odds are exact only if your source is uniform and independent, which nothing here can check.
- The rules about sources are proved for one that gives out any list of numbers or words, and then fails (source_claims.stet). They don't cover what your own source does, such as panicking or never returning.
- `stet prove` checks the proofs here for items of type Int, and some for Text and a few other types too, though the code never looks inside an item. Those in source_claims.stet are only for Ints. For its own items, your project can prove that nothing panics, that a draw's odds are exact, that a deal has only different, available entries, and that a boost keeps a rare entry. The programs in user_proofs/ show how, and also prove the ranges of `draw_from_bits` and why `deal_from_bits` refuses a count.
- They say nothing about time, or about running out of memory.

The compiler keeps a table from changing, since other code can't write its fields and no method edits it. A number's range is checked at run time, on every call.

## What's only tested
**Saved seeds**
- Saved seeds give the same draws as in earlier versions. The tests compare 216 tables' grids and draws, and the benchmark's checksums, with answers that were recorded before the package was tuned.

**Time and memory**
- Building and boosting take linear time, and a draw takes constant time. For six shapes of weights, each item or draw takes at most 5% more instructions in a table of 2^18 items than in one of 2^9.
- A deal's cost grows only with the logarithm of the table's size. Between those two sizes, a small deal's instructions at most double. Another test compares its memory in two sizes of table.
- Those counts of instructions need valgrind, and are skipped without it.
- Tables of a million items, and some of 16 million, are at most 50 times as slow for each item or draw as tables of 1,000. Only this looser check reaches tables that are too large to pack.
- In a table of a million entries, a deal of them all takes under ten seconds. So does a boost, and so do 100,000 deals of five.

**Using the package**
- The steps and examples on this page run as they're written, and print what it says. The two wrong forms of a mixed source are run too.
- A narrow source doesn't compile. The tests try u32, u16 and u8 in ten forms of source, for draws and deals, in a project that adds the package.
- Items may be borrowed or impossible to copy, and words may come in a Box or a Frozen.
- Each error's message says what's wrong.

**The proofs themselves**
- The proofs would catch a slip in `draw_from_bits` or `deal_from_bits`. The tests try two wrong ranges, three wrong refusals and a changed word.
- A release carries its proofs. A script publishes one to a temporary folder, and makes a user's proofs in a project that trusts it.

## Changing the package
Run `stet prove --thorough` for the proofs, and `stet test --thorough --scripts` for the tests. NOTES.md has the rules that every change must keep.

| Where | What's there |
|-|-|
| alias_table.stet | It has the table and `new`. The other calls are in alias_table/, with a file for each feature. |
| The files that "How it works" names | They do the calls' work. The saved_ files state the rules that saved seeds rely on, and stay apart from the code that they check. |
| source_claims.stet | It claims what a source sees. Stet finds it through proved.stet, whose name is fixed. |
| lemmas/ | Each file has the lemmas of the module with the same name. |
| proofs/ and package.proved | Stet writes these. The first saves long searches, and the second records that a release carries its proofs. |
| tests/ and the .tests files | They test the answers. tests/saved_seeds.tests has the recorded ones, and shares nothing with the others. |
| test/ and bench/ | These scripts check the speed, and try the package as a user would. |
| user_proofs/ | These are a user's programs, which test/importer.sh proves again from outside the package. |

After a change to the source, or a move to another version of Stet, run slow/release.sh and commit the package.proved that it writes. That takes a few minutes. Until then test/trusted.sh fails, since nothing shows that a release would still carry its proofs.

Put lemmas and spec functions in lemmas/, and not in proofs/, which Stet keeps from programs that trust the package.
