# alias_table
A frozen table for repeated weighted choices, such as a game's loot drops or a load test's mix of requests. It holds items of any type, is built in linear time, and draws in constant time. It uses only integers, so the probabilities are exactly proportional to the weights.

Add it to a Stet project with `stet add PATH_TO_THIS_FOLDER local/alias_table`, and then:

```stet
import local/alias_table { AliasTable }

fn main() {
  loot = AliasTable<Text>.new([("coin", 70), ("potion", 29), ("crown", 1)])
  Console.print(loot.draw(bound => Random.below(bound)))
}
```

The package has no randomness of its own. For draws that a seed repeats, pass `bound => rng.below(bound)`, as demo/main.stet does.

| Call | What it does |
|-|-|
| `AliasTable.new(entries)` | Builds a table from `(item, weight)` pairs. It fails with a `WeightError`: `:negative_weight(index)`, `:zero_total`, or `:total_overflows` if the total is above 2^63 - 1. |
| `draw(below)` | Calls `below(size())` and then `below(total)`, and returns the item that those numbers select. |
| `item_at(column, height)` | Returns the item for two numbers that you already have, with `0 <= column < size()` and `0 <= height < total`. |
| `index_at(column, height)` | Returns that item's index in `items`. |
| `draw_from_bits(next_word)` | Draws from a source of random u64s, such as `() => rng.next()`. It rejects the words that would cause bias, so its time is constant only on average. |
| `size()`, `total` | The number of items and the sum of their weights, which are the two ranges. |
| `items`, `weights` | What the table was built from, in order. Both are read-only. |

The probabilities are exact if your numbers are uniform and independent, so don't make them with `%`. A number outside its range is a bug in the caller, and panics. A draw borrows its item from the table, and copies nothing.

## How it works
Picture a grid with one column for each item, each as tall as the total weight. An item of weight `w` gets exactly `w * size()` cells, and no column holds more than two items, so a draw is one comparison. columns.stet is the plain way to fill the grid, and packed.stet fills the same grid faster and in less room.

| Table | Bytes for each item, beside the item itself |
|-|-|
| Up to 256 items, with a total below 2^23 | 12 |
| Others of up to 2^24 items | 12.25, and 8 more if its weight is at least the mean |
| Larger | 24 |

A draw from a large table, or from one of many small ones, mostly waits for memory. bench/load.stet times both.

## What's proved
- Running through every column and height selects each item exactly `weight * size()` times (`draws_are_exact`), and an item of weight zero is never selected.
- `new` fails exactly when a weight is negative, or the total is zero or overflows, and says which. Otherwise the table has the items and weights that it was given.
- `new` always ends and never panics, and the same goes for `item_at` and `index_at` with numbers in range. Running out of memory isn't covered.
- When `draw_from_bits` scales a word to a range, every number in it comes from the same count of words (`scale_is_unbiased`).

The proofs about a table are checked for items of type Int, and some for Text too. The code never looks inside an item. The compiler keeps a table from changing, since other code can't write its fields and no method edits it.

## What's only tested
- That `draw` and `draw_from_bits` ask for the right ranges and pass the numbers on, and that `draw_from_bits` tries again after a rejected word.
- That the packed grid has each item in the same cells as the plain one, so that saved seeds give the same draws. Each grid is proved exact by itself.
- Items that are borrowed or can't be copied, and the errors' messages.
- That building is linear and a draw is constant. test/large.stet builds and draws from tables of a million items, and two of 16 million, and prints the times.
