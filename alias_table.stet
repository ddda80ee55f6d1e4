// A frozen table for repeated weighted choices, whose probabilities are exactly proportional to the
// weights. It's built in linear time with integers alone, and a draw takes constant time.
//
//     loot = AliasTable.new([("coin", 70), ("potion", 29), ("crown", 1)])
//     drop = loot.draw(bound => Random.below(bound))
//     two_positions = loot.deal(2, [], bound => Random.below(bound))
//     more_crowns = loot.boost([2], 150)
//
// This file has the table, how it's built, and what its parts share. Each other feature is a part,
// in alias_table/.

pub module

part alias_table/draws, alias_table/deals, alias_table/boosts, alias_table/from_bits
part lemmas/alias_table

import ./boost { boosted_weights }
import ./columns { Column, cells_as_alias, is_exact }
import ./deck { Deck }
import ./packed { PackedColumns, pack }
import ./running_sums { RunningSums }
import ./saved_boost { saved_weights, shares_of }
import ./saved_grid { is_saved_grid, saved_index_at }
import ./saved_picks { available_weights, saved_bound, saved_deal, saved_pick }
import ./uniform

// Think of a table as a grid of `size()` columns, each `total` cells tall. Every cell holds an
// item, and an item of weight w is in exactly `w * size()` of them. A draw looks at one cell.
pub type AliasTable<T> {
  // The items and their weights are in the order that `new` was given.
  pub readonly items: List<T>,
  // The sum of the weights, which is at least 1.
  pub readonly total: Int,
  columns: PackedColumns,
  // These are last so that the fields that a draw reads are side by side in memory.
  pub readonly weights: List<Int>,
  sums: RunningSums,
}
  claim @items.size == @weights.size >= 1
  claim @total == @weights.sum() >= 1
  claim @columns.is_valid(@weights, @total)
  claim is_saved_grid(@columns.unpacked, @weights, @total)
  claim @sums.describes(@weights)

// Why a table couldn't be built. `negative_weight` holds the index of the first such entry.
pub type WeightError = negative_weight(Size) | zero_total | total_overflows

WeightError is Shown {
  fn text(self) -> Text {
    match self {
      :negative_weight(index) => "the weight at index {index} is negative"
      :zero_total => "no item has a weight above zero"
      :total_overflows => "the weights add up to more than {Int.max_value()}"
    }
  }
}

// Builds a table from pairs of an item and its weight. An item that's listed twice has both
// weights. A negative weight is reported ahead of any problem with the total.
pub fn AliasTable.new(take entries: List<(T, Int)>) -> AliasTable<T> fails WeightError {
  spec given = (old entries).map(entry => entry.1)

  claim if given.find_where(weight => weight < 0) is some(first) {
    fails :negative_weight(index) and index == first
  } else if given.sum() > Int.max_value() {
    fails :total_overflows
  } else if given.sum() == 0 {
    fails :zero_total
  } else {
    succeeds
      and result.weights == given
      and identical(result.items, (old entries).map(entry => entry.0))
  }

  claim never panics
  claim terminates

  // This is one pass, since a long list of entries doesn't fit in the cache.
  var items = List<T>(), weights = List<Int>(), sum: i128 = 0, sums = RunningSums.new(entries.size)
  items.reserve_exact(entries.size)
  weights.reserve_exact(entries.size)
  for at, (item, weight) in take entries {
    invariant identical(items, (old entries)[..at].map(entry => entry.0)) and weights == given[..at]
    invariant sums.positive_count <= at  // This keeps a guard out of the loop.
    invariant sum == weights.sum()
    invariant if sum <= Int.max_value() { sums.describes(weights) }

    if weight < 0 { fail :negative_weight(at) }
    items.push(item)
    weights.push(weight)
    sum += weight
    sums.record(at, weight, sum)
  }

  if sum > Int.max_value() { fail :total_overflows }
  if sum == 0 { fail :zero_total }

  total = Int(sum)
  columns = pack(weights, total)
  AliasTable { items, weights, total, columns, sums }
}

// The number of items, counting those of weight zero. It's also the number of columns.
pub fn AliasTable.size(self) -> Size {
  claim result == @weights.size

  @items.size
}

// Returns the first of these positions that isn't in the table. The claims of `deal` and `boost`
// don't use this, so that they'd catch a slip in it.
inline fn AliasTable.first_not_in_table(self, positions: [Int]) -> Int? {
  positions.first_where(position => not (0 <= position < @size()))
}

// A claim can't name a parameter's calls, so draws and deals ask for every number through this.
internal inline fn ask<E>(bound: Int, below: fn(Int) -> Int fails E) -> Int fails E { below(bound) }
