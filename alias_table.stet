// A frozen table for repeated weighted choices, whose probabilities are exactly proportional to the
// weights. It's built in linear time with integers alone, and a draw takes constant time.
//
//     loot = AliasTable.new([("coin", 70), ("potion", 29), ("crown", 1)])
//     drop = loot.draw(bound => Random.below(bound))
//     two_positions = loot.deal(2, [], bound => Random.below(bound))
//     more_crowns = loot.boost([2], 150)

pub module

part lemmas/draws

import ./boost { boosted_weights }
import ./columns { Column, cells_as_alias, is_exact }
import ./deck { Deck }
import ./packed { PackedColumns, pack }
import ./running_sums { RunningSums }
import ./saved_boost { saved_weights, shares }
import ./saved_grid { is_saved_grid, saved_index_at }
import ./saved_picks { available_weights, saved_bound, saved_deal, saved_pick }
import ./uniform

// Think of a table as a grid of `size()` columns, each `total` cells tall. Every cell holds an
// item, and an item of weight w is in exactly `w * size()` of them. A draw looks at one cell.
pub type AliasTable<T> {
  // The items and their weights are in the order that `new` was given.
  pub readonly items: List<T>,
  // The sum of the weights, which is at least 1.
  pub readonly total: Int,
  columns: PackedColumns,
  // These are last so that the fields that a draw reads are side by side in memory.
  pub readonly weights: List<Int>,
  sums: RunningSums,
}
  claim @items.size == @weights.size >= 1
  claim @total == @weights.sum() >= 1
  claim @columns.is_valid(@weights, @total)
  claim is_saved_grid(@columns.unpacked, @weights, @total)
  claim @sums.describes(@weights)

// Why a table couldn't be built. `negative_weight` holds the index of the first such entry.
pub type WeightError = negative_weight(Size) | zero_total | total_overflows

WeightError is Shown {
  fn text(self) -> Text {
    match self {
      :negative_weight(index) => "the weight at index {index} is negative"
      :zero_total => "no item has a weight above zero"
      :total_overflows => "the weights add up to more than {Int.max_value()}"
    }
  }
}

// Builds a table from pairs of an item and its weight. An item that's listed twice has both
// weights. A negative weight is reported ahead of any problem with the total.
pub fn AliasTable.new(take entries: List<(T, Int)>) -> AliasTable<T> fails WeightError {
  spec given = (old entries).map(entry => entry.1)

  claim if given.find_where(weight => weight < 0) is some(first) {
    fails :negative_weight(index) and index == first
  } else if given.sum() > Int.max_value() {
    fails :total_overflows
  } else if given.sum() == 0 {
    fails :zero_total
  } else {
    succeeds
      and result.weights == given
      and identical(result.items, (old entries).map(entry => entry.0))
  }

  claim never panics
  claim terminates

  // This is one pass, since a long list of entries doesn't fit in the cache.
  var items = List<T>(), weights = List<Int>(), sum: i128 = 0, sums = RunningSums.new(entries.size)
  items.reserve_exact(entries.size)
  weights.reserve_exact(entries.size)
  for at, (item, weight) in take entries {
    invariant identical(items, (old entries)[..at].map(entry => entry.0)) and weights == given[..at]
    invariant sums.positive_count <= at  // This keeps a guard out of the loop.
    invariant sum == weights.sum()
    invariant if sum <= Int.max_value() { sums.describes(weights) }

    if weight < 0 { fail :negative_weight(at) }
    items.push(item)
    weights.push(weight)
    sum += weight
    sums.record(at, weight, sum)
  }

  if sum > Int.max_value() { fail :total_overflows }
  if sum == 0 { fail :zero_total }

  total = Int(sum)
  columns = pack(weights, total)
  AliasTable { items, weights, total, columns, sums }
}

// The number of items, counting those of weight zero. It's also the number of columns.
pub fn AliasTable.size(self) -> Size {
  claim result == @weights.size

  @items.size
}

// Draws an item. `below(bound)` has to return a uniform random number in `0..bound`. It's called
// exactly twice, with `size()` and then with `total`, so a seeded generator repeats its draws.
pub fn AliasTable.draw<T, E>(self, below: fn(Int) -> Int fails E) -> read T fails E {
  // It asks for a column and then a height, and returns the item there. It only fails if the source
  // does. The source is let off, so that it may draw from a table itself.
  claim before ask(bound) {
    ask never failed and bound == if ask never called { @size() } else { @total }
  } except [below]

  claim if succeeds {
    ask.calls.map(call => call.result) is [some(column), some(height)]
      and identical(result, @item_at(column, height))
  } else {
    ask failed _
  } except [below]

  column = ask(@size(), below)
  height = ask(@total, below)
  @item_at(column, height)
}

// A claim can't name a parameter's calls, so every number has to be asked for through this.
internal inline fn ask<E>(bound: Int, below: fn(Int) -> Int fails E) -> Int fails E { below(bound) }

// A u64, and nothing narrower. A parameter of plain u64 would also accept a u32, a u16 or a u8, and
// fill its high bits with zeros. To use a 32-bit generator, join two of its values into each word.
pub trait Word64 { word(self) -> u64 }

u64 is Word64 {
  fn word(self) -> u64 { self }
}

Box<W: Word64> is Word64 {
  fn word(self) -> u64 { W.word(self) }
}

Frozen<W: Word64 + Owned> is Word64 {
  fn word(self) -> u64 { W.word(self) }
}

// Draws an item from raw bits, with no bias. `next_word` has to return a u64 of 64 uniform random
// bits, and a source of a narrower type doesn't compile. One that has a u64 on one path and a u32
// on another does compile, and skews the odds, so join two u32s on that path.
//
// This takes constant time only on average, since it rejects words that would favor some items. It
// usually takes two words, and a source that's stuck on a rejected one makes it loop forever. For a
// limit, have the source fail after so many words.
pub inline fn AliasTable.draw_from_bits<T, E>(self, next_word: fn() -> any Word64 fails E) -> read T
    fails E {
  @draw_from_u64s(() => next_word().word())
}

// These claims can't go on `draw_from_bits`, since `stet add` doesn't follow a claim about calls
// through a trait's member. That function is inline so that its callers' proofs still get them, and
// proved.stet's `draw_from_words` holds it to them, whatever its body is.
fn AliasTable.draw_from_u64s<T, E>(self, next_word: fn() -> u64 fails E) -> read T fails E {
  // These say the same as `draw`'s claims, of the numbers that `uniform.below` makes.
  claim before uniform.below(bound) {
    uniform.below never failed
      and bound == if uniform.below never called { @size() } else { @total }
  } except [next_word]

  claim if succeeds {
    uniform.below.calls.map(call => call.result) is [some(column), some(height)]
      and identical(result, @item_at(column, height))
  } else {
    uniform.below failed _
  } except [next_word]

  @draw(bound => uniform.below(bound, next_word))
}

// Returns the item that two numbers select. The probabilities are exact if they're independent,
// with `column` uniform in `0..size()` and `height` uniform in `0..total`.
pub fn AliasTable.item_at(self, column: Int, height: Int) -> read T {
  require 0 <= column < @size(), 0 <= height < @total
  claim identical(result, @items[@index_at(column, height)])
  claim never panics
  claim terminates

  // Often this is the answer, and then its wait for memory overlaps the column's.
  @items.prefetch(column)
  @items[@index_at(column, height)]
}

// Like `item_at`, but returns the item's index in `items`.
pub fn AliasTable.index_at(self, column: Int, height: Int) -> Size {
  require 0 <= column < @size(), 0 <= height < @total
  claim result == @columns.unpacked[column].index_at(column, height)
  claim result == saved_index_at(@weights, @total, column, height)
  claim result < @size() and @weights[result] > 0
  claim never panics
  claim terminates

  if @columns.quick_index_at(column, height) is some(index) { return index }
  @columns.unpack(@weights, @total, column).index_at(column, height)
}

// Running through every pair of numbers selects each item exactly in proportion to its weight:
// `weight * size()` times out of `total * size()`.
pub proof fn draws_are_exact<T>(table: AliasTable<T>, index: Size) {
  require index < table.size()
  claim range_list(0, table.size()).sum(column => {
    range_list(0, table.total).count(height => table.index_at(column, height) == index)
  }) == table.weights[index] * table.size()

  spec columns = table.columns.unpacked
  prove every column in 0..table.size() {
    range_list(0, table.total).count(height => table.index_at(column, height) == index)
      == cells_in(columns, table.total, column, index)
  } by {
    count_one_column(table, column, index, table.total)
  }

  sum_columns(columns, table.total, index, table.size())
}

// Why a deal was refused. `not_in_table` holds the first such position among those to leave out,
// and `too_few_available` holds how many entries are available.
pub type DealError = negative_count | not_in_table(Int) | too_few_available(Size)

DealError is Shown {
  fn text(self) -> Text {
    match self {
      :negative_count => "the count to deal is negative"
      :not_in_table(position) => "position {position} can't be left out, as it isn't in the table"
      :too_few_available(available) => "the count is more than the {available} available"
    }
  }
}

// Returns `count` different positions in `items`, in the order that they were picked. An entry is
// available if its weight is above zero, it isn't in `leave_out`, and it hasn't been picked yet.
//
// Each pick calls `below` once, with the sum of the available weights, and takes the first entry at
// which their running sum exceeds that number. So each pick is proportional to the weights, but an
// entry's chance of being somewhere in the deal isn't. A refusal comes before any call of `below`.
pub fn AliasTable.deal<T, E>(
  self,
  count: Int,
  leave_out: [Int],
  below: fn(Int) -> Int fails E,
) -> List<Int> fails DealError | E {
  spec available_count = available_weights(@weights, leave_out).count(weight => weight > 0)

  // It fails with the first refusal that applies, and otherwise only if the source does.
  claim if count < 0 {
    fails DealError.negative_count and ask never called
  } else if leave_out.find_where(position => position < 0 or position >= @size()) is some(first) {
    fails DealError.not_in_table(position) and position == leave_out[first] and ask never called
  } else if available_count < count {
    fails DealError.too_few_available(reported) and reported == available_count and ask never called
  } else {
    fails == ask failed _
  } except [below]

  // It asks for one number for each pick, and deals what saved_picks.stet says.
  claim before ask(bound) {
    ask never failed and bound == saved_bound(@weights, leave_out, numbers_given())
  } except [below]

  claim if succeeds { result == saved_deal(@weights, leave_out, numbers_given()) } except [below]

  // Nothing is missing, repeated, left out or of weight zero.
  claim if succeeds {
    result.size == count and every at, position in result {
      0 <= position < @size()
        and @weights[position] > 0
        and not leave_out.has(position)
        and not result[..at].has(position)
    }
  }

  if count < 0 { fail DealError.negative_count }
  if leave_out.first_where(position => not (0 <= position < @size())) is some(position) {
    fail DealError.not_in_table(position)
  }

  var deck = Deck.new(@weights, @sums, leave_out)
  if deck.size < count { fail DealError.too_few_available(deck.size) }

  var picks = List<Int>()
  picks.reserve_exact(count)
  for done in 0..count {
    invariant picks.size == done and deck.size == available_count - done
    invariant deck.available == available_weights(@weights, leave_out + picks)
    invariant ask never failed and ask.calls.size == done
    invariant picks == saved_deal(@weights, leave_out, numbers_given())
    invariant every at, pick in picks {
      0 <= pick < @size()
        and @weights[pick] > 0
        and not leave_out.has(pick)
        and not picks[..at].has(pick)
    }

    spec earlier = numbers_given()
    prove deck.total >= 1
    number = ask(deck.total, below)
    position = deck.position_at(number)
    proof saved_picks.deal_one_more(@weights, leave_out, earlier, number, position)
    prove numbers_given() == earlier + [number]
    deck.remove(position)
    picks.push(position)
  }

  picks
}

// The numbers that the source has given so far.
internal spec fn numbers_given() -> [Int] { ask.calls.map(call => call.result else 0) }

// Deals from raw bits. It makes each pick's number from `next_word` just as `draw_from_bits` does,
// so a source of a narrower type than u64 doesn't compile, and a stuck one makes it loop forever.
pub inline fn AliasTable.deal_from_bits<T, E>(
  self,
  count: Int,
  leave_out: [Int],
  next_word: fn() -> any Word64 fails E,
) -> List<Int> fails DealError | E {
  @deal(count, leave_out, bound => uniform.below(bound, () => next_word().word()))
}

// Whichever positions have been left out or picked, running through every number in range picks
// each of the others exactly as many times as its weight, and none of those.
pub proof fn picks_are_exact<T>(table: AliasTable<T>, gone: [Int], position: Size) {
  require position < table.size()

  spec available = available_weights(table.weights, gone)
  claim range_list(0, available.sum()).count(number => saved_pick(available, number) == position)
    == if gone.has(position) { 0 } else { table.weights[position] }

  saved_picks.count_picks(available, position, available.sum())
}

// Why a boost's arguments were refused. `not_in_table` holds the first such position in the list.
pub type BoostError = negative_percent | not_in_table(Int)

BoostError is Shown {
  fn text(self) -> Text {
    match self {
      :negative_percent => "the percentage to boost to is negative"
      :not_in_table(position) => "position {position} can't be boosted, as it isn't in the table"
    }
  }
}

// Returns a new table of the same items, in which each entry at one of `positions` counts for
// `percent` percent of its weight. An entry that's named twice is boosted once.
//
// Nothing is rounded. If a new weight wouldn't be whole, every weight is multiplied by the smallest
// whole number that makes them all whole. A total that's then zero or overflows fails as in `new`.
pub fn AliasTable.boost<T: Copy>(self, positions: [Int], percent: Int) -> AliasTable<T>
    fails BoostError | WeightError {
  spec saved = saved_weights(@weights, positions, percent)

  // It fails with the first refusal that applies, and otherwise does what saved_boost.stet says.
  claim if percent < 0 {
    fails BoostError.negative_percent
  } else if positions.find_where(position => position < 0 or position >= @size()) is some(first) {
    fails BoostError.not_in_table(position) and position == positions[first]
  } else if saved.sum() > Int.max_value() {
    fails WeightError.total_overflows
  } else if saved.sum() == 0 {
    fails WeightError.zero_total
  } else {
    succeeds and result.weights == saved and identical(result.items, @items)
  }

  // However rare an entry is, only 0 percent switches it off, and nothing switches one on.
  claim if succeeds {
    every at, weight in result.weights {
      (weight == 0) == (@weights[at] == 0 or (percent == 0 and positions.has(at)))
    }
  }

  // Each entry's chance is exactly its part of all the shares, so none gains or loses by rounding.
  spec due = shares(@weights, positions, percent)
  claim if succeeds {
    every at, weight in result.weights { weight * due.sum() == due[at] * result.total }
  }

  // A boost that asks for no change makes none. A deal depends on the weights alone.
  claim if succeeds and (percent == 100 or positions.is_empty()) {
    result.weights == @weights and result.total == @total and every column in 0..@size() {
      every height in 0..@total { result.index_at(column, height) == @index_at(column, height) }
    }
  }

  claim if percent == 100 or positions.is_empty() { never fails WeightError(_) }
  claim never panics
  claim terminates

  if percent < 0 { fail BoostError.negative_percent }
  if positions.first_where(position => not (0 <= position < @size())) is some(position) {
    fail BoostError.not_in_table(position)
  }

  proof saved_boost.nothing_is_rounded(@weights, positions, percent)
  proof saved_boost.no_boost_changes_nothing(@weights, positions, percent)
  weights = boosted_weights(@weights, positions, percent) else fail WeightError.total_overflows
  entries = List.filled_by(@size(), at => (@items[at], weights[at]))
  prove entries.map(entry => entry.1) == weights
  AliasTable.new(entries)
}
