// Draws one item from two numbers, and shows that its odds are exact.

part of alias_table

// Draws an item. `below(bound)` has to return a uniform random number in `0..bound`. It's called
// exactly twice, with `size()` and then with `total`, so a seeded generator repeats its draws.
pub fn AliasTable.draw<T, E>(self, below: fn(Int) -> Int fails E) -> read T fails E {
  // It asks for a column and then a height, and returns the item there. It only fails if the source
  // does. The source is let off, so that it may draw from a table itself.
  claim before ask(bound) {
    ask never failed and bound == if ask never called { @size() } else { @total }
  } except [below]

  claim if succeeds {
    ask.calls.map(call => call.result) is [some(column), some(height)]
      and identical(result, @item_at(column, height))
  } else {
    ask failed _
  } except [below]

  column = ask(@size(), below)
  height = ask(@total, below)
  @item_at(column, height)
}

// Returns the item that two numbers select. The probabilities are exact if they're independent,
// with `column` uniform in `0..size()` and `height` uniform in `0..total`.
pub fn AliasTable.item_at(self, column: Int, height: Int) -> read T {
  require 0 <= column < @size(), 0 <= height < @total
  claim identical(result, @items[@index_at(column, height)])
  claim never panics
  claim terminates

  // Often this is the answer, and then its wait for memory overlaps the column's.
  @items.prefetch(column)
  @items[@index_at(column, height)]
}

// Like `item_at`, but returns the item's index in `items`.
pub fn AliasTable.index_at(self, column: Int, height: Int) -> Size {
  require 0 <= column < @size(), 0 <= height < @total
  claim result == @columns.unpacked[column].index_at(column, height)
  claim result == saved_index_at(@weights, @total, column, height)
  claim result < @size() and @weights[result] > 0
  claim never panics
  claim terminates

  if @columns.quick_index_at(column, height) is some(index) { return index }
  @columns.unpack(@weights, @total, column).index_at(column, height)
}

// Running through every pair of numbers selects each item exactly in proportion to its weight:
// `weight * size()` times out of `total * size()`.
pub proof fn draws_are_exact<T>(table: AliasTable<T>, index: Size) {
  require index < table.size()
  claim range_list(0, table.size()).sum(column => {
    range_list(0, table.total).count(height => table.index_at(column, height) == index)
  }) == table.weights[index] * table.size()

  spec columns = table.columns.unpacked
  prove every column in 0..table.size() {
    range_list(0, table.total).count(height => table.index_at(column, height) == index)
      == cells_in(columns, table.total, column, index)
  } by {
    count_one_column(table, column, index, table.total)
  }

  sum_columns(columns, table.total, index, table.size())
}
