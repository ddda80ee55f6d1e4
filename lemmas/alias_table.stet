// Counts the cells that hold an item, first in one column and then across the table.

part of alias_table

// How many of a column's lowest `height` cells hold the item.
spec fn cells_in(columns: [Column], height: Int, column: Int, item: Int) -> Int {
  Column { cut, alias } = columns.get(column) else return 0
  (if column == item { min(cut, height) } else { 0 })
    + (if alias == item { max(height - cut, 0) } else { 0 })
}

proof fn count_one_column<T>(table: AliasTable<T>, column: Int, item: Int, top: Int) {
  require 0 <= column < table.size(), 0 <= top <= table.total
  decreases top
  claim range_list(0, top).count(height => table.index_at(column, height) == item)
    == cells_in(table.columns.unpacked, top, column, item)

  if top > 0 { count_one_column(table, column, item, top - 1) }
}

proof fn sum_columns(columns: [Column], total: Int, item: Size, end: Int) {
  require item < columns.size, 0 <= end <= columns.size
  require every column in columns { 0 <= column.cut <= total }
  decreases end
  claim range_list(0, end).sum(column => cells_in(columns, total, column, item))
    == (if item < end { columns[item].cut } else { 0 })
      + cells_as_alias(columns[..end], total, item)

  if end > 0 { sum_columns(columns, total, item, end - 1) }
}
