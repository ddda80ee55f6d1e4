// Lays weights out as the columns of an alias table.
//
// There's one column for each item, and every column is as tall as the total of the weights. That
// makes `size * total` cells, of which an item is due `size * weight`: a whole number, so nothing
// is rounded. An item is light if it's due less than one column, and heavy otherwise.

part lemmas/columns

import ./saved_grid { is_saved_grid, is_saved_so_far }

// The cells below `cut` belong to the item that has this column's index, and the rest to `alias`.
pub data Column { cut: Int, alias: Size }

// Returns the index of the item at a height, given this column's own index.
pub fn Column.index_at(self, own: Size, height: Int) -> Size {
  if height < @cut { own } else { @alias }
}

// Every column is well formed, and every item has exactly the cells that it's due.
pub spec fn is_exact(columns: [Column], weights: [Int], total: Int) -> Bool {
  columns.size == weights.size
    and (every column in columns { 0 <= column.cut <= total and column.alias < columns.size })
    and every item in 0..weights.size {
      columns[item].cut + cells_as_alias(columns, total, item) == due(weights, item)
    }
}

// The cells that an item has above the cuts.
pub spec fn cells_as_alias(columns: [Column], total: Int, item: Int) -> Int {
  columns.sum(column => if column.alias == item { total - column.cut } else { 0 })
}

// The cells that an item is due.
pub spec fn due(weights: [Int], item: Int) -> Int { (weights.get(item) else 0) * weights.size }

// How many cells the heavy items from `start` on are due, beyond their own columns.
pub spec fn surplus(weights: [Int], total: Int, start: Int) -> Int {
  decreases weights.size - start
  claim result >= 0
  claim if result > 0 {
    any item in start..weights.size { due(weights, item) >= total }
  }

  claim every item in start..weights.size { due(weights, item) - total <= result }

  if start >= weights.size { return 0 }
  max(due(weights, start) - total, 0) + surplus(weights, total, start + 1)
}

// How many cells the light items from `start` on leave empty in their own columns.
pub spec fn shortfall(weights: [Int], total: Int, start: Int) -> Int {
  decreases weights.size - start
  claim result >= 0

  if start >= weights.size { return 0 }
  max(total - due(weights, start), 0) + shortfall(weights, total, start + 1)
}

// Returns one column for each weight.
//
// This is the sweeping form of Walker's method, which needs no worklists. One cursor visits the
// light items, and tops up the column of each from the heavy item at a second cursor, the donor.
// Neither cursor ever goes back, so the time is linear.
pub fn lay_out(weights: [Int], total: Int) -> List<Column> {
  proved require total == weights.sum(), total >= 1, every weight in weights { weight >= 0 }
  claim is_exact(result, weights, total)
  claim is_saved_grid(result, weights, total)
  claim never panics
  claim terminates

  var columns = List.filled_by(weights.size, index => Column { cut: total, alias: index })
  proof some_item_is_heavy(weights, total)
  var donor = next_heavy(weights, total, 0)

  // The cells that the donor has yet to place, beyond those that fill its own column.
  var spare = cells_due(weights, donor) - total
  proof surplus_matches_shortfall(weights, total, 0)
  proof lights_add_no_surplus(weights, total, 0, donor)
  for index in 0..weights.size {
    invariant is_exact_so_far(columns, weights, total, index, donor, spare)
    invariant 0 <= spare <= due(weights, donor)
    invariant spare + surplus(weights, total, donor + 1) == shortfall(weights, total, index)
    invariant is_saved_so_far(columns, weights, total, index, donor)

    cells = cells_due(weights, index)
    if cells >= total { continue }
    proof saved_grid.light_is_saved(columns, weights, total, index, donor)
    columns[index] = Column { cut: Int(cells), alias: donor }
    spare -= total - cells

    // A donor that gave too much can't fill its own column, so the next donor tops that up.
    while spare < 0 {
      invariant is_exact_so_far(columns, weights, total, index + 1, donor, spare)
      invariant spare + surplus(weights, total, donor + 1) == shortfall(weights, total, index + 1)

      next = next_heavy(weights, total, donor + 1)
      proof lights_add_no_surplus(weights, total, donor + 1, next)
      column = Column { cut: Int(total + spare), alias: next }
      proof saved_grid.donor_is_saved(columns, weights, total, index + 1, donor, column)
      columns[donor] = column
      spare += cells_due(weights, next) - total
      donor = next
    }
  }

  proof saved_grid.finished_grid_is_saved(columns, weights, total, donor)
  columns
}

// This may not fit in an Int, even though the total does.
pub fn cells_due(weights: [Int], index: Size) -> i128 {
  proved require index < weights.size
  claim result == due(weights, index)

  i128(weights[index]) * weights.size
}

// Returns the first heavy item from `start` on.
fn next_heavy(weights: [Int], total: Int, start: Size) -> Size {
  proved require any item in start..weights.size { due(weights, item) >= total }
  claim start <= result < weights.size and due(weights, result) >= total
  claim every item in start..result { due(weights, item) < total }
  claim terminates

  var index = start
  while cells_due(weights, index) < total { index += 1 }

  index
}
