// Lays weights out as the columns of an alias table.
//
// There's one column for each item, and every column is as tall as the total of the weights. That
// makes `size * total` cells, of which an item is due `size * weight`: a whole number, so nothing
// is rounded. An item is light if it's due less than one column, and heavy otherwise.

// The cells below `cut` belong to the item that has this column's index, and the rest to `alias`.
pub data Column { cut: Int, alias: Size }

// Returns columns in which every item has exactly the cells that it's due.
//
// This is the sweeping form of Walker's method, which needs no worklists. One cursor visits the
// light items, and tops up the column of each from the heavy item at a second cursor, the donor.
// Neither cursor ever goes back, so the time is linear.
pub fn lay_out(weights: [Int], total: Int) -> List<Column> {
  var columns = List.filled_by(weights.size, index => Column { cut: total, alias: index })
  var donor = next_heavy(weights, total, 0)

  // The cells that the donor has yet to place, beyond those that fill its own column.
  var spare = cells_due(weights, donor) - total
  for index in 0..weights.size {
    due = cells_due(weights, index)
    if due >= total { continue }
    columns[index] = Column { cut: Int(due), alias: donor }
    spare -= total - due

    // A donor that gave too much can't fill its own column, so the next donor tops that up.
    while spare < 0 {
      next = next_heavy(weights, total, donor + 1)
      columns[donor] = Column { cut: Int(total + spare), alias: next }
      spare += cells_due(weights, next) - total
      donor = next
    }
  }

  columns
}

// This may not fit in an Int, even though the total does.
fn cells_due(weights: [Int], index: Size) -> i128 { i128(weights[index]) * weights.size }

// Returns the first heavy item from `start` on. There has to be one.
fn next_heavy(weights: [Int], total: Int, start: Size) -> Size {
  var index = start
  while cells_due(weights, index) < total { index += 1 }
  index
}
