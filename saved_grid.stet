// Says which item is in each cell of a table's grid, in terms of the weights alone. Saved seeds
// rely on this, so it must never change. Claims show that the code agrees with it.
//
// The light items leave room in their columns, and the heavy items have a surplus that's just as
// large. Both are used up in the order of the entries. So the amounts that are still to come tell
// which heavy item is giving its cells away when a light item's turn comes.

part lemmas/saved_grid

import ./columns { Column, due, shortfall, surplus }
import ./search { first_below }

// The index of the item in a cell.
pub spec fn saved_index_at(weights: [Int], total: Int, column: Int, height: Int) -> Int {
  if height < saved_cut(weights, total, column) {
    column
  } else {
    saved_alias(weights, total, column)
  }
}

// How many cells, from the bottom of an item's own column, hold that item.
pub spec fn saved_cut(weights: [Int], total: Int, item: Int) -> Int {
  opaque

  if due(weights, item) < total { return due(weights, item) }

  // A heavy item tops up columns until it has given more than its surplus, and the difference comes
  // out of its own column. That's the later items' surplus, less the room that's left by then.
  later = surplus(weights, total, item + 1)
  end = first_below(weights.size + 1, end => shortfall(weights, total, end) < later)
    else return total
  total - (later - shortfall(weights, total, end))
}

// The item that's in the rest of that column. For a light item, it's the first heavy one that
// hasn't given more than its surplus yet. For a heavy item, it's the next heavy one.
pub spec fn saved_alias(weights: [Int], total: Int, item: Int) -> Int {
  opaque

  first_below(weights.size, donor => {
    due(weights, donor) >= total
      and if due(weights, item) < total {
        surplus(weights, total, donor + 1) <= shortfall(weights, total, item)
      } else {
        donor > item
      }
  }) else item
}

pub spec fn is_saved_column(column: Column, weights: [Int], total: Int, item: Int) -> Bool {
  column.cut == saved_cut(weights, total, item)
    and (column.cut == total or column.alias == saved_alias(weights, total, item))
}

pub spec fn is_saved_grid(grid: [Column], weights: [Int], total: Int) -> Bool {
  every item, column in grid { is_saved_column(column, weights, total, item) }
}
