// Why a sweep makes the saved grid. There's a lemma for each of its steps, which both sweeps use.

part of saved_grid

// The state of a sweep. The light items before `index` and the heavy ones before `donor` have their
// saved columns. The earlier donors have run out, and this one hadn't before the last light item.
pub spec fn is_saved_so_far(
  grid: [Column],
  weights: [Int],
  total: Int,
  index: Int,
  donor: Int,
) -> Bool {
  opaque

  (every item, column in grid {
    if item < (if due(weights, item) < total { index } else { donor }) {
      is_saved_column(column, weights, total, item)
    }
  })
    and (every earlier in 0..donor {
      if due(weights, earlier) >= total {
        surplus(weights, total, earlier + 1) > shortfall(weights, total, index)
      }
    })
    and (every end in 0..index {
      shortfall(weights, total, end) >= surplus(weights, total, donor + 1)
    })
}

pub proof fn light_is_saved(grid: [Column], weights: [Int], total: Int, index: Size, donor: Size) {
  require grid.size == weights.size, index < weights.size, donor < weights.size
  require is_saved_so_far(grid, weights, total, index, donor)
  require 0 <= due(weights, index) < total <= Int.max_value(), due(weights, donor) >= total
  require surplus(weights, total, donor + 1) <= shortfall(weights, total, index)

  spec after = grid.with_item_at(index, Column { cut: due(weights, index), alias: donor })
  claim is_saved_so_far(after, weights, total, index + 1, donor)
}

pub proof fn donor_is_saved(
  grid: [Column],
  weights: [Int],
  total: Int,
  index: Int,
  donor: Size,
  column: Column,
) {
  require grid.size == weights.size, 0 <= index <= weights.size, donor < column.alias < weights.size
  require is_saved_so_far(grid, weights, total, index, donor)
  require due(weights, donor) >= total, due(weights, column.alias) >= total
  require every item in donor + 1..column.alias { due(weights, item) < total }
  require column.cut < total
  require total - column.cut
    == surplus(weights, total, donor + 1) - shortfall(weights, total, index)
  claim is_saved_so_far(grid.with_item_at(donor, column), weights, total, index, column.alias)

  columns.lights_add_no_surplus(weights, total, donor + 1, column.alias)
}

pub proof fn skipping_is_saved(
  grid: [Column],
  weights: [Int],
  total: Int,
  start: Int,
  end: Int,
  donor: Int,
) {
  require is_saved_so_far(grid, weights, total, start, donor)
  require 0 <= start <= end <= weights.size,
    every item in start..end { due(weights, item) >= total }
  require surplus(weights, total, donor + 1) <= shortfall(weights, total, start)
  decreases end - start
  claim is_saved_so_far(grid, weights, total, end, donor)

  if start < end {
    skipping_is_saved(grid, weights, total, start + 1, end, donor)
  }
}

pub proof fn finished_grid_is_saved(grid: [Column], weights: [Int], total: Int, donor: Size) {
  require grid.size == weights.size,
    is_saved_so_far(grid, weights, total, weights.size, donor),
    surplus(weights, total, donor + 1) == 0
  require every item in donor..weights.size {
    if due(weights, item) >= total { grid[item].cut == total }
  }

  claim is_saved_grid(grid, weights, total)
}
