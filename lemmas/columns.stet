// Why the sweep is exact. The heavy items' surplus equals the light items' shortfall, and each step
// takes the same from both. So a donor is always found, and nothing is spare at the end.

part of columns

// The state of the sweep. The light items before `index` and the heavy ones before `donor` have all
// their cells, the donor has all but `spare`, and the rest have only their own uncut columns.
pub spec fn is_exact_so_far(
  columns: [Column],
  weights: [Int],
  total: Int,
  index: Int,
  donor: Int,
  spare: Int,
) -> Bool {
  columns.size == weights.size
    and 0 <= donor < weights.size
    and due(weights, donor) >= total
    and (every column in columns { 0 <= column.cut <= total and column.alias < columns.size })
    and every item in 0..weights.size {
      if item < (if due(weights, item) < total { index } else { donor }) {
        columns[item].cut + cells_as_alias(columns, total, item) == due(weights, item)
      } else if item == donor {
        columns[item].cut == total
          and total + spare + cells_as_alias(columns, total, item) == due(weights, item)
      } else {
        columns[item].cut == total and cells_as_alias(columns, total, item) == 0
      }
    }
}

// When `start` is 0 and `total` is the sum, the right side is 0, so the two are equal.
pub proof fn surplus_matches_shortfall(weights: [Int], total: Int, start: Int) {
  require 0 <= start <= weights.size
  decreases weights.size - start
  claim surplus(weights, total, start) - shortfall(weights, total, start)
    == weights[start..].sum() * weights.size - total * (weights.size - start)

  if start < weights.size { surplus_matches_shortfall(weights, total, start + 1) }
}

pub proof fn some_item_is_heavy(weights: [Int], total: Int) {
  require total == weights.sum(), total >= 1
  claim any item in 0..weights.size { due(weights, item) >= total }

  surplus_matches_shortfall(weights, total, 0)
}

pub proof fn lights_add_no_surplus(weights: [Int], total: Int, start: Int, end: Int) {
  require start <= end <= weights.size, every item in start..end { due(weights, item) < total }
  decreases end - start
  claim surplus(weights, total, start) == surplus(weights, total, end)

  if start < end { lights_add_no_surplus(weights, total, start + 1, end) }
}

pub proof fn heavies_add_no_shortfall(weights: [Int], total: Int, start: Int, end: Int) {
  require start <= end <= weights.size, every item in start..end { due(weights, item) >= total }
  decreases end - start
  claim shortfall(weights, total, start) == shortfall(weights, total, end)

  if start < end { heavies_add_no_shortfall(weights, total, start + 1, end) }
}

// Topping up a light item's column keeps the sweep exact so far.
pub proof fn top_up_light(
  columns: [Column],
  weights: [Int],
  total: Int,
  index: Size,
  donor: Size,
  spare: Int,
) {
  require is_exact_so_far(columns, weights, total, index, donor, spare)
  require index < weights.size, 0 <= due(weights, index) < total <= Int.max_value()

  spec column = Column { cut: due(weights, index), alias: donor }
  spec after = columns.with_item_at(index, column)
  claim is_exact_so_far(after, weights, total, index + 1, donor, spare - (total - column.cut))
}
