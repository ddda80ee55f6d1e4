// Checks each item's cells without visiting them, so that the weights can be huge.
fn expect_exact_layout(weights: [Int]) {
  total = weights.sum()
  columns = lay_out(weights, total)
  expect columns.size == weights.size

  var cells = List.filled(weights.size, i128(0))
  for index, column in columns {
    expect 0 <= column.cut <= total
    cells[index] += column.cut
    cells[column.alias] += total - column.cut
  }

  expect cells == weights.map(weight => i128(weight) * weights.size)
}

test "equal weights each fill their own column" {
  expect lay_out([2, 2], 4) == [Column { cut: 4, alias: 0 }, Column { cut: 4, alias: 1 }]
}

test "a donor that gives too much is topped up by the next" {
  expect lay_out([0, 4, 5], 9)
    == [Column { cut: 0, alias: 1 }, Column { cut: 3, alias: 2 }, Column { cut: 9, alias: 2 }]
}

test "a shortfall passes through items that are due exactly one column" {
  expect_exact_layout([0, 3, 3, 3, 6])
}

test "an item may be due more cells than an Int holds" {
  most = Int.max_value()
  expect_exact_layout([most])
  expect_exact_layout([0, most, 0])
  expect_exact_layout([1, most - 2, 1])
  expect_exact_layout([most / 2, 0, most / 2 + 1])
}

type Small = Int where 0 <= it <= 6

test "small weights, with many ties, get the cells that they're due" (weights: List<Small>) {
  if weights.sum() > 0 { expect_exact_layout(weights.map(weight => Int(weight))) }
}

test "huge weights get the cells that they're due" (numbers: List<u64>) {
  // Dividing keeps the total within an Int.
  weights = numbers.map(number => Int(number / 2) / numbers.size)
  if weights.sum() > 0 { expect_exact_layout(weights) }
}
