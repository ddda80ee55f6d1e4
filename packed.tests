import random

// Checks that every column unpacks as the plain one, and that no quick answer is wrong.
fn expect_plain_columns(weights: [Int], max_size: Size = max_rounded_size) {
  total = weights.sum()
  packed = pack(weights, total, max_size)
  for index, column in lay_out(weights, total) {
    expect packed.unpack(weights, total, index) == column
    for height in [0, column.cut - 1, column.cut, total - 1] {
      if 0 <= height < total and packed.quick_index_at(index, height) is some(found) {
        expect found == if height < column.cut { index } else { column.alias }
      }
    }
  }
}

type Small = Int where 0 <= it <= 6

test "small weights, with many ties, unpack as the plain columns" (weights: List<Small>) {
  scale = each(1, 1 << 40)
  if weights.sum() > 0 { expect_plain_columns(weights.map(weight => weight * scale)) }
}

test "huge weights unpack as the plain columns" (numbers: List<u64>) {
  // Dividing keeps the total within an Int.
  weights = numbers.map(number => Int(number / 2) / numbers.size)
  if weights.sum() > 0 { expect_plain_columns(weights) }
}

test "the largest total unpacks as the plain columns" {
  most = Int.max_value()
  expect_plain_columns([most])
  expect_plain_columns([0, most, 0])
  expect_plain_columns([1, most - 2, 1])
  expect_plain_columns([most / 2, 0, most / 2 + 1])
}

test "a table is small up to 256 items and a total of 2^23 - 1" {
  (size, total) = (each(256, 257), each(max_small_total, max_small_total + 1))
  weights = List.filled(size - 1, 1) + [total - (size - 1)]
  expect (pack(weights, total).rest is none) == (size == 256 and total == max_small_total)
  expect_plain_columns(weights)
}

test "a table that's too large to pack keeps its plain columns" {
  weights = [1, 3, 0, 4, 2]
  expect pack(weights, 10, max_size: 5).rest is none
  expect pack(weights, 10, max_size: 4).rest is some(rest) and rest.value is :plain(_)
  expect_plain_columns(weights, max_size: 4)
}

test "the largest alias and the largest cut fit in one word" {
  format = Format.new(max_rounded_size, Int.max_value())
  expect format.word(Int.max_value(), 0) == 0xff00_0000
  expect format.word(0, max_rounded_size - 1) == 0x00ff_ffff
}

test "rounded words settle every draw if the total is small" {
  packed = pack(List.filled(300, 0) + [1, 2], 3)
  for column in 0..302 {
    expect [0, 1, 2].all(height => packed.quick_index_at(column, height) is not none)
  }
}

test "rounded words settle draws that aren't beside a cut" {
  var rng = random.new(1)
  weights = List.filled_by(1000, _ => rng.below(1 << 50))
  total = weights.sum()
  packed = pack(weights, total)
  for column in 0..1000 {
    expect packed.quick_index_at(column, rng.below(total)) is not none
  }
}
