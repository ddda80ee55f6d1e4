import random

test "an item that's due exactly one column is heavy" {
  heavy = HeavySet.new([1, 2, 3], 6)
  expect [0, 1, 2].map(index => heavy.has(index)) == [false, true, true]
}

test "a set agrees with a scan of the weights, across blocks and gaps" (seed: Int) {
  var rng = random.new(seed)
  (size, gap) = (each(1, 63, 64, 65, 128, 300), each(1, 150))
  weights = List.filled_by(size, _ => if rng.below(gap) == 0 { rng.below(1000) } else { 1 })
  total = weights.sum()
  if total == 0 { return }  // `AliasTable.new` refuses these before it makes a set.
  heavy = HeavySet.new(weights, total)

  var count = 0, after_last: Size = 0
  for index, weight in weights {
    is_heavy = weight * size >= total
    expect heavy.has(index) == is_heavy and heavy.count_before(index) == count
    expect (((heavy.lights_in(index / 64) >> (index % 64)) & 1) == 0) == is_heavy
    if is_heavy {
      expect heavy.next(after_last) == index and heavy.next(index) == index
      count += 1
      after_last = index + 1
    }
  }

  expect heavy.size == count
}
