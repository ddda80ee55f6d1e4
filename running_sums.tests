import random

test "sums agree with a scan of the weights, across blocks" (seed: Int) {
  var rng = random.new(seed), sums = RunningSums.new(0), weights = List<Int>()
  size = each(1, 63, 64, 65, 128, 200)
  for position in 0..size {
    weight = [0, 1, Int.max_value() / size][rng.below(3)]
    sums.record(position, weight, weights.sum() + weight)
    weights.push(weight)
  }

  expect sums.positive_count == weights.count(weight => weight > 0)
  for end in 0..=weights.size { expect sums.before(weights, end) == weights[..end].sum() }
}
