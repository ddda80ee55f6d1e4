import random

fn sums_of(weights: [Int]) -> RunningSums {
  var sums = RunningSums.new(weights.size)
  for position, weight in weights { sums.record(position, weight, weights[..position + 1].sum()) }
  sums
}

test "each number selects an available entry, as often as its weight" {
  weights = [2, 0, 3, 1, 1]
  sums = sums_of(weights)
  var deck = Deck.new(weights, sums, [3, 1, 3])
  expect deck.size == 3
  expect List.filled_by(deck.total, number => deck.position_at(number)) == [0, 0, 2, 2, 2, 4]

  deck.remove(2)
  expect deck.size == 2
  expect List.filled_by(deck.total, number => deck.position_at(number)) == [0, 0, 4]
}

test "a deck agrees with a scan at both ends of each entry, until it's empty" {
  size = each(1, 2, 3, 7, 8, 9, 63, 64, 65, 128, 129)
  var rng = random.new(size)
  weights = List.filled_by(size, _ => [0, 1, Int.max_value() / size][rng.below(3)])
  sums = sums_of(weights)
  var deck = Deck.new(weights, sums, [])
  var available = List.filled_by(size, position => position).filter(at => weights[at] > 0)
  loop {
    var sum = 0
    for position in available {
      expect deck.position_at(sum) == position
      sum += weights[position]
      expect deck.position_at(sum - 1) == position
    }

    expect deck.size == available.size and deck.total == sum
    if available.is_empty() { return }
    deck.remove(available.remove(rng.below(available.size)))
  }
}
