// Says which entry each pick of a deal selects, in terms of the weights alone. Saved seeds rely on
// this, so it must never change. Claims show that the code agrees with it.

part lemmas/saved_picks

// The weights, with a zero at each position that's been left out or picked.
pub spec fn available_weights(weights: [Int], gone: [Int]) -> [Int] {
  claim result.size == weights.size
  claim every at, weight in result {
    weight == if gone.has(at) { 0 } else { weights[at] }
  }

  range_list(0, weights.size).map(at => if gone.has(at) { 0 } else { weights[at] })
}

// The running sum exceeds the number at this position, and didn't before it.
pub spec fn is_pick(available: [Int], number: Int, position: Int) -> Bool {
  0 <= position < available.size
    and available[..position].sum() <= number < available[..position + 1].sum()
}

// The first position at which the running sum exceeds the number.
pub spec fn saved_pick(available: [Int], number: Int) -> Int {
  opaque

  range_list(0, available.size).find_where(at => available[..at + 1].sum() > number)
    else available.size
}

// The positions that some numbers deal, in order.
pub spec fn saved_deal(weights: [Int], leave_out: [Int], numbers: [Int]) -> [Int] {
  claim result.size == numbers.size

  number = numbers.last() else return []
  earlier = saved_deal(weights, leave_out, numbers[..numbers.size - 1])
  earlier + [saved_pick(available_weights(weights, leave_out + earlier), number)]
}

// What the next number has to be below, after these.
pub spec fn saved_bound(weights: [Int], leave_out: [Int], numbers: [Int]) -> Int {
  available_weights(weights, leave_out + saved_deal(weights, leave_out, numbers)).sum()
}
