// Says which entry each pick of a deal selects, in terms of the weights alone. Saved seeds rely on
// this, so it must never change. Claims show that the code agrees with it.

// The weights, with a zero at each position that's been left out or picked.
pub spec fn available_weights(weights: [Int], gone: [Int]) -> [Int] {
  claim result.size == weights.size
  claim every at, weight in result {
    weight == if gone.has(at) { 0 } else { weights[at] }
  }

  range_list(0, weights.size).map(at => if gone.has(at) { 0 } else { weights[at] })
}

// The running sum exceeds the number at this position, and didn't before it.
pub spec fn is_pick(available: [Int], number: Int, position: Int) -> Bool {
  0 <= position < available.size
    and available[..position].sum() <= number < available[..position + 1].sum()
}
