// Says which weights a boost gives. Saved seeds rely on this, since a table's draws and deals
// depend on its very weights, so it must never change. Claims show that the code agrees with it.

part lemmas/saved_boost

import ./search { first_below }

// An entry's share is its weight times its percentage, so it's what the entry counts for after a
// boost, in hundredths. The percentage is 100 for an entry that isn't boosted.
pub spec fn shares_of(weights: [Int], positions: [Int], percent: Int) -> [Int] {
  claim result.size == weights.size
  claim every at, share in result {
    share == weights[at] * if positions.has(at) { percent } else { 100 }
  }

  range_list(0, weights.size).map(at => weights[at] * if positions.has(at) { percent } else { 100 })
}

// Multiplying by this makes every share a whole weight, which is a multiple of 100.
pub spec fn makes_whole(multiplier: Int, shares: [Int]) -> Bool {
  multiplier >= 1 and every share in shares { share * multiplier % 100 == 0 }
}

// The smallest number that makes all the shares whole. 100 always does.
pub spec fn saved_multiplier(shares: [Int]) -> Int {
  first_below(100, multiplier => makes_whole(multiplier, shares)) else 100
}

// The new weights, however large they are.
pub spec fn saved_weights(weights: [Int], positions: [Int], percent: Int) -> [Int] {
  shares = shares_of(weights, positions, percent)
  multiplier = saved_multiplier(shares)
  shares.map(share => share * multiplier / 100)
}
