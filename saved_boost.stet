// Says which weights a boost gives. Saved seeds rely on this, since a table's draws and deals
// depend on its very weights, so it must never change. Claims show that the code agrees with it.

part lemmas/saved_boost

import ./saved_grid { first_below }

// What each entry counts for after a boost, in hundredths.
pub spec fn shares(weights: [Int], positions: [Int], percent: Int) -> [Int] {
  claim result.size == weights.size
  claim every at, share in result {
    share == weights[at] * if positions.has(at) { percent } else { 100 }
  }

  range_list(0, weights.size).map(at => weights[at] * if positions.has(at) { percent } else { 100 })
}

// Multiplying by this leaves no fraction in any of the amounts.
pub spec fn makes_whole(multiplier: Int, hundredths: [Int]) -> Bool {
  multiplier >= 1 and every amount in hundredths { amount * multiplier % 100 == 0 }
}

// The smallest number that makes all the amounts whole. 100 always does.
pub spec fn saved_multiplier(hundredths: [Int]) -> Int {
  first_below(100, multiplier => makes_whole(multiplier, hundredths)) else 100
}

// The new weights, however large they are.
pub spec fn saved_weights(weights: [Int], positions: [Int], percent: Int) -> [Int] {
  hundredths = shares(weights, positions, percent)
  multiplier = saved_multiplier(hundredths)
  hundredths.map(amount => amount * multiplier / 100)
}
