// Works out a boosted table's weights, without rounding.
//
// An entry's share is its weight times its percentage, as saved_boost.stet says. The new weights
// count the shares in the largest unit that divides them all, and 100 too. So if every new weight
// is whole, the unit is 100, and the entries that aren't boosted keep their weights.

part lemmas/boost

must not panic

import ./saved_boost { makes_whole, saved_multiplier, saved_weights, shares_of }

// Returns none if a new weight is too large for an Int.
pub fn boosted_weights(weights: [Int], positions: [Int], percent: Int) -> List<Int>? {
  proved require percent >= 0, every weight in weights { weight >= 0 }
  proved require every position in positions { 0 <= position < weights.size }

  spec saved = saved_weights(weights, positions, percent)
  claim if result is some(found) {
    every weight in found { weight >= 0 }
  }

  claim if result is some(found) { found == saved } else { saved.sum() >= 1 << 63 }
  claim never panics
  claim terminates

  spec shares = shares_of(weights, positions, percent)
  var is_listed = List.filled(weights.size, false), unit = 100
  for done, position in positions {
    invariant every at, listed in is_listed { listed == positions[..done].has(at) }
    invariant is_unit(unit, shares, positions[..done])

    is_listed[position] = true
    fraction = Int(i128(weights[position]) * percent % 100)
    unit = unit.gcd(fraction)
  }

  proof unit_gives_saved_weights(unit, weights, positions, percent)
  var boosted = List<Int>()
  boosted.reserve_exact(weights.size)
  for at, weight in weights {
    invariant boosted == saved[..at]

    share = i128(weight) * if is_listed[at] { percent } else { 100 }
    prove share == shares[at]
    boosted.push(try Int.of(share / unit))
  }

  boosted
}
