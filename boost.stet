// Works out a boosted table's weights, without rounding.
//
// A weight times its percentage is a whole number of hundredths. The new weights count those in the
// largest unit that divides them all, and 100 too. So if every new weight is whole, the unit is 100
// hundredths, and the entries that aren't boosted keep their weights.

must not panic

// Returns none if a new weight is too large for an Int.
pub fn boosted_weights(weights: [Int], positions: [Int], percent: Int) -> List<Int>? {
  proved require percent >= 0, every weight in weights { weight >= 0 }
  proved require every position in positions { 0 <= position < weights.size }

  var is_listed = List.filled(weights.size, false), unit = 100
  for position in positions {
    is_listed[position] = true
    unit = unit.gcd(Int(i128(weights[position]) * percent % unit))
  }

  var boosted = List<Int>()
  boosted.reserve_exact(weights.size)
  for at, weight in weights {
    hundredths = i128(weight) * if is_listed[at] { percent } else { 100 }
    boosted.push(try Int.of(hundredths / unit))
  }

  boosted
}
