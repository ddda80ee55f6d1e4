// Shows that dividing by the largest unit is the same as multiplying by the smallest multiplier.

part of boost

// The unit is the greatest common divisor of 100 and the shares at these positions.
spec fn is_unit(unit: Int, shares: [Int], positions: [Int]) -> Bool {
  1 <= unit <= 100 and every divisor in 1..=100 {
    (unit % divisor == 0) == divides_all(divisor, shares, positions)
  }
}

spec fn divides_all(divisor: Int, shares: [Int], positions: [Int]) -> Bool {
  divisor >= 1
    and 100 % divisor == 0
    and every position in positions { (shares.get(position) else 0) % divisor == 0 }
}

proof fn divides_its_multiples(divisor: Int, middle: Int, share: Int) {
  require 1 <= divisor <= 100, middle >= 1, share >= 0
  claim if middle % divisor == 0 and share % middle == 0 { share % divisor == 0 }
}

// The shares that a multiplier makes whole are just the multiples of this.
spec fn unit_for(multiplier: Int) -> Int {
  twos = if multiplier % 4 == 0 { 1 } else if multiplier % 2 == 0 { 2 } else { 4 }
  if multiplier % 25 == 0 { twos } else if multiplier % 5 == 0 { 5 * twos } else { 25 * twos }
}

proof fn whole_shares_are_multiples(multiplier: Int, share: Int) {
  require 1 <= multiplier <= 100, share >= 0
  claim (share * multiplier % 100 == 0) == (share % unit_for(multiplier) == 0) by {
    cases multiplier
  }

  claim unit_for(multiplier) * multiplier >= 100
}

proof fn no_multiplier_is_smaller(unit: Int, shares: [Int], positions: [Int], multiplier: Int) {
  require is_unit(unit, shares, positions), every share in shares { share >= 0 }
  require 1 <= multiplier < 100 / unit
  claim not makes_whole(multiplier, shares)

  // A smaller multiplier would need a common divisor that's larger than the greatest.
  prove unit_for(multiplier) > unit
  prove not divides_all(unit_for(multiplier), shares, positions)
  prove every share in shares {
    (share * multiplier % 100 == 0) == (share % unit_for(multiplier) == 0)
  } by {
    whole_shares_are_multiples(multiplier, share)
  }
}

proof fn unit_gives_saved_weights(unit: Int, weights: [Int], positions: [Int], percent: Int) {
  require percent >= 0, every weight in weights { weight >= 0 }
  require is_unit(unit, shares_of(weights, positions, percent), positions)

  spec shares = shares_of(weights, positions, percent)
  claim every at, weight in saved_weights(weights, positions, percent) {
    weight == shares[at] / unit >= 0
  }

  prove divides_all(unit, shares, positions)

  // Multiplying by `100 / unit` and dividing by 100 is the same as dividing by the unit.
  prove every share in shares { share * (100 / unit) == share / unit * 100 } by {
    divides_its_multiples(unit, 100, share)
  }

  prove makes_whole(100 / unit, shares)
  prove every multiplier in 1..100 / unit { not makes_whole(multiplier, shares) } by {
    no_multiplier_is_smaller(unit, shares, positions, multiplier)
  }
}
