// Shows that dividing by the largest unit is the same as multiplying by the smallest multiplier.

part of boost

// The unit is the greatest common divisor of 100 and the amounts at these positions.
spec fn is_unit(unit: Int, amounts: [Int], positions: [Int]) -> Bool {
  1 <= unit <= 100 and every divisor in 1..=100 {
    (unit % divisor == 0) == divides_all(divisor, amounts, positions)
  }
}

spec fn divides_all(divisor: Int, amounts: [Int], positions: [Int]) -> Bool {
  divisor >= 1
    and 100 % divisor == 0
    and every position in positions { (amounts.get(position) else 0) % divisor == 0 }
}

proof fn divides_its_multiples(divisor: Int, middle: Int, amount: Int) {
  require 1 <= divisor <= 100, middle >= 1, amount >= 0
  claim if middle % divisor == 0 and amount % middle == 0 { amount % divisor == 0 }
}

// The amounts that a multiplier makes whole are just the multiples of this.
spec fn unit_for(multiplier: Int) -> Int {
  twos = if multiplier % 4 == 0 { 1 } else if multiplier % 2 == 0 { 2 } else { 4 }
  if multiplier % 25 == 0 { twos } else if multiplier % 5 == 0 { 5 * twos } else { 25 * twos }
}

proof fn whole_amounts_are_multiples(multiplier: Int, amount: Int) {
  require 1 <= multiplier <= 100, amount >= 0
  claim (amount * multiplier % 100 == 0) == (amount % unit_for(multiplier) == 0) by {
    cases multiplier
  }

  claim unit_for(multiplier) * multiplier >= 100
}

proof fn no_multiplier_is_smaller(unit: Int, amounts: [Int], positions: [Int], multiplier: Int) {
  require is_unit(unit, amounts, positions), every amount in amounts { amount >= 0 }
  require 1 <= multiplier < 100 / unit
  claim not makes_whole(multiplier, amounts)

  // A smaller multiplier would need a common divisor that's larger than the greatest.
  prove unit_for(multiplier) > unit
  prove not divides_all(unit_for(multiplier), amounts, positions)
  prove every amount in amounts {
    (amount * multiplier % 100 == 0) == (amount % unit_for(multiplier) == 0)
  } by {
    whole_amounts_are_multiples(multiplier, amount)
  }
}

proof fn unit_gives_saved_weights(unit: Int, weights: [Int], positions: [Int], percent: Int) {
  require percent >= 0, every weight in weights { weight >= 0 }
  require is_unit(unit, shares(weights, positions, percent), positions)

  spec amounts = shares(weights, positions, percent)
  claim every at, weight in saved_weights(weights, positions, percent) {
    weight == amounts[at] / unit >= 0
  }

  prove divides_all(unit, amounts, positions)

  // Multiplying by `100 / unit` and dividing by 100 is the same as dividing by the unit.
  prove every amount in amounts { amount * (100 / unit) == amount / unit * 100 } by {
    divides_its_multiples(unit, 100, amount)
  }

  prove makes_whole(100 / unit, amounts)
  prove every multiplier in 1..100 / unit { not makes_whole(multiplier, amounts) } by {
    no_multiplier_is_smaller(unit, amounts, positions, multiplier)
  }
}
