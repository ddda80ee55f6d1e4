// Shows that a boost's weights are exactly in proportion to the entries' shares.

part of saved_boost

pub proof fn nothing_is_rounded(weights: [Int], positions: [Int], percent: Int) {
  spec shares = shares_of(weights, positions, percent)
  spec saved = saved_weights(weights, positions, percent)
  claim every at, weight in saved { weight * shares.sum() == shares[at] * saved.sum() }
  claim every at, weight in saved {
    (weight == 0) == (weights[at] == 0 or (percent == 0 and positions.has(at)))
  }

  spec multiplier = saved_multiplier(shares)
  sums_keep_the_ratio(saved, shares, multiplier, saved.size)
}

proof fn sums_keep_the_ratio(wholes: [Int], shares: [Int], multiplier: Int, end: Int) {
  require 0 <= end <= wholes.size == shares.size
  require every at, whole in wholes { whole * 100 == shares[at] * multiplier }
  decreases end
  claim wholes[..end].sum() * 100 == shares[..end].sum() * multiplier

  if end > 0 { sums_keep_the_ratio(wholes, shares, multiplier, end - 1) }
}

pub proof fn no_boost_changes_nothing(weights: [Int], positions: [Int], percent: Int) {
  claim if percent == 100 or positions.is_empty() {
    saved_weights(weights, positions, percent) == weights
  } by {
    prove makes_whole(1, shares_of(weights, positions, percent))
  }
}
