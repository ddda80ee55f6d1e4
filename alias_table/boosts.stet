// Makes a new table in which some entries count for a percentage of their weights.

part of alias_table

// Why a boost's arguments were refused. `not_in_table` holds the first such position in the list.
pub type BoostError = negative_percent | not_in_table(Int)

BoostError is Shown {
  fn text(self) -> Text {
    match self {
      :negative_percent => "the percentage to boost to is negative"
      :not_in_table(position) => "position {position} can't be boosted, as it isn't in the table"
    }
  }
}

// Returns a new table of the same items, in which each entry at one of `positions` counts for
// `percent` percent of its weight. An entry that's named twice is boosted once.
//
// Nothing is rounded. If a new weight wouldn't be whole, every weight is multiplied by the smallest
// whole number that makes them all whole. A total that's then zero or overflows fails as in `new`.
pub fn AliasTable.boost<T: Copy>(self, positions: [Int], percent: Int) -> AliasTable<T>
    fails BoostError | WeightError {
  spec saved = saved_weights(@weights, positions, percent)

  // It fails with the first refusal that applies, and otherwise does what saved_boost.stet says.
  claim if percent < 0 {
    fails BoostError.negative_percent
  } else if positions.find_where(position => position < 0 or position >= @size()) is some(first) {
    fails BoostError.not_in_table(position) and position == positions[first]
  } else if saved.sum() > Int.max_value() {
    fails WeightError.total_overflows
  } else if saved.sum() == 0 {
    fails WeightError.zero_total
  } else {
    succeeds and result.weights == saved and identical(result.items, @items)
  }

  // However rare an entry is, only 0 percent switches it off, and nothing switches one on.
  claim if succeeds {
    every at, weight in result.weights {
      (weight == 0) == (@weights[at] == 0 or (percent == 0 and positions.has(at)))
    }
  }

  // Each entry's chance is exactly its part of all the shares, so none gains or loses by rounding.
  spec shares = shares_of(@weights, positions, percent)
  claim if succeeds {
    every at, weight in result.weights { weight * shares.sum() == shares[at] * result.total }
  }

  // A boost that asks for no change makes none. A deal depends on the weights alone.
  claim if succeeds and (percent == 100 or positions.is_empty()) {
    result.weights == @weights and result.total == @total and every column in 0..@size() {
      every height in 0..@total { result.index_at(column, height) == @index_at(column, height) }
    }
  }

  claim if percent == 100 or positions.is_empty() { never fails WeightError(_) }
  claim never panics
  claim terminates

  if percent < 0 { fail BoostError.negative_percent }
  if @first_not_in_table(positions) is some(position) { fail BoostError.not_in_table(position) }

  proof saved_boost.nothing_is_rounded(@weights, positions, percent)
  proof saved_boost.no_boost_changes_nothing(@weights, positions, percent)
  weights = boosted_weights(@weights, positions, percent) else fail WeightError.total_overflows
  entries = List.filled_by(@size(), at => (@items[at], weights[at]))
  prove entries.map(entry => entry.1) == weights
  AliasTable.new(entries)
}
