// A search for stating rules. saved_grid.stet and saved_boost.stet both use it, so saved seeds rely
// on its answers too.

// The first number in `0..limit` that passes a test. Proofs follow this far faster than they do
// `find_where` on a `range_list`.
pub spec fn first_below(limit: Int, passes: fn(Int) -> Bool) -> Int? {
  decreases limit
  claim if result is some(first) { 0 <= first < limit and passes(first) }
  claim every number in 0..(result else limit) { not passes(number) }

  if limit <= 0 { return none }
  if first_below(limit - 1, passes) is some(first) { return first }
  if passes(limit - 1) { limit - 1 } else { none }
}
