// The entries that one deal still has available.
//
// A deck borrows its table's running sums, and only stores what has to be taken off them. That's a
// Fenwick tree of the removed weights, kept in a Map so that an untouched node costs nothing.
// Finding or removing an entry visits at most one node for each bit of the table's size.

part lemmas/deck

must not panic

import ./running_sums { RunningSums }
import ./saved_picks { available_weights, is_pick }

pub type Deck {
  pub readonly weights: [Int],
  sums: read RunningSums,
  // Node `end` holds the weight that was removed from the positions `end - span(end)..end`.
  removed: Map<Int, Int>,
  // How many entries are available, and the sum of their weights.
  pub readonly size: Size,
  pub readonly total: Int,
  // The weight of each entry that's available, and zero for the others.
  pub readonly available: ProofOnly<List<Int>>,
}
  claim @sums.describes(@weights) and is_part_of(@available, @weights)
  claim is_tree(@removed, @weights, @available)
  claim @size == @available.count(weight => weight > 0) and @total == @available.sum()
  claim @size <= @total

// Returns a deck of the entries that have a weight above zero, and aren't left out.
pub fn Deck.new(weights: [Int], sums: read RunningSums, leave_out: [Int]) -> Deck {
  proved require sums.describes(weights)
  proved require every position in leave_out { 0 <= position < weights.size }
  claim result.weights == weights and result.available == available_weights(weights, leave_out)
  claim never panics
  claim terminates

  total = sums.before(weights, weights.size)
  var deck = Deck {
    weights,
    sums,
    removed: Map(),
    size: sums.positive_count,
    total,
    available: proof_only(weights),
  }

  var seen = Set<Int>()
  for at, position in leave_out {
    invariant deck.weights == weights
      and deck.available == available_weights(weights, leave_out[..at])
    invariant every other, weight in weights {
      seen.has(other) == (deck.available[other] != weight)
    }

    if weights[position] > 0 and seen.add(position) { deck.remove(position) }
  }

  deck
}

// Returns the first position at which the running sum of the available weights exceeds `number`.
pub fn Deck.position_at(self, number: Int) -> Int {
  require 0 <= number < @total
  claim is_pick(@available, number, result) and @available[result] > 0
  claim never panics
  claim terminates

  var position = 0, removed_before = 0
  for level in reverse 0..u64(@weights.size).bit_width() {
    invariant 0 <= position < @weights.size and is_aligned(position, level)
    invariant removed_before == removed_up_to(@weights, @available, position)
    invariant @available[..position].sum() <= number
    invariant number < @available[..min(position + (1 << level), @weights.size)].sum()

    proof step_down(position, level)
    end = position + (1 << level)
    if end >= @weights.size { continue }

    proof sums_are_bounded(@weights, @available, end)
    removed = removed_before + (@removed.get(end) else 0)
    if @sums.before(@weights, end) - removed <= number {
      position = end
      removed_before = removed
    }
  }

  position
}

// Removes an entry, which has to be available.
pub fn Deck.remove(edit self, position: Int) {
  proved require 0 <= position < @available.size, @available[position] > 0
  claim @weights == old @weights and @available == (old @available).with_item_at(position, 0)

  // A project that trusts the package needs this to see that a pick's bound is above zero.
  claim @size == old @size - 1
  claim never panics
  claim terminates

  proof removal_adds_to_later_sums(@weights, @available, position)
  @available = proof_only(@available.with_item_at(position, 0))
  weight = @weights[position]
  @size -= 1
  @total -= weight

  var end = position + 1
  while end < @weights.size {
    invariant start_of(end) <= position < end
    invariant every node in 1..@weights.size {
      (@removed.get(node) else 0)
        == ((old @removed).get(node) else 0)
          + if start_of(node) <= position < node < end { weight } else { 0 }
    }

    decreases @weights.size - end

    proof sums_are_bounded(@weights, @available, end)
    proof sums_are_bounded(@weights, @available, start_of(end))
    proof step_up(end)
    prove every other in end + 1..2 * end - start_of(end) { start_of(other) >= end } by {
      step_over(end, other)
    }

    @removed.get_or_insert(end, 0) += weight
    end += span(end)
  }
}

// How many positions a node covers, which is its lowest set bit.
fn span(end: Int) -> Int {
  require end >= 1
  claim result == end - start_of(end)

  end & -end
}
