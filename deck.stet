// The entries that one deal still has available.
//
// A deck borrows its table's running sums, and only stores what has to be taken off them. That's a
// Fenwick tree of the removed weights, kept in a Map so that an untouched node costs nothing.
// Finding or removing an entry visits at most one node for each bit of the table's size.

import ./running_sums { RunningSums }

pub type Deck {
  weights: [Int],
  sums: read RunningSums,
  // Node `end` holds the weight that was removed from the positions `end - span(end)..end`.
  removed: Map<Int, Int>,
  // How many entries are available, and the sum of their weights.
  pub readonly size: Int,
  pub readonly total: Int,
}

// Returns a deck of the entries that have a weight above zero, and aren't left out.
pub fn Deck.new(weights: [Int], sums: read RunningSums, leave_out: [Int]) -> Deck {
  total = sums.before(weights, weights.size)
  var deck = Deck { weights, sums, removed: Map(), size: sums.positive_count, total }
  var seen = Set<Int>()
  for position in leave_out {
    if weights[position] > 0 and seen.add(position) { deck.remove(position) }
  }

  deck
}

// Returns the first position at which the running sum of the available weights exceeds `number`.
pub fn Deck.position_at(self, number: Int) -> Int {
  require 0 <= number < @total

  var position = 0, removed_before = 0
  for level in reverse 0..u64(@weights.size).bit_width() {
    end = position + (1 << level)
    if end >= @weights.size { continue }

    removed = removed_before + (@removed.get(end) else 0)
    if @sums.before(@weights, end) - removed <= number {
      position = end
      removed_before = removed
    }
  }

  position
}

// Removes an entry, which has to be available.
pub fn Deck.remove(edit self, position: Int) {
  weight = @weights[position]
  @size -= 1
  @total -= weight

  var end = position + 1
  while end < @weights.size {
    @removed.get_or_insert(end, 0) += weight
    end += span(end)
  }
}

// How many positions a node covers, which is its lowest set bit.
fn span(end: Int) -> Int { end & -end }
