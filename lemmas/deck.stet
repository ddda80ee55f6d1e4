// What a deck's tree holds, and which of its nodes cover a position.

part of deck

// Each entry has either its whole weight or none.
spec fn is_part_of(available: [Int], weights: [Int]) -> Bool {
  available.size == weights.size and every at, weight in weights {
    weight >= 0 and (available[at] == weight or available[at] == 0)
  }
}

// The weight that's been removed from the positions before `end`.
spec fn removed_up_to(weights: [Int], available: [Int], end: Int) -> Int {
  if not (0 <= end <= weights.size == available.size) { return 0 }
  weights[..end].sum() - available[..end].sum()
}

// The first position that a node covers.
spec fn start_of(end: Int) -> Int {
  opaque

  claim if 1 <= end < 1 << 63 { 0 <= result < end }

  if 1 <= end < 1 << 63 { end - (end & -end) } else { 0 }
}

spec fn is_tree(removed: Map<Int, Int>, weights: [Int], available: [Int]) -> Bool {
  every end in 1..weights.size {
    (removed.get(end) else 0)
      == removed_up_to(weights, available, end) - removed_up_to(weights, available, start_of(end))
  }
}

proof fn sums_are_bounded(weights: [Int], available: [Int], end: Int) {
  require is_part_of(available, weights), 0 <= end <= weights.size
  claim 0 <= removed_up_to(weights, available, end) <= weights[..end].sum() <= weights.sum()
}

proof fn removal_adds_to_later_sums(weights: [Int], available: [Int], position: Int) {
  require 0 <= position < weights.size == available.size
  claim every end in 0..=weights.size {
    removed_up_to(weights, available.with_item_at(position, 0), end)
      == removed_up_to(weights, available, end)
        + if position < end { available[position] } else { 0 }
  }
}

// The lemmas from here on are about a position's bits, so they need limits that keep it in an Int.
// Those rule out no table, since no list in Stet has more than 2^56 items. So a search starts at
// level 56 at most, and `is_aligned` allows for one level above that, and for a step up to 2^57.

// A step down the tree reaches the node that starts at the current position.
proof fn step_down(position: Int, level: Int) {
  require 0 <= position <= 1 << 56, 0 <= level <= 56, is_aligned(position, level + 1)
  claim start_of(position + (1 << level)) == position
  claim is_aligned(position, level) and is_aligned(position + (1 << level), level)
}

spec fn is_aligned(position: Int, level: Int) -> Bool {
  0 <= level <= 57 and 0 <= position <= 1 << 57 and (position & ((1 << level) - 1)) == 0
}

// A step up the tree reaches a node that covers all that this one does.
proof fn step_up(end: Int) {
  require 1 <= end <= 1 << 56
  claim start_of(2 * end - start_of(end)) <= start_of(end)
}

// The nodes that it steps over cover none of that.
proof fn step_over(end: Int, other: Int) {
  require 1 <= end <= 1 << 56, end < other < 2 * end - start_of(end)
  claim start_of(other) >= end
}
