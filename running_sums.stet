// What a deal needs to know about a table's weights, so that it never has to walk them.

must not panic

// Keeping every running sum would take 8 bytes for each entry, so only one is kept for each block.
const block_size = 64

pub type RunningSums {
  // The running sum at the end of each whole block.
  block_ends: List<Int>,
  // How many of the weights are above zero.
  pub readonly positive_count: Int,
}

// These are the sums of just these weights. With `Int.max_value()` as the limit, a user's project
// couldn't prove `must not panic` of a deal.
pub spec fn RunningSums.describes(self, weights: [Int]) -> Bool {
  (every weight in weights { weight >= 0 })
    and weights.sum() < 1 << 63
    and @positive_count == weights.count(weight => weight > 0)
    and @block_ends.size == weights.size / block_size
    and every block, sum in @block_ends { sum == weights[..(block + 1) * block_size].sum() }
}

// Returns the sums of no weights, with room for `capacity` of them.
pub fn RunningSums.new(capacity: Size) -> RunningSums {
  // The next claim implies this one, but a build only uses simple claims to remove guards. Without
  // this, `record`'s `require` would be tested for every entry of a table.
  claim result.positive_count == 0
  claim result.describes([])

  var block_ends = List<Int>()
  block_ends.reserve_exact(capacity / block_size)
  RunningSums { block_ends, positive_count: 0 }
}

// Records the next weight, which brings the running sum to `sum`. A sum that's too large for an Int
// isn't kept, since no table is built from such weights.
pub inline fn RunningSums.record(edit self, position: Size, weight: Int, sum: i128) {
  // This rules out an overflow, whose guard would make building a tenth slower.
  require @positive_count <= position
  claim @positive_count == old @positive_count + Int(weight > 0)

  @positive_count += Int(weight > 0)
  if position % block_size == block_size - 1 and Int.of(sum) is some(end) { @block_ends.push(end) }
}

// Returns the sum of the weights before `end` in constant time, given those that were recorded.
pub fn RunningSums.before(self, weights: [Int], end: Size) -> Int {
  proved require @describes(weights), end <= weights.size
  claim result == weights[..end].sum()
  claim never panics
  claim terminates

  blocks = end / block_size
  var sum = if blocks == 0 { 0 } else { @block_ends[blocks - 1] }
  for at in blocks * block_size..end {
    invariant sum == weights[..at].sum()

    sum += weights[at]
  }

  sum
}
