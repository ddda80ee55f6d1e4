// What a set's bits and counts mean.

part of heavy_set

spec fn has_item(blocks: [Block], item: Int) -> Bool {
  block = blocks.get(item / 64) else return false
  has_bit(block.heavy, item % 64)
}

// Each block's count is of the bits in the blocks before it, and `size` is of them all.
spec fn is_counted(blocks: [Block], size: Int) -> Bool {
  (if blocks.size == 0 { size == 0 } else { blocks[0].before == 0 }) and every at, block in blocks {
    block.before + block.heavy.count_ones()
      == if at + 1 < blocks.size { blocks[at + 1].before } else { size }
  }
}

pub spec fn HeavySet.capacity(self) -> Int { @blocks.size * 64 }
pub spec fn HeavySet.holds(self, item: Int) -> Bool { has_item(@blocks, item) }

pub spec fn HeavySet.rank(self, item: Int) -> Int {
  block = @blocks.get(item / 64) else return 0
  if item < 0 { 0 } else { block.before + ones_below(block.heavy, item % 64) }
}

// The set holds just the heavy items.
pub spec fn HeavySet.describes(self, weights: [Int], total: Int) -> Bool {
  weights.size <= @capacity() < weights.size + 64
    and every item in 0..@capacity() { @holds(item) == (due(weights, item) >= total) }
}

// How many of the items before `end` are heavy.
pub spec fn heavy_count(weights: [Int], total: Int, end: Int) -> Int {
  decreases end
  claim result >= 0

  if end <= 0 { return 0 }
  heavy_count(weights, total, end - 1) + Int(due(weights, end - 1) >= total)
}

pub proof fn lights_are_not_counted(weights: [Int], total: Int, start: Int, end: Int) {
  require 0 <= start <= end, every item in start..end { due(weights, item) < total }
  decreases end
  claim heavy_count(weights, total, end) == heavy_count(weights, total, start)

  if start < end { lights_are_not_counted(weights, total, start, end - 1) }
}

pub proof fn count_never_falls(weights: [Int], total: Int, start: Int, end: Int) {
  require 0 <= start <= end
  decreases end
  claim heavy_count(weights, total, end) >= heavy_count(weights, total, start)

  if start < end { count_never_falls(weights, total, start, end - 1) }
}

proof fn count_one_bit(mask: u64, lane: Int) {
  require 0 <= lane < 64
  claim ones_below(mask, lane) + Int(has_bit(mask, lane))
    == if lane == 63 { mask.count_ones() } else { ones_below(mask, lane + 1) } by bits
}

pub proof fn rank_is_count(set: HeavySet, weights: [Int], total: Int, item: Int) {
  require set.describes(weights, total), 0 <= item < weights.size
  decreases item
  claim set.rank(item) == heavy_count(weights, total, item)

  if item > 0 {
    rank_is_count(set, weights, total, item - 1)
    count_one_bit(set.blocks[(item - 1) / 64].heavy, (item - 1) % 64)
  }
}
