// Which of a table's items are heavy, as one bit for each.

part lemmas/heavy_set

import masks
import ./columns { due }

pub type HeavySet { blocks: List<Block>, pub readonly size: Size }
  claim is_counted(@blocks, @size)

// Which of 64 items in a row are heavy, and how many heavy items come before them. That's a bit
// of a u64 for each, and packed.stet's `sweep` counts in the same 64s.
type Block { heavy: u64, before: Size }

pub simd fn HeavySet.new(weights: [Int], total: Int) -> HeavySet {
  require weights.size >= 1, total >= 1
  claim result.describes(weights, total)
  claim never panics
  claim terminates

  least = total.ceil_div(weights.size)
  var blocks = List<Block>(), size: Size = 0
  blocks.reserve_exact(weights.size.ceil_div(64))
  for block in 0..weights.size.ceil_div(64) {
    invariant blocks.size == block and size <= block * 64 and is_counted(blocks, size)
    invariant every item in 0..block * 64 {
      has_item(blocks, item) == (due(weights, item) >= total)
    }

    heavy = at_least(weights.chunk_up_to(block, 64), least)
    blocks.push(Block { heavy, before: size })
    size += heavy.count_ones()
  }

  HeavySet { blocks, size }
}

// Returns a bit for each weight. A whole row has its own case so that it's vectorized.
inline fn at_least(row: [Int], least: Int) -> u64 {
  require row.size <= 64
  claim every lane in 0..64 {
    has_bit(result, lane) == (lane < row.size and row[lane] >= least)
  }

  if row.size == 64 { return masks.bitmask_x64(lane => row[lane] >= least) }

  var mask: u64 = 0
  for lane, weight in row { mask |= u64(weight >= least) << lane }

  mask
}

pub fn HeavySet.has(self, index: Size) -> Bool {
  proved require index < @capacity()
  claim result == @holds(index)

  ((@blocks[index / 64].heavy >> (index % 64)) & 1) == 1
}

pub fn HeavySet.count_before(self, index: Size) -> Size {
  proved require index < @capacity()
  claim result == @rank(index)

  Block { heavy, before } = @blocks[index / 64]
  before + ones_below(heavy, index % 64)
}

fn ones_below(mask: u64, lane: masks.Lane64) -> Int { (mask & ((u64(1) << lane) - 1)).count_ones() }

// Returns a bit for each light item among the 64 from `block * 64`, and for each past the last
// item.
pub fn HeavySet.lights_in(self, block: Size) -> u64 {
  proved require block * 64 < @capacity()
  claim every lane in 0..64 { has_bit(result, lane) == not @holds(block * 64 + lane) }
  claim never panics

  ~@blocks[block].heavy
}

// Returns the first heavy item from `start` on. There has to be one.
pub inline fn HeavySet.next(self, start: Size) -> Size {
  proved require any item in start..@capacity() { @holds(item) }
  claim start <= result < @capacity() and @holds(result)
  claim every item in start..result { not @holds(item) }
  claim never panics
  claim terminates

  var block = start / 64
  var heavy = @blocks[block].heavy & ~((u64(1) << (start % 64)) - 1)
  while heavy == 0 {
    invariant start / 64 <= block < @blocks.size
    invariant every item in start..block * 64 { not @holds(item) }
    invariant every item in block * 64..block * 64 + 64 {
      has_bit(heavy, item % 64) == (item >= start and @holds(item))
    }

    block += 1
    heavy = @blocks[block].heavy
  }

  block * 64 + masks.first_set_bit(heavy)
}
