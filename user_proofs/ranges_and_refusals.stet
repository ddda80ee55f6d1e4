// A user can rely on draw_from_bits's two ranges, and on why deal_from_bits refuses.

import alias_table { AliasTable, DealError }
import random

pub data RanOut {}

pub fn replay(loot: AliasTable<Int>, words: [u64; 2]) -> Int fails RanOut {
  spec column = Int(words[0]) * loot.size() / (1 << 64)
  spec height = Int(words[1]) * loot.total / (1 << 64)
  claim if succeeds { result == loot.item_at(column, height) }

  var asked = 0
  loot.draw_from_bits(() => {
    asked += 1
    words.get(asked - 1) else fail RanOut {}
  })
}

pub fn offer(loot: AliasTable<Int>, count: Int, edit rng: random.Rng) -> List<Int> fails DealError {
  spec available = loot.weights.count(weight => weight > 0)
  claim if count < 0 {
    fails :negative_count
  } else if count > available {
    fails :too_few_available(reported) and reported == available
  } else {
    succeeds
  }

  loot.deal_from_bits(count, [], () => rng.next())
}

fn main() {}
