// A user can rely on what draw_from_bits returns, and on how that fails.

import alias_table { AliasTable }
import random

pub data RanOut { call: Size }

pub fn draw_prize(loot: AliasTable<Int>, blank: Int, edit rng: random.Rng) -> Int {
  require every at in 0..loot.size() {
    if loot.items[at] == blank { loot.weights[at] == 0 }
  }

  claim result != blank

  loot.draw_from_bits(() => rng.next())
}

pub fn replay(loot: AliasTable<Int>, words: [u64], edit asked: Size) -> Int fails RanOut {
  require asked == 0
  claim fails == (asked > words.size)
  claim if fails { fails RanOut { call } and call == asked }

  loot.draw_from_bits(() => {
    asked += 1
    words.get(asked - 1) else fail RanOut { call: asked }
  })
}

fn main() {}
