// A user can rely on what a deal gives, from numbers or from words.

import alias_table { AliasTable, DealError }
import random

pub data Drop { name: Text, value: F64 }

pub fn offer(
  loot: AliasTable<Drop>,
  owned: [Int],
  uses_words: Bool,
  edit rng: random.Rng,
) -> List<Int> fails DealError {
  claim if succeeds {
    result.size == 3
      and result[0] != result[1]
      and result[0] != result[2]
      and result[1] != result[2]
      and every at in result { loot.weights[at] > 0 and not owned.has(at) }
  }

  if uses_words { return loot.deal_from_bits(3, owned, () => rng.next()) }
  loot.deal(3, owned, bound => rng.below(bound))
}

pub data RanOut { call: Size }

pub fn replay(loot: AliasTable<Int>, words: [u64], edit asked: Size) -> List<Int>
    fails DealError | RanOut {
  require asked == 0
  claim if asked > words.size {
    fails RanOut { call } and call == asked
  } else {
    succeeds or (fails DealError(_) and asked == 0)
  }

  loot.deal_from_bits(3, [], () => {
    asked += 1
    words.get(asked - 1) else fail RanOut { call: asked }
  })
}

fn main() {}
