// No boost panics, and a user can rely on it to keep a rare entry.

must not panic

import alias_table { AliasTable, BoostError, WeightError }
import random

pub data Drop { name: Text, value: F64 }

pub fn turn_down(loot: AliasTable<Drop>, positions: [Int]) -> AliasTable<Drop>
    fails BoostError | WeightError {
  claim if succeeds {
    every at, weight in loot.weights { (result.weights[at] > 0) == (weight > 0) }
  }

  loot.boost(positions, 1)
}

fn boost_and_use<T: Copy>(take item: T, edit rng: random.Rng) {
  table = AliasTable.new([(item, Int.wrap(rng.next())), (item, Int.wrap(rng.next()))])
  boosted = table.boost([Int.wrap(rng.next()), Int.wrap(rng.next())], Int.wrap(rng.next()))
  _ = boosted.draw(bound => rng.below(bound))
  for at in boosted.deal(2, [], bound => rng.below(bound)) { _ = table.items[at] }
}

fn main() {
  var rng = random.new(1)
  boost_and_use<Int>(7, edit rng)
  boost_and_use<Str>("borrowed", edit rng)
  boost_and_use<Drop>(Drop { name: "coin", value: 0.5 }, edit rng)
}
