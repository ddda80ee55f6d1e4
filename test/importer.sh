#!/bin/sh
# A project that adds this package proves what it relies on for itself, and may assume less than the
# package's own proofs do. So `stet prove` can pass here while a user's release is rejected.
#
# Given a release's tar file, this adds that instead, and trusts it. slow/release.sh does so.
set -eu

. test/support/user_project.sh
enter_user_project "$@"
if [ $# -gt 0 ]; then trust_package; fi

# Proves the program that's on standard input.
prove() {
  echo "$1"
  cat > src/main.stet
  stet prove
}

prove "The README's example can be shown never to panic." <<'END'
must not panic

import local/alias_table { AliasTable }

fn main() {
  loot = AliasTable<Text>.new([("coin", 70), ("potion", 29), ("crown", 1)])
  Console.print(loot.draw(bound => Random.below(bound)))
}
END

prove "So can every call, whatever the items, the weights and the generator are." <<'END'
must not panic

import local/alias_table { AliasTable }
import random

data Drop { name: Text, value: F64 }
unique type Ticket { number: Int }

fn use_every_call<T>(take entries: List<(T, Int)>, edit rng: random.Rng) {
  table = AliasTable.new(entries) catch e {
    Log.line("{e}")
    return
  }

  _ = table.draw(bound => Random.below(bound))
  _ = table.draw(bound => rng.below(bound))
  _ = table.draw_from_bits(() => rng.next())
  _ = table.item_at(rng.below(table.size()), rng.below(table.total))
  _ = table.items[table.index_at(rng.below(table.size()), rng.below(table.total))]

  (count, leave_out) = (Int.wrap(rng.next()), [Int.wrap(rng.next()), Int.wrap(rng.next())])
  for at in table.deal(count, leave_out, bound => Random.below(bound)) { _ = table.items[at] }
  for at in table.deal(count, leave_out, bound => rng.below(bound)) { _ = table.items[at] }
  for at in table.deal_from_bits(count, leave_out, () => rng.next()) { _ = table.items[at] }
}

fn main() {
  var rng = random.new(1)
  weight = Int.wrap(rng.next())
  use_every_call<Int>([(Int.max_value(), weight)], edit rng)
  use_every_call<u64>([(u64.max_value(), weight)], edit rng)
  use_every_call<Str>([("borrowed", weight)], edit rng)
  use_every_call<Drop>([(Drop { name: "coin", value: 0.5 }, weight)], edit rng)
  use_every_call<Ticket>([(Ticket { number: 7 }, weight)], edit rng)
}
END

prove "A user's own proof can rely on the exact odds." <<'END'
import local/alias_table { AliasTable, draws_are_exact }

pub data Drop { name: Text, value: F64 }

pub proof fn drops_are_fair(loot: AliasTable<Drop>, index: Size) {
  require index < loot.size()
  claim range_list(0, loot.size()).sum(column => {
    range_list(0, loot.total).count(height => loot.index_at(column, height) == index)
  }) == loot.weights[index] * loot.size()

  draws_are_exact(loot, index)
}

fn main() {}
END

prove "It can rely on what draw_from_bits returns, and on how that fails." <<'END'
import local/alias_table { AliasTable }
import random

pub data RanOut { call: Size }

pub fn draw_prize(loot: AliasTable<Int>, blank: Int, edit rng: random.Rng) -> Int {
  require every at in 0..loot.size() { if loot.items[at] == blank { loot.weights[at] == 0 } }
  claim result != blank

  loot.draw_from_bits(() => rng.next())
}

pub fn replay(loot: AliasTable<Int>, words: [u64], edit asked: Size) -> Int fails RanOut {
  require asked == 0
  claim fails == (asked > words.size)
  claim if fails { fails RanOut { call } and call == asked }

  loot.draw_from_bits(() => {
    asked += 1
    words.get(asked - 1) else fail RanOut { call: asked }
  })
}

fn main() {}
END

prove "It can rely on what a deal gives, from numbers or from words." <<'END'
import local/alias_table { AliasTable, DealError }
import random

pub data Drop { name: Text, value: F64 }

pub fn offer(loot: AliasTable<Drop>, owned: [Int], uses_words: Bool, edit rng: random.Rng)
    -> List<Int> fails DealError {
  claim if succeeds {
    result.size == 3
      and result[0] != result[1] and result[0] != result[2] and result[1] != result[2]
      and every at in result { loot.weights[at] > 0 and not owned.has(at) }
  }

  if uses_words { return loot.deal_from_bits(3, owned, () => rng.next()) }
  loot.deal(3, owned, bound => rng.below(bound))
}

pub data RanOut { call: Size }

pub fn replay(loot: AliasTable<Int>, words: [u64], edit asked: Size) -> List<Int>
    fails DealError | RanOut {
  require asked == 0
  claim if asked > words.size {
    fails RanOut { call } and call == asked
  } else {
    succeeds or (fails DealError(_) and asked == 0)
  }

  loot.deal_from_bits(3, [], () => {
    asked += 1
    words.get(asked - 1) else fail RanOut { call: asked }
  })
}

fn main() {}
END

prove "It can rely on draw_from_bits's two ranges, and on why deal_from_bits refuses." <<'END'
import local/alias_table { AliasTable, DealError }
import random

pub data RanOut {}

pub fn replay(loot: AliasTable<Int>, words: [u64; 2]) -> Int fails RanOut {
  spec column = Int(words[0]) * loot.size() / (1 << 64)
  spec height = Int(words[1]) * loot.total / (1 << 64)
  claim if succeeds { result == loot.item_at(column, height) }

  var asked = 0
  loot.draw_from_bits(() => {
    asked += 1
    words.get(asked - 1) else fail RanOut {}
  })
}

pub fn offer(loot: AliasTable<Int>, count: Int, edit rng: random.Rng) -> List<Int> fails DealError {
  spec available = loot.weights.count(weight => weight > 0)
  claim if count < 0 {
    fails :negative_count
  } else if count > available {
    fails :too_few_available(reported) and reported == available
  } else {
    succeeds
  }

  loot.deal_from_bits(count, [], () => rng.next())
}

fn main() {}
END

prove "No boost panics, and a user can rely on it to keep a rare entry." <<'END'
must not panic

import local/alias_table { AliasTable, BoostError, WeightError }
import random

pub data Drop { name: Text, value: F64 }

pub fn turn_down(loot: AliasTable<Drop>, positions: [Int]) -> AliasTable<Drop>
    fails BoostError | WeightError {
  claim if succeeds {
    every at, weight in loot.weights { (result.weights[at] > 0) == (weight > 0) }
  }

  loot.boost(positions, 1)
}

fn boost_and_use<T: Copy>(take item: T, edit rng: random.Rng) {
  table = AliasTable.new([(item, Int.wrap(rng.next())), (item, Int.wrap(rng.next()))])
  boosted = table.boost([Int.wrap(rng.next()), Int.wrap(rng.next())], Int.wrap(rng.next()))
  _ = boosted.draw(bound => rng.below(bound))
  for at in boosted.deal(2, [], bound => rng.below(bound)) { _ = table.items[at] }
}

fn main() {
  var rng = random.new(1)
  boost_and_use<Int>(7, edit rng)
  boost_and_use<Str>("borrowed", edit rng)
  boost_and_use<Drop>(Drop { name: "coin", value: 0.5 }, edit rng)
}
END
