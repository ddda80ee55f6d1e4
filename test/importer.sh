#!/bin/sh
# A project that adds this package proves what it relies on for itself, and may assume less than the
# package's own proofs do. So `stet prove` can pass here while a user's release is rejected.
set -eu

package=$PWD
folder=$(mktemp -d)
trap 'rm -rf "$folder"' EXIT
stet new "$folder/user" tool empty
cd "$folder/user"
stet add "$package" local/alias_table

# Proves the program that's on standard input.
prove() {
  echo "$1"
  cat > src/main.stet
  stet prove
}

prove "The README's example can be shown never to panic." <<'END'
must not panic

import local/alias_table { AliasTable }

fn main() {
  loot = AliasTable<Text>.new([("coin", 70), ("potion", 29), ("crown", 1)])
  Console.print(loot.draw(bound => Random.below(bound)))
}
END

prove "So can every call, whatever the items, the weights and the generator are." <<'END'
must not panic

import local/alias_table { AliasTable }
import random

data Drop { name: Text, value: F64 }
unique type Ticket { number: Int }

fn use_every_call<T>(take entries: List<(T, Int)>, edit rng: random.Rng) {
  table = AliasTable.new(entries) catch e {
    Log.line("{e}")
    return
  }

  _ = table.draw(bound => Random.below(bound))
  _ = table.draw(bound => rng.below(bound))
  _ = table.draw_from_bits(() => rng.next())
  _ = table.item_at(rng.below(table.size()), rng.below(table.total))
  _ = table.items[table.index_at(rng.below(table.size()), rng.below(table.total))]
}

fn main() {
  var rng = random.new(1)
  weight = Int.wrap(rng.next())
  use_every_call<Int>([(Int.max_value(), weight)], edit rng)
  use_every_call<u64>([(u64.max_value(), weight)], edit rng)
  use_every_call<Str>([("borrowed", weight)], edit rng)
  use_every_call<Drop>([(Drop { name: "coin", value: 0.5 }, weight)], edit rng)
  use_every_call<Ticket>([(Ticket { number: 7 }, weight)], edit rng)
}
END

prove "A user's own proof can rely on the exact odds." <<'END'
import local/alias_table { AliasTable, draws_are_exact }

pub data Drop { name: Text, value: F64 }

pub proof fn drops_are_fair(loot: AliasTable<Drop>, index: Size) {
  require index < loot.size()
  claim range_list(0, loot.size()).sum(column => {
    range_list(0, loot.total).count(height => loot.index_at(column, height) == index)
  }) == loot.weights[index] * loot.size()

  draws_are_exact(loot, index)
}

fn main() {}
END

prove "It can rely on what draw_from_bits returns, and on how that fails." <<'END'
import local/alias_table { AliasTable }
import random

pub data RanOut { call: Size }

pub fn draw_prize(loot: AliasTable<Int>, blank: Int, edit rng: random.Rng) -> Int {
  require every at in 0..loot.size() { if loot.items[at] == blank { loot.weights[at] == 0 } }
  claim result != blank

  loot.draw_from_bits(() => rng.next())
}

pub fn replay(loot: AliasTable<Int>, words: [u64], edit asked: Size) -> Int fails RanOut {
  require asked == 0
  claim fails == (asked > words.size)
  claim if fails { fails RanOut { call } and call == asked }

  loot.draw_from_bits(() => {
    asked += 1
    words.get(asked - 1) else fail RanOut { call: asked }
  })
}

fn main() {}
END
