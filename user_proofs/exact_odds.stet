// A user's own proof can rely on the exact odds.

import alias_table { AliasTable, draws_are_exact }

pub data Drop { name: Text, value: F64 }

pub proof fn drops_are_fair(loot: AliasTable<Drop>, index: Size) {
  require index < loot.size()
  claim range_list(0, loot.size()).sum(column => {
    range_list(0, loot.total).count(height => loot.index_at(column, height) == index)
  }) == loot.weights[index] * loot.size()

  draws_are_exact(loot, index)
}

fn main() {}
