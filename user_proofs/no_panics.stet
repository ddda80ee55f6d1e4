// No draw or deal panics, whatever the items, the weights and the generator are.

must not panic

import alias_table { AliasTable }
import random

data Drop { name: Text, value: F64 }
unique type Ticket { number: Int }

fn use_every_call<T>(take entries: List<(T, Int)>, edit rng: random.Rng) {
  table = AliasTable.new(entries) catch e {
    Log.line("{e}")
    return
  }

  _ = table.draw(bound => Random.below(bound))
  _ = table.draw(bound => rng.below(bound))
  _ = table.draw_from_bits(() => rng.next())
  _ = table.item_at(rng.below(table.size()), rng.below(table.total))
  _ = table.items[table.index_at(rng.below(table.size()), rng.below(table.total))]

  (count, leave_out) = (Int.wrap(rng.next()), [Int.wrap(rng.next()), Int.wrap(rng.next())])
  for at in table.deal(count, leave_out, bound => Random.below(bound)) { _ = table.items[at] }
  for at in table.deal(count, leave_out, bound => rng.below(bound)) { _ = table.items[at] }
  for at in table.deal_from_bits(count, leave_out, () => rng.next()) { _ = table.items[at] }
}

fn main() {
  var rng = random.new(1)
  weight = Int.wrap(rng.next())
  use_every_call<Int>([(Int.max_value(), weight)], edit rng)
  use_every_call<u64>([(u64.max_value(), weight)], edit rng)
  use_every_call<Str>([("borrowed", weight)], edit rng)
  use_every_call<Drop>([(Drop { name: "coin", value: 0.5 }, weight)], edit rng)
  use_every_call<Ticket>([(Ticket { number: 7 }, weight)], edit rng)
}
