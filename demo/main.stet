// A program that uses the package. It opens 100,000 treasure chests, and compares what came out
// with the odds.
import alias_table { AliasTable }
import random

const chest_count = 100_000

fn main() {
  loot = AliasTable<Text>.new([
    ("copper coin", 700),
    ("potion", 250),
    ("magic sword", 49),
    ("dragon egg", 1),
    ("holiday hat", 0),
  ])

  // The seed makes each run the same. For fresh draws, use `Random.below` in place of `rng.below`.
  var rng = random.new(2027), found = Map<Text, Int>()
  for _ in 0..chest_count { found.increment(loot.draw(bound => rng.below(bound))) }

  for index, item in loot.items {
    expected = chest_count * loot.weights[index] / loot.total
    Console.print("{item}: found {found.get(item) else 0}, expected {expected}")
  }
}
