// Boosts a table of a million entries. Searching the positions for each entry would take minutes.
import alias_table { AliasTable }
import ./support/timed { check }

const size = 1_000_000

fn main() {
  table = AliasTable<Text>.new(List.filled_by(size, at => ("item {at}", 2)))
  evens = List.filled_by(size / 2, at => 2 * at)
  (reversed, repeated) = (evens.reversed(), List.filled(size, size - 1))

  check("the even positions", () => table.boost(evens, 150).total == 2_500_000)
  check("in reverse, to fractions", () => table.boost(reversed, 1).total == 50_500_000)
  check("one position, repeated", () => table.boost(repeated, 150).total == 2_000_001)
}
