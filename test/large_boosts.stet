// Boosts a table of a million entries. Searching the positions for each entry would take minutes.
import alias_table { AliasTable }

const size = 1_000_000
const time_limit = 10s

data WrongTotal { name: Text }
data TooSlow { name: Text }

fn check(name: Str, table: AliasTable<Text>, positions: [Int], percent: Int, total: Int) {
  started = Clock.monotonic()
  if table.boost(positions, percent).total != total { fail WrongTotal { name } }

  took = Clock.monotonic() - started
  Console.print("{name}: {took.ms()} ms")
  if took >= time_limit { fail TooSlow { name } }
}

fn main() {
  table = AliasTable<Text>.new(List.filled_by(size, at => ("item {at}", 2)))
  evens = List.filled_by(size / 2, at => 2 * at)

  check("the even positions", table, evens, percent: 150, total: 2_500_000)
  check("in reverse, to fractions", table, evens.reversed(), percent: 1, total: 50_500_000)
  check(
    "one position, repeated",
    table,
    List.filled(size, size - 1),
    percent: 150,
    total: 2_000_001,
  )
}
