// Deals from a table of a million entries, whose first weighs far more than all the rest. Drawing
// again after a repeat would never end here, and walking the table for each pick would take
// minutes.
import alias_table { AliasTable }
import random
import ./support/timed { check }

const size = 1_000_000

fn main() {
  positions = List.filled_by(size, position => Int(position))
  table = AliasTable.new(positions.map(at => (at, if at == 0 { 10.pow(15) } else { 1 })))
  var rng = random.new(1)

  check("all in order", () => table.deal(size, [], _ => 0) == positions)
  check("all in reverse", () => table.deal(size, [], bound => bound - 1) == positions.reversed())
  check(
    "all at random",
    () => table.deal_from_bits(size, [], () => rng.next()).sorted() == positions,
  )
  check("all but one left out", () => table.deal(1, positions[..size - 1], _ => 0) == [size - 1])

  leave_out = [0, 500_000, 999_999]
  check("100,000 deals of 5", () => {
    for _ in 0..100_000 {
      picks = table.deal(5, leave_out, bound => rng.below(bound))
      if Set.of(picks).size != 5 or picks.any(pick => leave_out.has(pick)) { return false }
    }

    true
  })
}
