// Does the same number of things with tables of any size, so that test/instructions.sh can check
// that they take the same work. Its arguments are a shape, a size and the last stage to run, and a
// stage's work is the difference between two runs.
import alias_table { AliasTable }
import random
import ./shapes { Shape, weights_of }

const item_count = 1 << 18
const draw_count = 100_000
const cut_count = 500
const deal_count = 1000

type Stage = entries | build | draws | find_cuts | draws_at_cuts | deals | boosts

fn entries_of(shape: Shape, size: Size) -> List<(Int, Int)> {
  weights = weights_of(shape, size)
  List.filled_by(size, index => (Int(index), weights[index]))
}

// Returns the highest cell that has the same item as the column's lowest. A draw there takes the
// slow path, which random numbers almost never do.
fn cell_at_cut(table: AliasTable<Int>, column: Int) -> (Int, Int) {
  var low = 0, high = table.total
  while high - low > 1 {
    middle = low + (high - low) / 2
    if table.item_at(column, middle) == table.item_at(column, 0) {
      low = middle
    } else {
      high = middle
    }
  }

  (column, low)
}

// Returns a checksum, so that the compiler can't leave any of the work out.
fn work(shape: Shape, size: Size, last: Stage) -> Int {
  all_entries = List.filled(item_count / size, entries_of(shape, size))
  if last == :entries { return all_entries.sum(entries => entries[size / 2].0) }

  var tables = List<AliasTable<Int>>()
  for entries in take all_entries { tables.push(AliasTable.new(entries)) }
  var checksum = tables.sum(table => table.item_at(size / 2, 0))
  if last == :build { return checksum }

  table = tables[0]
  var rng = random.new(2)
  for _ in 0..draw_count {
    checksum += table.draw(bound => rng.below(bound)) + table.draw_from_bits(() => rng.next())
  }

  if last == :draws { return checksum }

  cells = List.filled_by(cut_count, _ => cell_at_cut(table, rng.below(size)))
  checksum += cells.sum(cell => cell.1 % 2)
  if last == :find_cuts { return checksum }

  for _ in 0..draw_count {
    (column, height) = cells[rng.below(cut_count)]
    checksum += table.item_at(column, height)
  }

  if last == :draws_at_cuts { return checksum }

  for _ in 0..deal_count {
    checksum += table.deal(5, [0, size / 2, size - 1], bound => rng.below(bound)).sum()
  }

  if last == :deals { return checksum }

  // These totals leave no room for the weights to grow.
  evens = List.filled_by(size / 2, at => 2 * at)
  for usual in tables { checksum += usual.boost(evens, 0).item_at(size / 2, 0) }

  checksum
}

data BadArguments {}

fn main() {
  [shape_name, digits, stage_name] = Env.args() else fail BadArguments {}
  shape = Shape.from_name(shape_name.text()) else fail BadArguments {}
  last = Stage.from_name(stage_name.text()) else fail BadArguments {}
  size = digits.to_int() else fail BadArguments {}
  if not (2 <= size <= item_count) { fail BadArguments {} }

  Console.print("{work(shape, Size(size), last)}")
}
