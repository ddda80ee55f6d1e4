// Builds tables of a million items whose weights add up to nearly the largest total, and draws from
// them. A build that isn't linear, or a draw that isn't constant, would take hours here.
//
// To time another size, build this file and pass it the number of items.
import alias_table { AliasTable }
import random

const draw_count = 2_000_000

type Shape = equal | scattered | rising | one_giant | long_chain

fn weights_of(shape: Shape, size: Size) -> List<Int> {
  var rng = random.new(1)
  most = Int.max_value() / size
  List.filled_by(size, index => match shape {
    :equal => most
    :scattered => rng.below(most)
    :rising => most / size * index
    :one_giant => if index == size - 1 { Int.max_value() - size } else { index % 2 }
    // The first item's column can only be filled by passing cells along all the others.
    :long_chain => if index == 0 { 0 } else { most }
  })
}

// Whether the draws were right: none had weight zero, and each tenth of the items got its share.
fn try_shape(shape: Shape, size: Size) -> Bool {
  weights = weights_of(shape, size)
  entries = List.filled_by(size, index => (index, weights[index]))
  started = Clock.monotonic()
  table = AliasTable.new(entries)
  built = Clock.monotonic()

  var rng = random.new(2), drawn = List.filled(draw_count, Size(0))
  for edit item in drawn { item = table.draw(bound => rng.below(bound)) }
  took = Clock.monotonic() - built
  Console.print("{size} {shape}: built in {built - started}, {draw_count} draws in {took}")

  var shares = [0; 10], counts = [0; 10]
  for index, weight in weights { shares[index * 10 / size] += weight }
  for item in drawn {
    if weights[item] == 0 { return false }
    counts[item * 10 / size] += 1
  }

  for tenth, count in counts {
    // The square root of the expected count is at least its standard deviation.
    expected = Int(i128(shares[tenth]) * draw_count / table.total)
    if (count - expected).abs() > 5 * expected.isqrt() { return false }
  }

  true
}

data BadSize {}
data WrongDraws { shape: Shape }

fn main() {
  size = match Env.args() {
    [] => 1_000_000
    [text] if text.to_int() is some(number) and number >= 2 => Size.of(number) else fail BadSize {}
    else => fail BadSize {}
  }

  for shape in Shape.all {
    if not try_shape(shape, size) { fail WrongDraws { shape } }
  }

  // These are the largest table whose columns are packed, and the smallest whose columns aren't.
  for edge in [1 << 24, (1 << 24) + 1] {
    if not try_shape(:scattered, edge) { fail WrongDraws { shape: :scattered } }
  }
}
