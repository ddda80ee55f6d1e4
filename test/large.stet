// Builds tables of a million items whose weights add up to nearly the largest total, and draws from
// them. It checks the draws, and compares the times with those of small tables.
//
// To time another size, build this file and pass it the number of items.
import alias_table { AliasTable }
import random
import /bench/shapes { Shape, weights_of }

const draw_count = 2_000_000
const small_size = 1000

// A large table misses the cache, which makes it about 6 times as slow for each draw. Work
// that grew with the size would make it hundreds of times as slow.
const max_slowdown = 50.0

// A busy machine can stall any one run, but code that's slow is slow every time.
const timing_tries = 3

data Times { building_item: F64, drawing: F64 }

data WrongDraws { shape: Shape, size: Size }
data TooSlow { shape: Shape, size: Size }

// Returns the nanoseconds for each item that's built, and for each draw. A small table is built
// many times, so that the clock can measure it.
fn try_shape(shape: Shape, size: Size) -> Times {
  weights = weights_of(shape, size)
  entries = List.filled_by(size, index => (index, weights[index]))
  var copies = List.filled(1_000_000.ceil_div(size), entries)
  item_count = copies.size * size
  started = Clock.monotonic()
  var table = AliasTable.new(copies.pop() else panic("there's at least one copy"))
  for more in take copies { table = AliasTable.new(more) }
  built = Clock.monotonic()

  var rng = random.new(2), drawn = List.filled(draw_count, Size(0))
  for edit item in drawn { item = table.draw(bound => rng.below(bound)) }
  times = Times {
    building_item: nanos_each(built - started, item_count),
    drawing: nanos_each(Clock.monotonic() - built, draw_count),
  }

  Console.print(
    "{size} {shape}: {times.building_item.to_fixed(1)} ns an item, {times.drawing.to_fixed(1)} ns a draw"
  )

  if not are_fair(drawn, weights) { fail WrongDraws { shape, size } }
  times
}

fn nanos_each(took: Duration, count: Int) -> F64 { took.float_seconds() * 1e9 / F64(count) }

// Whether none had weight zero, and each tenth of the items got its share.
fn are_fair(drawn: [Size], weights: [Int]) -> Bool {
  size = weights.size
  var shares = [0; 10], counts = [0; 10]
  for index, weight in weights { shares[index * 10 / size] += weight }
  for item in drawn {
    if weights[item] == 0 { return false }
    counts[item * 10 / size] += 1
  }

  for tenth, count in counts {
    // The square root of the expected count is at least its standard deviation.
    expected = Int(i128(shares[tenth]) * draw_count / shares.sum())
    if (count - expected).abs() > 5 * expected.isqrt() { return false }
  }

  true
}

fn compare_with_small(shape: Shape, size: Size) {
  for _ in 0..timing_tries {
    small = try_shape(shape, small_size)
    large = try_shape(shape, size)
    if large.building_item <= small.building_item * max_slowdown
        and large.drawing <= small.drawing * max_slowdown {
      return
    }
  }

  fail TooSlow { shape, size }
}

data BadSize {}

fn main() {
  size = match Env.args() {
    [] => 1_000_000
    [text] if text.to_int() is some(number) and number >= 2 => Size.of(number) else fail BadSize {}
    else => fail BadSize {}
  }

  for shape in Shape.all { compare_with_small(shape, size) }

  // This is the largest table whose columns are packed. Larger ones are built by other code, so
  // every shape is tried again.
  most_packed = 1 << 24
  compare_with_small(:scattered, most_packed)
  for shape in Shape.all { compare_with_small(shape, most_packed + 1) }
}
