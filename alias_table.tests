import random
import sim
import tasks
import ./columns { lay_out }
import ./tests/helpers { Numbers, RanOut, Ticket, Words, numbered, plain_below }

// How often each item comes up over every pair of numbers that the table takes.
fn tally(table: AliasTable<Int>) -> List<Int> {
  var counts = List.filled(table.size(), 0)
  for column in 0..table.size() {
    for height in 0..table.total {
      item = table.item_at(column, height)
      expect item == table.index_at(column, height)
      counts[item] += 1
    }
  }

  counts
}

test "a table keeps its items and weights in order, and states its ranges" {
  loot = AliasTable<Text>.new([("coin", 70), ("dust", 0), ("crown", 1)])
  expect loot.items == ["coin", "dust", "crown"] and loot.weights == [70, 0, 1]
  expect loot.size() == 3 and loot.total == 71
}

test "every table of up to four small weights is exact" {
  size = each(1..=4)
  weights = List.filled_by(size, _ => each(0..=4))
  if weights.sum() == 0 {
    expect numbered(weights) fails :zero_total
  } else {
    expect tally(numbered(weights)) == weights.map(weight => weight * size)
  }
}

type Small = Int where 0 <= it <= 20

test "longer tables are exact" (first: Small, rest: List<Small>) {
  weights = [first + 1] + rest.map(weight => Int(weight))
  expect tally(numbered(weights)) == weights.map(weight => weight * weights.size)
}

// Saved seeds and replays depend on which cell holds which item, so a change here breaks users.
test "the same entries and numbers always give the same item" {
  table = AliasTable<Text>.new([("a", 1), ("b", 3), ("-", 0), ("c", 4), ("d", 2)])
  grid = List.filled_by(5, column => {
    List.filled_by(10, height => copy table.item_at(column, height)).join("")
  })

  expect grid == ["aaaaabbbbb", "cccccccccc", "bbbbbbbbbb", "cccccccccc", "dddddddddd"]
}

// Compares a table with the plain columns, at the heights where a rounded cut would show.
fn expect_plain_answers(weights: [Int]) {
  table = numbered(weights)
  for column, plain in lay_out(weights, table.total) {
    for height in [0, plain.cut / 2, plain.cut - 1, plain.cut, plain.cut + 1, table.total - 1] {
      if 0 <= height < table.total {
        expect table.item_at(column, height)
          == if height < plain.cut { column } else { plain.alias }
      }
    }
  }
}

type Shape = equal | scattered | rising | falling | long_tail | mostly_zero | nearly_equal

fn weights_of(shape: Shape, size: Size, most: Int, edit rng: random.Rng) -> List<Int> {
  List.filled_by(size, index => match shape {
    :equal => most
    :scattered => rng.below(most) + rng.below(2)
    :rising => most / size * index
    :falling => most / (index + 1)
    :long_tail => most / rng.between(1, size)
    :mostly_zero => if rng.below(100) == 0 { most } else { 0 }
    :nearly_equal => most - rng.below(min(most + 1, 3))
  })
}

test "tables of any shape and scale give the plain columns' answers" (seed: Int) {
  var rng = random.new(seed)
  size = Size(rng.between(1, 1 << rng.below(10)))
  most = max(((Int.max_value() - 1) / size) >> rng.below(63), 1)
  for shape in Shape.all {
    weights = weights_of(shape, size, most, edit rng)
    if weights.sum() > 0 { expect_plain_answers(weights) }
  }
}

test "sizes and totals around a power of two give the plain columns' answers" {
  var rng = random.new(1)
  size = each(1, 2, 3, 63, 64, 65, 128, 256, 257)
  for bits in [1, 23, 24, 25, 26, 30, 31, 32, 33, 62] {
    for total in [(1 << bits) - 1, 1 << bits] {
      var weights = List.filled_by(size, _ => rng.between(0, total / size))
      weights[rng.below(size)] += total - weights.sum()
      expect_plain_answers(weights)
    }
  }
}

test "a load tester's requests and a game's loot give the plain columns' answers" {
  var rng = random.new(1), requests = List.filled_by(20_000, index => 1_000_000_000 / (index + 1))
  rng.shuffle(edit requests)
  expect_plain_answers(requests)
  for size in 5..=200 {
    expect_plain_answers(List.filled_by(size, _ => rng.between(0, 1000)))
  }
}

test "a weight of 1 beside the largest total keeps its exact share" {
  table = numbered([1, 0, Int.max_value() - 1])
  expect table.total == Int.max_value()
  expect table.item_at(0, 2) == 0 and table.item_at(0, 3) == 2
  expect table.item_at(each(1, 2), each(0, table.total - 1)) == 2
}

test "an item that's listed twice has both weights" {
  table = AliasTable<Text>.new([("a", 1), ("b", 1), ("a", 1)])
  expect [0, 1, 2].map(column => copy table.item_at(column, 0)) == ["a", "b", "a"]
}

test "items may be impossible to copy, or borrowed" {
  tickets = AliasTable.new([(Ticket { number: 7 }, 0), (Ticket { number: 8 }, 1)])
  expect tickets.item_at(0, 0).number == 8

  sentence: Text = "a longer"
  words = AliasTable.new(sentence.words().map(word => (word, word.size - 1)))
  expect words.item_at(0, 0) == "longer"
}

test "bad weights are refused" {
  most = Int.max_value()
  expect numbered([]) fails :zero_total
  expect numbered([0, 0]) fails :zero_total
  expect numbered([5, -1, -2]) fails :negative_weight(1)
  expect numbered([1, -1]) fails :negative_weight(1)
  expect numbered([Int.min_value()]) fails :negative_weight(0)
  expect numbered([most, 1]) fails :total_overflows
  expect numbered([most, most, 3]) fails :total_overflows  // This would wrap around to 1.
  expect numbered([most, most, -1]) fails :negative_weight(2)
}

test "weights overflow only when their total is above 2^63 - 1" {
  expect numbered([Int.max_value() - 1, 1, 0]).total == Int.max_value()
  expect numbered([Int.max_value() - 1, 1, 1]) fails :total_overflows
}

test "a refusal says what's wrong" {
  expect "{WeightError.negative_weight(3)}" == "the weight at index 3 is negative"
  expect "{WeightError.zero_total}" == "no item has a weight above zero"
  expect "{WeightError.total_overflows}" == "the weights add up to more than 9223372036854775807"
}

test "draw asks for a column and then a height, and returns the item there" {
  table = numbered([1, 3, 0, 4, 2])
  numbers = [each(0..5), each(0..10)]
  var source = Numbers.new(numbers)
  item = table.draw(bound => source.below(bound))
  expect source.bounds == [5, 10]
  expect item == table.item_at(numbers[0], numbers[1])
}

test "a seed repeats its draws" (seed: Int) {
  table = numbered([1, 3, 0, 4, 2])
  var first = random.new(seed), second = random.new(seed)
  for _ in 0..20 {
    expect table.draw(bound => first.below(bound)) == table.draw(bound => second.below(bound))
  }
}

test "draw passes on a failure of the caller's source" {
  expect numbered([1]).draw(_ => fail RanOut { call: 1 }) fails RanOut { call: 1 }
}

data NoNumberBelow { bound: Int }

test "draw stops at the first failure, whichever number it was for" {
  refused = each(2, 7)
  var bounds = List<Int>()
  expect numbered([3, 4]).draw(bound => {
    bounds.push(bound)
    if bound == refused { fail NoNumberBelow { bound } }
    0
  }) fails NoNumberBelow { bound: failed } and failed == refused

  expect bounds == [2, 7].filter(bound => bound <= refused)
}

test "a source may draw from another table" {
  table = numbered([1, 2, 4])
  zeros = numbered([1])
  expect table.draw(_ => zeros.draw(_ => 0)) == 0
  expect table.draw_from_bits(() => u64.max_value() - u64(zeros.draw_from_bits(() => u64(0)))) == 2
}

test "a number out of range panics, and doesn't skew the odds" {
  sim.allow_panics(4)
  table = numbered([1, 2])
  (column, height) = each((-1, 0), (2, 0), (0, -1), (0, 3))
  expect tasks.isolated(() => table.index_at(column, height)) fails tasks.StopReport {
    reason: :panic,
    ..,
  }

  expect tasks.isolated(() => copy table.item_at(column, height)) fails tasks.StopReport {
    reason: :panic,
    ..,
  }

  expect tasks.isolated(() => copy table.draw(bound => bound)) fails tasks.StopReport {
    reason: :panic,
    ..,
  }

  // Here just one of the two numbers is out of range.
  expect tasks.isolated(() => {
    copy table.draw(bound => if bound == table.size() { column } else { height })
  }) fails tasks.StopReport { reason: :panic, .. }
}

fn no_word() -> u64 { fail RanOut { call: 1 } }

test "draw_from_bits skips a biased word, and takes a column and then a height" {
  // Column 0 has item 0 at heights 0 to 2, and item 2 above. Bounds 3 and 7 both reject word 0.
  table = numbered([1, 2, 4])
  (height_word, expected) = each((u64(1), 0), (u64.max_value(), 2))
  var words = Words.new([0, 1, 0, height_word])
  expect table.draw_from_bits(() => words.next()) == expected and words.calls == 4
  expect table.draw_from_bits(no_word) fails RanOut { call: 1 }
}

test "a range of one still takes a word" {
  var words = Words.new([0, 0])
  expect numbered([1]).draw_from_bits(() => words.next()) == 0 and words.calls == 2
}

fn rare_crown() -> AliasTable<Text> { AliasTable.new([("crown", 1), ("coin", 999)]) }

test "draw_from_bits makes its height for the whole of the total" {
  loot = AliasTable<Text>.new([("crown", 1), ("coin", 1999)])
  (height_word, expected) = each((u64(1) << 54, "crown"), (u64(5) << 52, "coin"))
  var words = Words.new([1, height_word])
  expect loot.draw_from_bits(() => words.next()) == expected and words.calls == 2
}

test "a u64 that would fit in 32 bits is a good word" {
  var words = Words.new([4294967295, 4294967295])
  expect rare_crown().draw_from_bits(() => words.next()) == "crown" and words.calls == 2
}

test "a boxed or frozen word draws what a plain one does" (seed: Int) {
  table = numbered([1, 3, 0, 4, 2])
  var plain = random.new(seed), boxed = random.new(seed), frozen = random.new(seed)
  item = table.draw_from_bits(() => plain.next())
  expect table.draw_from_bits(() => Box.of(boxed.next())) == item
  expect table.draw_from_bits(() => Frozen.of(frozen.next())) == item
}

test "32-bit values can be joined in pairs" {
  loot = rare_crown()
  halves: List<u32> = [0, 1, 4294967295, 4294967295]
  var used = 0
  item = loot.draw_from_bits(() => {
    used += 2
    (u64(halves[used - 2]) << 32) | u64(halves[used - 1])
  })

  expect item == "coin" and used == 4
}

test "draw_from_bits doesn't give up on a source that's stuck for a while" {
  var words = Words.new(List.filled(1000, u64(0)) + [1])
  expect rare_crown().draw_from_bits(() => words.next()) == "crown" and words.calls == 1001
}

test "a stuck source can set its own limit by failing" {
  var words = Words.new(List.filled(128, 0))
  expect rare_crown().draw_from_bits(() => words.next()) fails RanOut { call: 129 }
  expect words.calls == 129
}

// Returns none if the words run out.
fn plain_draw(table: AliasTable<Int>, edit words: Words) -> Int? {
  column = plain_below(table.size(), () => words.next()) catch _ { return none }
  height = plain_below(table.total, () => words.next()) catch _ { return none }
  table.item_at(column, height)
}

test "draw_from_bits agrees with the plain method, through long runs of rejections" (seed: Int) {
  // The second total rejects a quarter of all words. Every bound here rejects 0.
  table = numbered(each([1, 2, 4], [1 << 60, 1 << 61, 3 << 60]))
  var rng = random.new(seed), words = List<u64>()
  for _ in 0..20 {
    words.grow_by(Size(rng.below(1 << rng.below(8))), 0)
    words.push(rng.next())
  }

  var fast = Words.new(words), plain = Words.new(words)
  loop {
    item: Int? = table.draw_from_bits(() => fast.next()) catch _ { none }
    expect item == plain_draw(table, edit plain)
    expect fast.calls == plain.calls
    if item is none { return }
  }
}

// The total is 3/8 of 2^64, so `word % total` would draw the first item 3 times in 8, and not 3
// in 9.
test "draw_from_bits is fair where a remainder wouldn't be" {
  table = numbered([1 << 61, 1 << 62])
  var rng = random.new(1), firsts = 0
  for _ in 0..30_000 { firsts += Int(table.draw_from_bits(() => rng.next()) == 0) }
  expect (firsts - 10_000).abs() < 330  // This is four standard deviations.
}
