// Saved seeds rely on which numbers deal which positions. If one of those fails, mend the code.
import alias_table { AliasTable, DealError }
import random
import sim
import tasks
import ./helpers { Dealt, Numbers, RanOut, Ticket, Words, numbered, plain_below, replay_deal }

fn small_loot() -> AliasTable<Text> {
  AliasTable.new([("coin", 5), ("hat", 0), ("potion", 3), ("sword", 1), ("crown", 1)])
}

test "each pick asks below the available weights, and the table stays as it was" {
  table = small_loot()
  expect replay_deal(table, 3, [], [5, 5, 5]) == Dealt { positions: [2, 3, 4], bounds: [10, 7, 6] }
  expect replay_deal(table, 3, [], [4, 2, 1]) == Dealt { positions: [0, 2, 4], bounds: [10, 5, 2] }
}

test "positions to leave out may be unsorted, repeated or of weight zero" {
  expect replay_deal(small_loot(), 2, [3, 0, 1, 0], [3, 0])
    == Dealt { positions: [4, 2], bounds: [4, 3] }
  expect replay_deal(small_loot(), 3, [3, 0, 1, 0], []) fails :too_few_available(2)
}

test "a deal skips what's left out on both sides of the 64th entry" {
  expect replay_deal(numbered(List.filled(130, 1)), 3, [64, 63], [63, 126, 62])
    == Dealt { positions: [65, 129, 62], bounds: [128, 127, 126] }
}

test "the first refusal that applies comes before the source is asked" {
  expect replay_deal(small_loot(), each(5, Int.max_value()), [], []) fails :too_few_available(4)
  expect replay_deal(small_loot(), each(-1, Int.min_value()), [5], []) fails :negative_count
  expect replay_deal(small_loot(), 9, [2, 7, -1], []) fails :not_in_table(7)

  outside = each(-1, 5, Int.min_value(), Int.max_value())
  expect replay_deal(small_loot(), 0, [outside], []) fails :not_in_table(position)
    and position == outside
}

test "a deal of zero is empty, and asks for nothing" {
  expect replay_deal(small_loot(), 0, [0, 1, 2, 3, 4], []) == Dealt { positions: [], bounds: [] }
}

test "a deal's refusal says what's wrong" {
  expect "{DealError.negative_count}" == "the count to deal is negative"
  expect "{DealError.not_in_table(7)}" == "position 7 can't be left out, as it isn't in the table"
  expect "{DealError.too_few_available(4)}" == "the count is more than the 4 available"
}

test "a deal stops at its source's first failure, and passes it on" {
  var numbers = Numbers.new([9])
  expect small_loot().deal(3, [], bound => numbers.below(bound)) fails RanOut { call: 2 }
  expect numbers.bounds.size == 2
}

test "weights of 1 can be dealt beside the largest total" {
  most = Int.max_value()
  expect replay_deal(numbered([most - 2, 1, 1]), 3, [], [most - 3, 1, 0])
    == Dealt { positions: [0, 2, 1], bounds: [most, 2, 1] }
}

test "each pair has exactly its chance" {
  table = numbered([3, 2, 1])
  whole = 360  // Every product of two bounds divides this.
  var chances = Map<List<Int>, Int>()
  for first in 0..6 {
    for second in 0..replay_deal(table, 2, [], [first, 0]).bounds[1] {
      Dealt { positions, bounds } = replay_deal(table, 2, [], [first, second])
      chances.get_or_insert(positions, 0) += whole / (bounds[0] * bounds[1])
    }
  }

  expect chances == Map.of_pairs([
    ([0, 1], whole / 3),
    ([0, 2], whole / 6),
    ([1, 0], whole / 4),
    ([1, 2], whole / 12),
    ([2, 0], whole / 10),
    ([2, 1], whole / 15),
  ])
}

test "a number out of range panics, even if it's below the table's total" {
  sim.allow_panics(1)
  table = small_loot()
  number = each(-1, 5)
  expect tasks.isolated(() => replay_deal(table, 2, [], [0, number])) fails tasks.StopReport {
    reason: :panic,
    ..,
  }
}

test "items that can't be copied are dealt, even if they're listed twice" {
  tickets = AliasTable.new([(Ticket { number: 7 }, 1), (Ticket { number: 7 }, 1)])
  expect tickets.deal(2, [], bound => bound - 1) == [1, 0]
}

test "one deal's positions can be left out of the next" {
  table = small_loot()
  first = table.deal(2, [], _ => 0)
  expect first == [0, 2] and table.deal(2, first, _ => 0) == [3, 4]
}

data SourceRefused { why: DealError }

test "a source may deal from the same table, and wrap a refusal to tell it apart" {
  table = small_loot()
  expect table.deal(2, [], _ => table.deal(1, [0], _ => 0)[0]) == [0, 2]
  expect table.deal(2, [], _ => {
    positions = table.deal(5, [], _ => 0) catch why { fail SourceRefused { why } }
    positions[0]
  }) fails SourceRefused { why: :too_few_available(4) }
}

// A deal by the rule's own words, which walks the weights for each pick.
fn plain_deal(weights: [Int], count: Int, leave_out: [Int], below: fn(Int) -> Int) -> List<Int> {
  var picks = List<Int>()
  for _ in 0..count {
    available = available_positions(weights, leave_out + picks)
    number = below(available.sum(position => weights[position]))
    var sum = 0
    for position in available {
      sum += weights[position]
      if sum > number {
        picks.push(position)
        break
      }
    }
  }

  picks
}

fn available_positions(weights: [Int], gone: [Int]) -> List<Int> {
  List.filled_by(weights.size, at => Int(at)).filter(at => weights[at] > 0 and not gone.has(at))
}

test "deals of any size and scale agree with the plain deal" (seed: Int) {
  var rng = random.new(seed)
  size = Size(rng.between(1, 1 << rng.below(9)))
  most = max((Int.max_value() / size) >> rng.below(63), 1)
  var weights = List.filled_by(size, _ => [0, 1, most, rng.below(most)][rng.below(4)])
  weights[rng.below(size)] = most
  table = numbered(weights)
  leave_out = List.filled_by(rng.below(size + 1), _ => rng.below(size))
  available = available_positions(weights, leave_out).size
  expect replay_deal(table, available + 1, leave_out, []) fails :too_few_available(n)
    and n == available

  count = each(available, rng.between(0, available))
  var fast = random.new(seed), plain = random.new(seed)
  expect table.deal(count, leave_out, bound => fast.below(bound))
    == plain_deal(weights, count, leave_out, bound => plain.below(bound))
  expect fast.next() == plain.next()
}

test "deal_from_bits skips a biased word" {
  var words = Words.new([0, u64.max_value(), 1])
  expect small_loot().deal_from_bits(2, [], () => words.next()) == [4, 0]
  expect words.calls == 3
}

test "boxed or frozen words deal what plain ones do" {
  var boxed = Words.new([0, u64.max_value(), 1]), frozen = Words.new([0, u64.max_value(), 1])
  expect small_loot().deal_from_bits(2, [], () => Box.of(boxed.next())) == [4, 0]
  expect small_loot().deal_from_bits(2, [], () => Frozen.of(frozen.next())) == [4, 0]
  expect boxed.calls == 3 and frozen.calls == 3
}

test "a pick takes words even if only one entry is available" {
  // A range of one accepts the word 0, and a range of three rejects it.
  var below_one = Words.new([0]), below_three = Words.new([0, 0, 1])
  expect numbered([0, 1]).deal_from_bits(1, [], () => below_one.next()) == [1]
  expect numbered([0, 3]).deal_from_bits(1, [], () => below_three.next()) == [1]
  expect below_one.calls == 1 and below_three.calls == 3
}

test "deal_from_bits reads no word if it's refused or empty, and none after a failure" {
  table = small_loot()
  var words = Words.new([1])
  expect table.deal_from_bits(-1, [5], () => words.next()) fails :negative_count
  expect table.deal_from_bits(9, [2, 7, -1], () => words.next()) fails :not_in_table(7)
  expect table.deal_from_bits(4, [0], () => words.next()) fails :too_few_available(3)
  expect table.deal_from_bits(0, [], () => words.next()) == []
  expect words.calls == 0

  expect table.deal_from_bits(3, [], () => words.next()) fails RanOut { call: 2 }
  expect words.calls == 2
}

test "deal_from_bits reports the refusal that deal does, even for more than the table's size" {
  table = numbered([70, 0, 20, 6, 4])
  (count, leave_out, expected) = each<(Int, List<Int>, DealError)>(
    (6, [], :too_few_available(4)),
    (6, [0, 0], :too_few_available(3)),
    (6, [2, 7, -1], :not_in_table(7)),
    (-1, [7], :negative_count),
  )

  var words = Words.new([])
  expect table.deal_from_bits(count, leave_out, () => words.next()) fails DealError(refusal)
    and refusal == expected
  expect words.calls == 0
  expect replay_deal(table, count, leave_out, []) fails refusal and refusal == expected
}

test "deal_from_bits makes the numbers that a draw would" (seed: Int) {
  // The total rejects a quarter of all words.
  table = numbered([1 << 60, 7, 0, 1 << 61, 1, 3 << 60])
  var words = random.new(seed), plain = random.new(seed)
  expect table.deal_from_bits(4, [4], () => words.next())
    == table.deal(4, [4], bound => plain_below(bound, () => plain.next()))
  expect words.next() == plain.next()
}

fn bytes_for_a_small_deal(size: Size) -> Int {
  table = numbered(List.filled(size, 1))
  sim.bytes_allocated(() => {
    _ = table.deal(5, [0, size / 2, size - 1], bound => bound / 3)
  })
}

test "a small deal's memory grows only with the logarithm of the table's size" {
  // The logarithm doubles, and a Map that grows by doubling may round that up as much again.
  expect 0 < bytes_for_a_small_deal(1 << 16) <= 4 * bytes_for_a_small_deal(1 << 8)
}
