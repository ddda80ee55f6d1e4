// Saved seeds rely on the very weights that a boost gives. If one of those fails, mend the code.
import alias_table { AliasTable, BoostError, WeightError }
import random
import ./helpers { Dealt, numbered, replay_deal }

fn usual_loot() -> AliasTable<Text> {
  AliasTable.new([("coin", 70), ("hat", 0), ("potion", 20), ("sword", 6), ("crown", 4)])
}

// The item that each pair of numbers selects.
fn grid<T: Copy>(table: AliasTable<T>) -> List<List<T>> {
  List.filled_by(table.size(), column => {
    List.filled_by(Size(table.total), height => copy table.item_at(column, height))
  })
}

test "a boosted table draws like one built from its weights, and the old one stays as it was" {
  usual = usual_loot()
  weekend = usual.boost([3, 4], 150)
  expect weekend.items == usual.items
  expect weekend.weights == [70, 0, 20, 9, 6] and weekend.total == 105

  built =
    AliasTable<Text>.new([("coin", 70), ("hat", 0), ("potion", 20), ("sword", 9), ("crown", 6)])
  expect grid(weekend) == grid(built)
  expect usual.total == 100 and grid(usual) == grid(usual_loot())
}

test "positions to boost may be unsorted, repeated or of weight zero" {
  table = usual_loot().boost([4, 1, 4], 250)
  expect table.weights == [70, 0, 20, 6, 10] and table.total == 106
}

test "a boosted table can be boosted again" {
  halved = usual_loot().boost([0], 50)
  expect halved.weights == [35, 0, 20, 6, 4]
  expect halved.boost([0], 200).weights == [70, 0, 20, 6, 4]
}

test "an entry that's boosted to 0 percent isn't dealt" {
  table = usual_loot().boost([0], 0)
  expect table.weights == [0, 0, 20, 6, 4]
  expect replay_deal(table, 3, [], [20, 20, 0])
    == Dealt { positions: [3, 4, 2], bounds: [30, 24, 20] }
  expect table.deal(4, [], _ => 0) fails :too_few_available(3)
}

test "an entry that's switched off stays off, and causes no multiplying" {
  table = usual_loot().boost([0], 0)
  expect table.boost([0, 1], each(200, 33)).weights == [0, 0, 20, 6, 4]
}

test "a boost goes by position, so it changes only one entry of an item that's listed twice" {
  table = AliasTable<Text>.new([("a", 1), ("b", 1), ("a", 1)]).boost([2], 300)
  expect table.weights == [1, 1, 3]

  cells = grid(table).flat_map(column => column)
  expect cells.size == 15
  expect cells.count(item => item == "a") == 12 and cells.count(item => item == "b") == 3
}

test "a boost to 100 percent, or of no positions, changes no draw or deal" {
  usual = numbered(each([70, 0, 20, 6, 4], [1, 3, 0, 7, 2], [200, 100, 0, 100, 300]))
  same = each(usual.boost([0, 1, 2, 3, 4], 100), usual.boost([], each(0, 33, 300, Int.max_value())))
  expect same.weights == usual.weights and grid(same) == grid(usual)

  var first = random.new(1), second = random.new(1)
  for _ in 0..20 {
    expect same.deal(3, [3], bound => first.below(bound))
      == usual.deal(3, [3], bound => second.below(bound))
  }
}

test "a boost is refused for the first reason that applies" {
  expect usual_loot().boost([5], each(-100, Int.min_value())) fails BoostError.negative_percent
  expect usual_loot().boost([], -1) fails BoostError.negative_percent
  expect usual_loot().boost([2, 7, -1], 100) fails BoostError.not_in_table(7)
  expect usual_loot().boost([0, 2, 3, 4], 0) fails WeightError.zero_total
  expect usual_loot()
    .boost([0, 2, 3, 4, 5], each(0, Int.max_value())) fails BoostError.not_in_table(5)

  outside = each(-1, 5, Int.min_value(), Int.max_value())
  expect usual_loot().boost([outside], 150) fails :not_in_table(position) and position == outside
}

test "a boost's refusal says what's wrong" {
  expect "{BoostError.negative_percent}" == "the percentage to boost to is negative"
  expect "{BoostError.not_in_table(7)}" == "position 7 can't be boosted, as it isn't in the table"
}

test "a boost overflows only when the new total is above 2^63 - 1" {
  most = Int.max_value()
  expect numbered([1 << 62, 1]).boost([0], 150).weights == [3 << 61, 1]
  expect numbered([1 << 62, 1]).boost([0], 200) fails :total_overflows
  expect numbered([100, 0]).boost([0], most).weights == [most, 0]
  expect numbered([100, 1]).boost([0], most) fails :total_overflows
  expect numbered([most]).boost([0], 100).weights == [most]
  expect numbered([most]).boost([0], most) fails :total_overflows
}

test "weights that wouldn't be whole are all multiplied, by as little as will do" {
  expect numbered([70, 29, 1]).boost([2], 150).weights == [140, 58, 3]
  expect numbered([1, 1]).boost([0], 50).weights == [1, 2]
  expect numbered([1, 1]).boost([0], 1).weights == [1, 100]
  expect numbered([3, 3]).boost([0], 50).weights == [3, 6]
  expect numbered([25, 20, 1]).boost([0, 1], 1).weights == [5, 4, 20]
  expect numbered([1]).boost([0], 1).weights == [1]
}

test "a deal after a boost asks below the multiplied weights" {
  table = numbered([70, 29, 1]).boost([2], 150)
  expect replay_deal(table, 3, [], [198, 140, 0])
    == Dealt { positions: [2, 1, 0], bounds: [201, 198, 140] }
}

test "a table of more than 256 entries draws by its multiplied weights" {
  table = numbered(List.filled(256, 1) + [2]).boost([256], 25)
  expect table.weights == List.filled(256, 2) + [1] and table.total == 513
  expect table.index_at(256, 256) == 256 and table.index_at(256, 257) == 0
  expect table.index_at(0, 257) == 0 and table.index_at(0, 258) == 1
}

test "it's the multiplied total that may overflow, even below 100 percent" {
  expect numbered([1, (1 << 62) - 1]).boost([0], 50).total == Int.max_value()
  expect numbered([1, 1 << 62]).boost([0], 50) fails :total_overflows
  expect numbered([1 << 62, 1]).boost([1], 50) fails :total_overflows
  expect numbered([1 << 62, 2]).boost([1], 50).weights == [1 << 62, 1]
}

test "undoing a boost doesn't undo its multiplying" {
  halved = numbered([70, 29, 1]).boost([2], 50)
  expect halved.weights == [140, 58, 1]
  expect halved.boost([2], 200).weights == [140, 58, 2]
}

test "boosts of boosts stay exact until they overflow" {
  var table = numbered([1, 1])
  for _ in 0..9 { table = table.boost([0], 99) }
  expect table.weights == [99.pow(9), 100.pow(9)]
  expect table.boost([0], 99) fails :total_overflows
}

test "borrowed items can be boosted" {
  sentence: Text = "a longer"
  words = AliasTable.new(sentence.words().map(word => (word, Int(word.size))))
  expect words.boost([0], 0).item_at(0, 0) == "longer"
}

// A boost by the rule's own words, which tries each multiplier in turn.
fn plain_boost(weights: [Int], positions: [Int], percent: Int) -> List<i128> {
  shares = List.filled_by(weights.size, at => {
    i128(weights[at]) * if positions.has(at) { percent } else { 100 }
  })

  var multiplier = 1
  while shares.any(share => share % 100 * multiplier % 100 != 0) { multiplier += 1 }

  // The whole part is multiplied apart from the fraction, so that it fits in an i128.
  shares.map(share => share / 100 * multiplier + share % 100 * multiplier / 100)
}

test "boosts of any size and scale agree with the plain boost" (seed: Int) {
  var rng = random.new(seed)
  size = Size(rng.between(1, 1 << rng.below(9)))
  factor = [1, 2, 5, 10, 100][rng.below(5)]
  most = max((Int.max_value() / size / factor) >> rng.below(63), 1)
  var weights = List.filled_by(size, _ => factor * [0, 1, most, rng.below(most)][rng.below(4)])
  weights[rng.below(size)] = factor * most
  table = numbered(weights)
  positions = List.filled_by(rng.below(2 * size), _ => rng.below(size))

  for percent in [
    0,
    rng.below(300),
    25 * rng.below(12),
    rng.below(Int.max_value()) >> rng.below(63),
  ] {
    expected = plain_boost(weights, positions, percent)
    if expected.sum() == 0 {
      expect table.boost(positions, percent) fails :zero_total
    } else if expected.sum() > Int.max_value() {
      expect table.boost(positions, percent) fails :total_overflows
    } else {
      boosted = table.boost(positions, percent)
      expect boosted.weights.map(weight => i128(weight)) == expected
        and boosted.items == table.items
    }
  }
}
