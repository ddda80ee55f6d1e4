// What the tests of draws, deals and boosts share. saved_seeds.tests uses none of it, on purpose.
import alias_table { AliasTable }

// A table whose items are their own indexes.
pub fn numbered(weights: [Int]) -> AliasTable<Int> {
  AliasTable.new(List.filled_by(weights.size, index => (Int(index), weights[index])))
}

// An item that can't be copied.
pub unique type Ticket { pub number: Int }

// A source's failure. Its first call is number 1.
pub data RanOut { call: Int }

// A source that gives out these words in order, and then fails. `calls` counts a failure too.
pub type Words { words: List<u64>, pub readonly calls: Int = 0 }

pub fn Words.new(take words: List<u64>) -> Words { Words { words } }

pub fn Words.next(edit self) -> u64 fails RanOut {
  @calls += 1
  @words.get(@calls - 1) else fail RanOut { call: @calls }
}

// The same for numbers, whether or not they're in range. `bounds` has the bound of each call.
pub type Numbers { numbers: List<Int>, pub readonly bounds: List<Int> = [] }

pub fn Numbers.new(take numbers: List<Int>) -> Numbers { Numbers { numbers } }

pub fn Numbers.below(edit self, bound: Int) -> Int fails RanOut {
  @bounds.push(bound)
  @numbers.get(@bounds.size - 1) else fail RanOut { call: @bounds.size }
}

pub data Dealt { positions: List<Int>, bounds: List<Int> }

// Deals with these numbers, and also returns the bounds that they were asked for with. It panics if
// it's asked for more, so any failure is the deal's own.
pub fn replay_deal<T>(table: AliasTable<T>, count: Int, leave_out: [Int], numbers: [Int]) -> Dealt {
  var source = Numbers.new(numbers)
  positions = table.deal(count, leave_out, bound => {
    source.below(bound) catch _ { panic("the deal asked for too many numbers") }
  })

  Dealt { positions, bounds: source.bounds }
}

// Lemire's method as it's usually written.
pub fn plain_below<E>(bound: Int, next_word: fn() -> u64 fails E) -> Int fails E {
  word_count = i128(u64.max_value()) + 1
  loop {
    product = i128(next_word()) * bound
    if product % word_count >= word_count % bound { return Int(product / word_count) }
  }
}
