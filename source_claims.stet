// Claims what a caller's source of numbers or words sees during a draw or a deal. Nothing runs
// these functions, and users can't import them.
//
// The draws' and deals' own claims are about the helpers that call a source, so they wouldn't see a
// call that went round those, or a number that was changed on its way. So each function here makes
// one of the four public calls with a real source, which gives out the items of any list and then
// fails.
import ./alias_table { AliasTable, DealError }
import ./saved_picks { available_weights, saved_bound, saved_deal }
import ./uniform

// `call` tells one failure from another. The first call of a source is number 1.
pub data RanOut { call: Size }

// The source of words. `asked` counts its calls.
inline fn next_word(words: [u64], edit asked: Size) -> u64 fails RanOut {
  asked += 1
  words.get(asked - 1) else fail RanOut { call: asked }
}

// A deal's source of numbers. It also fails if the next number isn't in range.
fn next_number(bound: Int, numbers: [Int], edit asked: Size) -> Int fails RanOut {
  asked += 1
  if numbers.get(asked - 1) is some(number) and 0 <= number < bound { return number }
  fail RanOut { call: asked }
}

// `bounds` gets the bound of each number that's asked for.
pub fn draw_from_numbers(table: AliasTable<Int>, numbers: [Int], edit bounds: List<Int>) -> Int
    fails RanOut {
  require bounds.is_empty()
  require if numbers.size > 0 { 0 <= numbers[0] < table.size() }
  require if numbers.size > 1 { 0 <= numbers[1] < table.total }
  claim bounds == if numbers.is_empty() { [table.size()] } else { [table.size(), table.total] }
  claim if numbers.size >= 2 {
    succeeds and result == table.item_at(numbers[0], numbers[1])
  } else {
    fails RanOut { call } and call == bounds.size
  }

  claim never panics
  claim terminates

  table.draw(bound => {
    bounds.push(bound)
    numbers.get(bounds.size - 1) else fail RanOut { call: bounds.size }
  })
}

pub fn draw_from_words(table: AliasTable<Int>, words: [u64], edit asked: Size) -> Int fails RanOut {
  require asked == 0

  // The words that `uniform.below` reads are just the source's, in order.
  claim uniform.read_word.calls.size == asked
  claim every at, call in uniform.read_word.calls { call.result == words.get(at) }

  // It makes its numbers for the same two ranges as `draw`.
  claim before uniform.below(bound) {
    bound == if uniform.below never called { table.size() } else { table.total }
  }

  claim fails == (asked > words.size)
  claim if succeeds {
    uniform.below.calls.map(call => call.result) is [some(column), some(height)]
      and result == table.item_at(column, height)
  } else {
    fails RanOut { call } and call == asked
  }

  claim never panics

  table.draw_from_bits(() => next_word(words, edit asked))
}

pub fn deal_from_numbers(
  table: AliasTable<Int>,
  count: Int,
  leave_out: [Int],
  numbers: [Int],
  edit asked: Size,
) -> List<Int> fails DealError | RanOut {
  require asked == 0

  // The numbers that `ask` returns are just the source's, in order.
  claim alias_table.ask.calls.size == asked and next_number.calls.size == asked
  claim every at, call in alias_table.ask.calls {
    call.result is none or call.result == numbers.get(at)
  }

  // The source gets the very bound that `deal` claims to ask for.
  claim before next_number(bound) {
    bound == saved_bound(table.weights, leave_out, alias_table.numbers_given())
  }

  claim if first_refusal(table.weights, count, leave_out) is some(expected) {
    fails DealError(refusal) and refusal == expected and asked == 0
  } else if next_number failed _ {
    fails RanOut { call } and call == asked
  } else {
    succeeds
      and asked == count <= numbers.size
      and result == saved_deal(table.weights, leave_out, numbers[..count])
  }

  claim never panics
  claim terminates

  table.deal(count, leave_out, bound => next_number(bound, numbers, edit asked))
}

pub fn deal_from_words(
  table: AliasTable<Int>,
  count: Int,
  leave_out: [Int],
  words: [u64],
  edit asked: Size,
) -> List<Int> fails DealError | RanOut {
  require asked == 0

  // Only `uniform.below` reads the source. `deal_reads_words_in_order` says which words it gets.
  claim uniform.read_word.calls.size == asked

  // The numbers that `ask` returns are just those that `uniform.below` makes, for the same bounds.
  claim alias_table.ask.calls.size == uniform.below.calls.size
    and every at, call in uniform.below.calls { call.result == alias_table.ask.calls[at].result }
  claim before uniform.below(bound) {
    bound == saved_bound(table.weights, leave_out, alias_table.numbers_given())
  }

  claim if first_refusal(table.weights, count, leave_out) is some(expected) {
    fails DealError(refusal) and refusal == expected and asked == 0
  } else if asked > words.size {
    fails RanOut { call } and call == asked == words.size + 1
  } else {
    succeeds
      and result.size == count
      and result == saved_deal(table.weights, leave_out, alias_table.numbers_given())
  }

  claim never panics

  table.deal_from_bits(count, leave_out, () => {
    invariant asked <= words.size

    next_word(words, edit asked)
  })
}

// This makes the same call as `deal_from_words`, and has to stay apart from it. With all their
// claims on one function, `stet publish` can't prove the order of the words. Even here that takes
// `stet prove --thorough`, unless proofs/found/ has the proof.
pub fn deal_reads_words_in_order(
  table: AliasTable<Int>,
  count: Int,
  leave_out: [Int],
  words: [u64],
  edit asked: Size,
) -> List<Int> fails DealError | RanOut {
  require asked == 0

  // The words that `uniform.below` reads are just the source's, in order.
  claim uniform.read_word.calls.size == asked
  claim every at, call in uniform.read_word.calls { call.result == words.get(at) }

  table.deal_from_bits(count, leave_out, () => {
    invariant asked <= words.size

    next_word(words, edit asked)
  })
}

// Both deals are held to this, so they refuse the same calls for the same reason.
spec fn first_refusal(weights: [Int], count: Int, leave_out: [Int]) -> DealError? {
  if count < 0 { return :negative_count }
  if leave_out.find_where(position => position < 0 or position >= weights.size) is some(first) {
    return :not_in_table(leave_out[first])
  }

  available = available_weights(weights, leave_out).count(weight => weight > 0)
  if available < count { :too_few_available(available) } else { none }
}
