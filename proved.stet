// This file is only here for its proofs, and users can't import it.
//
// The draws' own claims are about the helpers that call a source, so they wouldn't see a call that
// went round those, or a number that was changed on its way. These functions draw from real
// sources, which give out the items of any list, and claim what each source saw.
import ./alias_table { AliasTable }
import ./uniform

// `call` tells one failure from another. The first call of a source is number 1.
pub data RanOut { call: Size }

// `bounds` gets the bound of each number that's asked for.
pub fn draw_from_numbers(table: AliasTable<Int>, numbers: [Int], edit bounds: List<Int>) -> Int
    fails RanOut {
  require bounds.is_empty()
  require if numbers.size > 0 { 0 <= numbers[0] < table.size() }
  require if numbers.size > 1 { 0 <= numbers[1] < table.total }
  claim bounds == if numbers.is_empty() { [table.size()] } else { [table.size(), table.total] }
  claim if numbers.size >= 2 {
    succeeds and result == table.item_at(numbers[0], numbers[1])
  } else {
    fails RanOut { call } and call == bounds.size
  }

  claim never panics
  claim terminates

  table.draw(bound => {
    bounds.push(bound)
    numbers.get(bounds.size - 1) else fail RanOut { call: bounds.size }
  })
}

// `asked` counts the calls of the source.
pub fn draw_from_words(table: AliasTable<Int>, words: [u64], edit asked: Size) -> Int fails RanOut {
  require asked == 0

  // The words that `uniform.below` reads are just the source's, in order.
  claim uniform.read_word.calls.size == asked
  claim every at, call in uniform.read_word.calls { call.result == words.get(at) }

  claim fails == (asked > words.size)
  claim if succeeds {
    uniform.below.calls.map(call => call.result) is [some(column), some(height)]
      and result == table.item_at(column, height)
  } else {
    fails RanOut { call } and call == asked
  }

  claim never panics

  table.draw_from_bits(() => {
    asked += 1
    words.get(asked - 1) else fail RanOut { call: asked }
  })
}
