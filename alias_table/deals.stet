// Deals several entries with no repeats, and shows that each pick's odds are exact.

part of alias_table

// Why a deal was refused. `not_in_table` holds the first such position among those to leave out,
// and `too_few_available` holds how many entries are available.
pub type DealError = negative_count | not_in_table(Int) | too_few_available(Size)

DealError is Shown {
  fn text(self) -> Text {
    match self {
      :negative_count => "the count to deal is negative"
      :not_in_table(position) => "position {position} can't be left out, as it isn't in the table"
      :too_few_available(available) => "the count is more than the {available} available"
    }
  }
}

// Returns `count` different positions in `items`, in the order that they were picked. An entry is
// available if its weight is above zero, it isn't in `leave_out`, and it hasn't been picked yet.
//
// Each pick calls `below` once, with the sum of the available weights, and takes the first entry at
// which their running sum exceeds that number. So each pick is proportional to the weights, but an
// entry's chance of being somewhere in the deal isn't. A refusal comes before any call of `below`.
pub fn AliasTable.deal<T, E>(
  self,
  count: Int,
  leave_out: [Int],
  below: fn(Int) -> Int fails E,
) -> List<Int> fails DealError | E {
  spec available_count = available_weights(@weights, leave_out).count(weight => weight > 0)

  // It fails with the first refusal that applies, and otherwise only if the source does.
  claim if count < 0 {
    fails DealError.negative_count and ask never called
  } else if leave_out.find_where(position => position < 0 or position >= @size()) is some(first) {
    fails DealError.not_in_table(position) and position == leave_out[first] and ask never called
  } else if available_count < count {
    fails DealError.too_few_available(reported) and reported == available_count and ask never called
  } else {
    fails == ask failed _
  } except [below]

  // It asks for one number for each pick, and deals what saved_picks.stet says.
  claim before ask(bound) {
    ask never failed and bound == saved_bound(@weights, leave_out, numbers_given())
  } except [below]

  claim if succeeds { result == saved_deal(@weights, leave_out, numbers_given()) } except [below]

  // Nothing is missing, repeated, left out or of weight zero.
  claim if succeeds {
    result.size == count and every at, position in result {
      0 <= position < @size()
        and @weights[position] > 0
        and not leave_out.has(position)
        and not result[..at].has(position)
    }
  }

  if count < 0 { fail DealError.negative_count }
  if @first_not_in_table(leave_out) is some(position) { fail DealError.not_in_table(position) }

  var deck = Deck.new(@weights, @sums, leave_out)
  if deck.size < count { fail DealError.too_few_available(deck.size) }

  var picks = List<Int>()
  picks.reserve_exact(count)
  for done in 0..count {
    invariant picks.size == done and deck.size == available_count - done
    invariant deck.available == available_weights(@weights, leave_out + picks)
    invariant ask never failed and ask.calls.size == done
    invariant picks == saved_deal(@weights, leave_out, numbers_given())
    invariant every at, pick in picks {
      0 <= pick < @size()
        and @weights[pick] > 0
        and not leave_out.has(pick)
        and not picks[..at].has(pick)
    }

    spec earlier = numbers_given()
    prove deck.total >= 1
    number = ask(deck.total, below)
    position = deck.position_at(number)
    proof saved_picks.deal_one_more(@weights, leave_out, earlier, number, position)
    prove numbers_given() == earlier + [number]
    deck.remove(position)
    picks.push(position)
  }

  picks
}

// The numbers that the source has given so far.
internal spec fn numbers_given() -> [Int] { ask.calls.map(call => call.result else 0) }

// Whichever positions have been left out or picked, running through every number in range picks
// each of the others exactly as many times as its weight, and none of those.
pub proof fn picks_are_exact<T>(table: AliasTable<T>, gone: [Int], position: Size) {
  require position < table.size()

  spec available = available_weights(table.weights, gone)
  claim range_list(0, available.sum()).count(number => saved_pick(available, number) == position)
    == if gone.has(position) { 0 } else { table.weights[position] }

  saved_picks.count_picks(available, position, available.sum())
}
