// Which numbers pick an entry, how many of them there are, and what a pick does to a deal.

part of saved_picks

proof fn pick_is_saved(available: [Int], number: Int, position: Int) {
  require every weight in available { weight >= 0 }
  require 0 <= number < available.sum()
  claim is_pick(available, number, position) == (saved_pick(available, number) == position)

  spec first = saved_pick(available, number)
  prove available[..range_list(0, available.size)[available.size - 1] + 1].sum() > number
  prove is_pick(available, number, first)
}

pub proof fn count_picks(available: [Int], position: Int, limit: Int) {
  require every weight in available { weight >= 0 }
  require 0 <= position < available.size, 0 <= limit <= available.sum()
  decreases limit
  claim range_list(0, limit).count(number => saved_pick(available, number) == position)
    == max(min(available[..position + 1].sum(), limit) - available[..position].sum(), 0)

  if limit > 0 {
    pick_is_saved(available, limit - 1, position)
    count_picks(available, position, limit - 1)
  }
}

// One more number adds its pick to a deal, and makes that entry unavailable.
pub proof fn deal_one_more(
  weights: [Int],
  leave_out: [Int],
  numbers: [Int],
  number: Int,
  position: Int,
) {
  spec picks = saved_deal(weights, leave_out, numbers)
  spec available = available_weights(weights, leave_out + picks)

  require every weight in weights { weight >= 0 }
  require 0 <= number < available.sum(), is_pick(available, number, position)

  claim saved_deal(weights, leave_out, numbers + [number]) == picks + [position]
  claim available_weights(weights, leave_out + (picks + [position]))
    == available.with_item_at(position, 0)

  pick_is_saved(available, number, position)
}
