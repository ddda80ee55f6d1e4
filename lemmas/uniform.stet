// Why `scale` is unbiased. The words that give a number are consecutive, and every number's run is
// equally long.

part of uniform

// The first word that `scale` turns into this number.
spec fn first_accepted(bound: Int, number: Int) -> Int {
  if bound < 1 { return 0 }
  (number * word_count() + word_count() % bound + bound - 1) / bound
}

proof fn words_form_a_run(bound: Int, number: Int, word: Int) {
  require 0 <= number < bound <= Int.max_value(), 0 <= word < word_count()

  spec first = first_accepted(bound, number)
  spec end = first + word_count() / bound
  claim (scale(u64(word), bound) == number) == (first <= word < end)

  scaling_keeps_order(word, first, bound)
}

proof fn count_run(first: Int, end: Int, limit: Int) {
  require 0 <= first <= end, limit >= 0
  decreases limit
  claim range_list(0, limit).count(word => first <= word < end) == max(min(end, limit) - first, 0)

  if limit > 0 { count_run(first, end, limit - 1) }
}
