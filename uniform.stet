// Turns random 64-bit words into numbers in a range, without the bias of `word % bound`.

part lemmas/uniform

// Returns a uniform number in `0..bound`, if the words are uniform and independent. Under half of
// all words are rejected, so it takes fewer than two on average, though there's no limit. A
// panic at some limit would break the promise that users' own proofs rely on.
pub fn below<E>(bound: Int, next_word: fn() -> u64 fails E) -> Int fails E {
  require bound >= 1
  claim if succeeds { 0 <= result < bound }

  // The number comes from the first word that `scale` accepts, however many it rejects. The source
  // is let off, so that it may draw from a table itself.
  claim before read_word {
    read_word never failed and every read_word returned word { scale(word, bound) is none }
  } except [next_word]

  claim if succeeds {
    last read_word returned word and scale(word, bound) == result
  } else {
    read_word failed _
  } except [next_word]

  loop {
    if scale(read_word(next_word), bound) is some(number) { return number }
  }
}

// A claim can't name a parameter's calls, so every word has to be read through this.
inline fn read_word<E>(next_word: fn() -> u64 fails E) -> u64 fails E { next_word() }

// Lemire's method: the number is the high half of `word * bound`. That alone would give some
// numbers one more word than others, so it returns none for those `2^64 % bound` extra words.
fn scale(word: u64, bound: Int) -> Int? {
  require bound >= 1
  spec product = Int(word) * bound
  claim (result is none) == (product % word_count() < word_count() % bound)
  claim if result is some(number) { number == product / word_count() and 0 <= number < bound }
  claim never panics

  range = u64(bound)
  low = word *% range

  // This is `low < 2^64 % range`. The first test nearly always saves the division, and since that
  // depends on the word, the compiler can't do it ahead of each of a caller's loops.
  if low < range and (~low) % range < range - 1 - low { return none }
  Int(word.mul_high(range))
}

spec fn word_count() -> Int { 1 << 64 }

// Every number in range comes from the same count of words, which is as many as it could be.
pub proof fn scale_is_unbiased(bound: Int, number: Int) {
  require 0 <= number < bound <= Int.max_value()
  claim range_list(0, word_count()).count(word => scale(u64(word), bound) == number)
    == word_count() / bound

  spec first = first_accepted(bound, number)
  spec end = first + word_count() / bound
  prove every word in 0..word_count() {
    (scale(u64(word), bound) == number) == (first <= word < end)
  } by {
    words_form_a_run(bound, number, word)
  }

  // The two tests pass as many words. Only `stet publish` needs to be told this.
  count_same(
    range_list(0, word_count()),
    word => scale(u64(word), bound) == number,
    word => first <= word < end,
  )

  count_run(first, end, word_count())
}
