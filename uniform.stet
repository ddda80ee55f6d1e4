// Turns random 64-bit words into numbers in a range, without the bias of `word % bound`.

// Returns a uniform number in `0..bound`, if the words are uniform and independent. Under half of
// all words are rejected, so it takes fewer than two on average, though there's no limit.
pub fn below<E>(bound: Int, next_word: fn() -> u64 fails E) -> Int fails E {
  require bound >= 1

  loop {
    if scale(next_word(), bound) is some(number) { return number }
  }
}

// Lemire's method: the number is the high half of `word * bound`. That alone would give some
// numbers one more word than others, so it returns none for those `2^64 % bound` extra words.
fn scale(word: u64, bound: Int) -> Int? {
  require bound >= 1

  range = u64(bound)
  low = word *% range

  // The first test is implied by the second, and nearly always saves its division.
  if low < range and low < (0 -% range) % range { return none }
  Int(word.mul_high(range))
}
