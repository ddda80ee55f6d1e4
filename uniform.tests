import random

const word_count: i128 = i128(u64.max_value()) + 1

type Bound = Int where it >= 1

// The first word that would give at least this number, if none were rejected.
fn first_word(number: Int, bound: Int) -> i128 { (word_count * number + bound - 1) / bound }

test "only the extra words are rejected" {
  // 2^64 is one more than a multiple of 3.
  expect scale(0, 3) is none and scale(1, 3) == 0 and scale(u64.max_value(), 3) == 2
  expect scale(0, 1) == 0 and scale(u64.max_value(), 1) == 0
  expect scale(0, 4) == 0 and scale(1 << 62, 4) == 1
}

// With a bound this large, a number has few enough words to count them.
test "every number has the same count of words" (seed: Int) {
  var rng = random.new(seed)
  bound = each(Int.max_value(), 1 << 62, (1 << 62) + 1, rng.between(1 << 58, Int.max_value()))
  for number in [0, rng.below(bound), bound - 1] {
    first = first_word(number, bound)
    words = List.filled_by(Int(first_word(number + 1, bound) - first), at => u64(first + at))
    expect words.count(word => scale(word, bound) == number) == word_count / bound
  }
}

test "a number is within its bound" (word: u64, bound: Bound) {
  if scale(word, bound) is some(number) { expect 0 <= number < bound }
}

test "a rejected word is replaced, and no more are taken" {
  var words: List<u64> = [5, u64.max_value(), 0, 0]
  expect below(3, () => words.pop() else panic("out of words")) == 2
  expect words == [5]
}

test "there's no limit on how many words are rejected" {
  rejected = each(1, 8, 64, 1000, 100_000)
  var used = 0
  number = below(3, () => {
    used += 1
    if used <= rejected { 0 } else { u64.max_value() }
  })

  expect number == 2 and used == rejected + 1
}

data OutOfWords { used: Int }

test "a source that fails isn't asked again, and its failure is passed on" {
  rejected = each(0, 1, 100)
  var used = 0
  expect below(3, () => {
    used += 1
    if used <= rejected { 0 } else { fail OutOfWords { used } }
  }) fails OutOfWords { used: last } and last == rejected + 1
}
