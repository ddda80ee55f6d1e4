// Draws and deals from a source of random 64-bit words, in place of numbers in a range.

part of alias_table

// A u64, and nothing narrower. A parameter of plain u64 would also accept a u32, a u16 or a u8, and
// fill its high bits with zeros. To use a 32-bit generator, join two of its values into each word.
pub trait Word64 { word(self) -> u64 }

u64 is Word64 {
  fn word(self) -> u64 { self }
}

Box<W: Word64> is Word64 {
  fn word(self) -> u64 { W.word(self) }
}

Frozen<W: Word64 + Owned> is Word64 {
  fn word(self) -> u64 { W.word(self) }
}

// Draws an item from raw bits, with no bias. `next_word` has to return a u64 of 64 uniform random
// bits, and a source of a narrower type doesn't compile. One that has a u64 on one path and a u32
// on another does compile, and skews the odds, so join two u32s on that path.
//
// This takes constant time only on average, since it rejects words that would favor some items. It
// usually takes two words, and a source that's stuck on a rejected one makes it loop forever. For a
// limit, have the source fail after so many words.
pub inline fn AliasTable.draw_from_bits<T, E>(self, next_word: fn() -> any Word64 fails E) -> read T
    fails E {
  @draw_from_u64s(() => next_word().word())
}

// These claims can't go on `draw_from_bits`, since `stet add` doesn't follow a claim about calls
// through a trait's member. That function is inline so that its callers' proofs still get them, and
// source_claims.stet's `draw_from_words` holds it to them, whatever its body is.
fn AliasTable.draw_from_u64s<T, E>(self, next_word: fn() -> u64 fails E) -> read T fails E {
  // These say the same as `draw`'s claims, of the numbers that `uniform.below` makes.
  claim before uniform.below(bound) {
    uniform.below never failed
      and bound == if uniform.below never called { @size() } else { @total }
  } except [next_word]

  claim if succeeds {
    uniform.below.calls.map(call => call.result) is [some(column), some(height)]
      and identical(result, @item_at(column, height))
  } else {
    uniform.below failed _
  } except [next_word]

  @draw(bound => uniform.below(bound, next_word))
}

// Deals from raw bits. It makes each pick's number from `next_word` just as `draw_from_bits` does,
// so a source of a narrower type than u64 doesn't compile, and a stuck one makes it loop forever.
pub inline fn AliasTable.deal_from_bits<T, E>(
  self,
  count: Int,
  leave_out: [Int],
  next_word: fn() -> any Word64 fails E,
) -> List<Int> fails DealError | E {
  @deal(count, leave_out, bound => uniform.below(bound, () => next_word().word()))
}
