// Why packed columns are exact. The proof follows the plain columns that the sweep's words stand
// for, and those are exact for the same reason as in lemmas/columns.stet.
//
// These spec functions avoid calling ordinary code, even `u64.max_value()`. A user's project can't
// assume that such a call returns, and then can't rule out panics. test/importer.sh checks that.

part of packed

// The columns are exact, and the fields that a draw reads agree with them.
pub spec fn PackedColumns.is_valid(self, weights: [Int], total: Int) -> Bool {
  if not is_exact(@unpacked, weights, total) { return false }

  rest = @rest
    else return @small.size == weights.size
      and @rounded.size == 0
      and every index, word in @small { is_small_word(word, @unpacked[index]) }

  @small.size == 0 and match rest.value {
    :heavy_cuts(HeavyCuts { heavy, cuts }) => {
      @format.fits(weights.size, total)
        and @format.encodes_all(@rounded, @unpacked)
        and heavy.describes(weights, total)
        and has_heavy_cuts(cuts, @unpacked, weights, total)
    }
    :plain(plain) => @rounded.size == 0 and plain == @unpacked
  }
}

// The part of that which a quick draw needs.
spec fn PackedColumns.has_words_of_columns(self) -> Bool {
  every index, column in @unpacked {
    column.cut >= 0
      and (index >= @small.size or is_small_word(@small[index], column))
      and (index >= @rounded.size
        or @format.fits(1, column.cut) and @format.encodes(@rounded[index], column))
  }
}

// This says what `small_column` does, with the same numbers.
spec fn is_small_word(word: u32, column: Column) -> Bool {
  column.cut == word >> 9 and column.alias == (word & 255)
}

// A height doesn't overflow when it's scaled to compare it with a rounded word.
spec fn PackedColumns.can_scale(self, height: Int) -> Bool {
  @rounded.size == 0 or @format.fits(1, height + 1)
}

// Every alias fits under the mask, and no distance up a column overflows when it's scaled.
spec fn Format.fits(self, size: Int, total: Int) -> Bool {
  (@alias_mask & (@alias_mask +% 1)) == 0
    and size - 1 <= @alias_mask
    and total * 2 * @scale < 1 << 64
}

proof fn column_fits(format: Format, size: Int, total: Int, cut: Int, alias: Int) {
  require format.fits(size, total), 0 <= cut <= total, alias < size
  claim format.fits(alias + 1, cut)
}

spec fn Format.encodes(self, word: u32, column: Column) -> Bool {
  (word & @alias_mask) == column.alias
    and (word ^ u32.wrap(column.cut * 2 * Int(@scale) / (1 << 32))) <= @alias_mask
}

spec fn Format.encodes_all(self, words: [u32], plain: [Column]) -> Bool {
  words.size == plain.size and every index, word in words { @encodes(word, plain[index]) }
}

// Each light item's cut is its due, and each heavy item's is in `cuts`, or else is the total.
spec fn has_heavy_cuts(cuts: [Int], plain: [Column], weights: [Int], total: Int) -> Bool {
  every item, column in plain {
    column.cut
      == if due(weights, item) < total {
        due(weights, item)
      } else {
        cuts.get(heavy_count(weights, total, item)) else total
      }
  }
}

// The heavy items before the donor have their cuts in `cuts`.
spec fn has_cuts_so_far(
  cuts: [Int],
  plain: [Column],
  weights: [Int],
  total: Int,
  donor: Int,
) -> Bool {
  cuts.size == heavy_count(weights, total, donor) and every item, column in plain {
    if item < donor and due(weights, item) >= total {
      cuts.get(heavy_count(weights, total, item)) == column.cut
    }
  }
}

// What holds throughout the sweep, once the light items before `done` have been topped up.
spec fn is_sweeping(
  plain: [Column],
  weights: [Int],
  total: Int,
  done: Int,
  donor: Int,
  spare: Int,
) -> Bool {
  columns.is_exact_so_far(plain, weights, total, done, donor, spare)
    and is_saved_so_far(plain, weights, total, done, donor)
    and -total <= spare <= due(weights, donor)
    and spare + columns.surplus(weights, total, donor + 1)
      == columns.shortfall(weights, total, done)
    and every item, column in plain {
      if item < done and due(weights, item) < total { column.cut == due(weights, item) }
    }
}

proof fn skip_heavy_items(
  plain: [Column],
  weights: [Int],
  total: Int,
  start: Int,
  end: Int,
  donor: Int,
  spare: Int,
) {
  require is_sweeping(plain, weights, total, start, donor, spare), spare >= 0
  require 0 <= start <= end <= weights.size,
    every item in start..end { due(weights, item) >= total }
  claim is_sweeping(plain, weights, total, end, donor, spare)

  // Passing a heavy item doesn't change what the light ones still need.
  columns.heavies_add_no_shortfall(weights, total, start, end)
  saved_grid.skipping_is_saved(plain, weights, total, start, end, donor)
}

proof fn surplus_has_a_donor(heavy: HeavySet, weights: [Int], total: Int, start: Int) {
  require heavy.describes(weights, total), start >= 0, columns.surplus(weights, total, start) > 0
  claim any item in start..heavy.capacity() { heavy.holds(item) }
}

proof fn top_up_donor(
  plain: [Column],
  weights: [Int],
  total: Int,
  done: Int,
  donor: Size,
  spare: Int,
  next: Size,
) {
  require is_sweeping(plain, weights, total, done, donor, spare)

  // The lower bounds follow from the line above, but `stet publish` needs them to be written out.
  require -total <= spare < 0, 1 <= total <= Int.max_value()
  require 0 <= done <= weights.size, donor < next < weights.size, due(weights, next) >= total
  require every item in donor + 1..next { due(weights, item) < total }

  spec after = plain.with_item_at(donor, Column { cut: total + spare, alias: next })
  claim is_sweeping(after, weights, total, done, next, spare + due(weights, next) - total)

  columns.lights_add_no_surplus(weights, total, donor + 1, next)
  saved_grid.donor_is_saved(plain, weights, total, done, donor, after[donor])
}

proof fn keep_cut(
  cuts: [Int],
  plain: [Column],
  weights: [Int],
  total: Int,
  donor: Size,
  column: Column,
) {
  require donor < column.alias < plain.size, due(weights, donor) >= total
  require every item in donor + 1..column.alias { due(weights, item) < total }
  claim if has_cuts_so_far(cuts, plain, weights, total, donor) {
    has_cuts_so_far(
      cuts + [column.cut],
      plain.with_item_at(donor, column),
      weights,
      total,
      column.alias,
    )
  }

  // The next donor is the next heavy item, so its cut will be the next in the list.
  heavy_set.lights_are_not_counted(weights, total, donor + 1, column.alias)
}

// Nothing is spare at the end, so the donor and the heavy items after it just fill their columns.
proof fn finish_sweep(
  cuts: [Int],
  plain: [Column],
  weights: [Int],
  total: Int,
  donor: Size,
  spare: Int,
) {
  require is_sweeping(plain, weights, total, weights.size, donor, spare), spare >= 0
  claim is_exact(plain, weights, total)
  claim is_saved_grid(plain, weights, total)
  claim if has_cuts_so_far(cuts, plain, weights, total, donor) {
    has_heavy_cuts(cuts, plain, weights, total)
  }

  // The grid is the saved one for the same reason as in the plain sweep.
  saved_grid.finished_grid_is_saved(plain, weights, total, donor)

  // Those items are all past the end of `cuts`.
  prove every item in donor..weights.size {
    heavy_count(weights, total, item) >= heavy_count(weights, total, donor)
  } by {
    // A later item has at least as many heavy items before it.
    heavy_set.count_never_falls(weights, total, donor, item)
  }
}

// Scaling and rounding keep the order of a height and a cut, unless they make them equal.
proof fn levels_keep_order(format: Format, word: u32, column: Column, height: Int, level: u32) {
  require height >= 0, column.cut >= 0, format.fits(1, column.cut), format.encodes(word, column)
  require level == (height * 2 + 1) * Int(format.scale) / (1 << 32)
  require (level ^ word) > format.alias_mask
  claim (level < word) == (height < column.cut)

  spec cut_level = column.cut * 2 * Int(format.scale) / (1 << 32)
  top_bits_decide(level, word, u32(cut_level), format.alias_mask)
}

proof fn top_bits_decide(level: u32, word: u32, cut_level: u32, mask: u32) {
  require (mask & (mask +% 1)) == 0, (word ^ cut_level) <= mask < (level ^ word)
  claim level != cut_level and (level < word) == (level < cut_level) by bits
}
