// Keeps a table's columns in 4 bytes each, since a draw's time is mostly a wait for memory.
//
// A column's word has its alias in the low bits, and its cut above them. A small table's cuts fit
// whole. Other tables keep only the top bits, which settle nearly every draw. For the rest, the
// exact cut can be recovered: a light item's is the cells that it's due, and the heavy items' are
// kept on the side.

part lemmas/packed

// Each function here and in the imports rules out its own panics, whoever calls it. A user's proof
// needs that to know that a draw returns.
must not panic

import masks
import ./columns { Column, cells_due, due, is_exact, lay_out }
import ./heavy_set { HeavySet, heavy_count }
import ./saved_grid { is_saved_grid, is_saved_so_far }

// A table uses at most one of the two lists. This isn't a variant, because this way a draw's test
// of its index also finds which list that is.
pub type PackedColumns {
  small: List<u32> = [],
  rounded: List<u32> = [],
  format: Format = small_format,
  rest: Box<Rest>? = none,
  // The columns that the other fields stand for.
  pub readonly unpacked: ProofOnly<List<Column>>,
}

// What a table that isn't small keeps beside its rounded words, or in place of them.
type Rest = heavy_cuts(HeavyCuts) | plain(List<Column>)

const max_small_size = 256
const max_small_total = (1 << 23) - 1

// Longer aliases would leave so little of a cut that many draws would need the rest of it.
const max_rounded_size = 1 << 24

// The heavy items' cuts, in order. Those past the end of `cuts` fill their own columns.
type HeavyCuts { heavy: HeavySet, cuts: List<Int> }

// How one table's words are made.
type Format { scale: u64, alias_mask: u32 }

fn Format.new(size: Size, total: Int) -> Format {
  require 1 <= size <= max_rounded_size, total >= 1
  claim result.fits(size, total)

  // The scale is the largest power of two by which a whole column still fits in a u64. A column is
  // `2 * total` half cells, which takes one more bit than `total`, so this has 63 and not 64.
  Format {
    scale: u64(1) << (63 - u64(total).bit_width()),
    alias_mask: (u32(1) << u64(size - 1).bit_width()) - 1,
  }
}

// Scales a distance up a column to 32 bits. It's in half cells, because a cut is between two cells
// and a height is the middle of one. So the two only tie if rounding makes them.
fn Format.level(self, half_cells: u64) -> u32 {
  proved require Int(half_cells) * @scale < 1 << 64

  u32((half_cells * @scale) >> 32)
}

fn Format.word(self, cut: Int, alias: Size) -> u32 {
  proved require cut >= 0, @fits(alias + 1, cut)
  claim @encodes(result, Column { cut, alias })
  claim never panics

  (@level(u64(cut) * 2) & ~@alias_mask) | u32(alias)
}

// Small tables all have this format, so that a draw can take their words apart with constants.
const small_format = Format.new(max_small_size, max_small_total)

// These numbers have to agree with `small_format`, and the proofs fail if they don't. It puts a cut
// in a word's top 23 bits, which leaves 9 below them, and its `alias_mask` is 255.
fn small_column(word: u32) -> Column { Column { cut: word >> 9, alias: word & 255 } }

// Returns the columns that `lay_out` does. Only tests pass a `max_size`.
pub fn pack(weights: [Int], total: Int, max_size: Size = max_rounded_size) -> PackedColumns {
  proved require total == weights.sum(), total >= 1, every weight in weights { weight >= 0 }
  proved require max_size <= max_rounded_size
  claim result.is_valid(weights, total)
  claim is_saved_grid(result.unpacked, weights, total)
  claim never panics
  claim terminates

  if weights.size > max_size {
    plain = lay_out(weights, total)
    return PackedColumns { unpacked: proof_only(plain), rest: Box.of(Rest.plain(plain)) }
  }

  heavy = HeavySet.new(weights, total)
  if weights.size <= max_small_size and total <= max_small_total {
    Swept { words, unpacked, .. } = sweep(weights, total, heavy, small_format, keeps_cuts: false)
    return PackedColumns { small: words, unpacked }
  }

  format = Format.new(weights.size, total)
  Swept { words, cuts, unpacked } = sweep(weights, total, heavy, format, keeps_cuts: true)
  rest = Box.of(Rest.heavy_cuts(HeavyCuts { heavy, cuts }))
  PackedColumns { rounded: words, format, rest, unpacked }
}

type Swept { words: List<u32>, cuts: List<Int>, unpacked: ProofOnly<List<Column>> }

// This is the sweep of `lay_out`, but it writes words, and its cursors jump straight to the next
// light or heavy item. It also returns the exact cuts of the donors that it topped up, if asked.
fn sweep(weights: [Int], total: Int, heavy: HeavySet, format: Format, keeps_cuts: Bool) -> Swept {
  proved require total == weights.sum(), total >= 1, every weight in weights { weight >= 0 }
  proved require heavy.describes(weights, total), format.fits(weights.size, total)
  claim is_exact(result.unpacked, weights, total)
  claim is_saved_grid(result.unpacked, weights, total)
  claim format.encodes_all(result.words, result.unpacked)
  claim if keeps_cuts { has_heavy_cuts(result.cuts, result.unpacked, weights, total) }
  claim never panics
  claim terminates

  var words = List.filled_by(weights.size, index => format.word(total, index)), cuts = List<Int>()
  if keeps_cuts { cuts.reserve_exact(heavy.size) }

  proof columns.some_item_is_heavy(weights, total)
  var donor = heavy.next(0)
  var spare = cells_due(weights, donor) - total
  spec var plain = range_list(0, weights.size).map(index => Column { cut: total, alias: index })
  spec var done = 0
  proof columns.surplus_matches_shortfall(weights, total, 0)
  proof columns.lights_add_no_surplus(weights, total, 0, donor)
  proof heavy_set.lights_are_not_counted(weights, total, 0, donor)

  // Each 64 here is the size of heavy_set.stet's blocks, since `lights_in` returns one as a u64.
  for block in 0..weights.size.ceil_div(64) {
    invariant done == min(block * 64, weights.size) and spare >= 0
    invariant is_sweeping(plain, weights, total, done, donor, spare)
    invariant format.encodes_all(words, plain)
    invariant if keeps_cuts { has_cuts_so_far(cuts, plain, weights, total, donor) }

    var lights = heavy.lights_in(block)
    while lights != 0 {
      invariant block * 64 <= done <= min(block * 64 + 64, weights.size) and spare >= 0
      invariant every item in block * 64..block * 64 + 64 {
        has_bit(lights, item - block * 64) == (item >= done and due(weights, item) < total)
      }

      invariant is_sweeping(plain, weights, total, done, donor, spare)
      decreases lights

      index = block * 64 + masks.first_set_bit(lights)
      if index >= weights.size { break }
      lights = masks.clear_first_set_bit(lights)

      proof skip_heavy_items(plain, weights, total, done, index, donor, spare)
      proof columns.top_up_light(plain, weights, total, index, donor, spare)
      proof saved_grid.light_is_saved(plain, weights, total, index, donor)
      cells = weights[index] * weights.size
      spec plain = plain.with_item_at(index, Column { cut: cells, alias: donor })
      spec done = index + 1
      proof column_fits(format, weights.size, total, cells, donor)
      words[index] = format.word(cells, donor)
      spare -= total - cells
      while spare < 0 {
        invariant is_sweeping(plain, weights, total, done, donor, spare)
        invariant format.encodes_all(words, plain)
        decreases weights.size - donor

        proof surplus_has_a_donor(heavy, weights, total, donor + 1)
        next = heavy.next(donor + 1)
        cut = Int(total + spare)
        proof top_up_donor(plain, weights, total, done, donor, spare, next)
        proof keep_cut(cuts, plain, weights, total, donor, Column { cut, alias: next })
        spec plain = plain.with_item_at(donor, Column { cut, alias: next })
        words[donor] = format.word(cut, next)
        if keeps_cuts { cuts.push(cut) }
        spare += cells_due(weights, next) - total
        donor = next
      }
    }

    spec end = min(block * 64 + 64, weights.size)
    proof skip_heavy_items(plain, weights, total, done, end, donor, spare)
    spec done = end
  }

  proof finish_sweep(cuts, plain, weights, total, donor, spare)
  Swept { words, cuts, unpacked: proof_only(plain) }
}

// Returns the index of the item in a cell, or none if no word can tell.
pub fn PackedColumns.quick_index_at(self, column: Size, height: Int) -> Size? {
  require height >= 0
  proved require @has_words_of_columns(), column < @unpacked.size, @can_scale(height)
  claim if result is some(index) { index == @unpacked[column].index_at(column, height) }

  if @small.get(column) is some(word) { return small_column(word).index_at(column, height) }

  word = try @rounded.get(column)
  level = @format.level(u64(height) * 2 + 1)

  // The word's low bits are its alias, so only those above the mask are the cut's. If the level has
  // the same bits there, the height is too close to the cut to tell. Otherwise they decide the `<`.
  if (level ^ word) <= @format.alias_mask { return none }
  proof levels_keep_order(@format, word, @unpacked[column], height, level)
  if level < word { column } else { Size(word & @format.alias_mask) }
}

// Returns one column exactly, given the weights and the total that were packed.
pub fn PackedColumns.unpack(self, weights: [Int], total: Int, index: Size) -> Column {
  proved require @is_valid(weights, total), index < weights.size
  claim result == @unpacked[index]
  claim never panics

  rest = @rest else return small_column(@small[index])
  match rest.value {
    :heavy_cuts(cuts) => Column {
      cut: cuts.exact_cut(weights, total, index),
      alias: @rounded[index] & @format.alias_mask,
    }
    :plain(columns) => columns[index]
  }
}

fn HeavyCuts.exact_cut(self, weights: [Int], total: Int, index: Size) -> Int {
  proved require @heavy.describes(weights, total), index < weights.size

  proof heavy_set.rank_is_count(@heavy, weights, total, index)
  if not @heavy.has(index) { return weights[index] * weights.size }
  @cuts.get(@heavy.count_before(index)) else total
}
