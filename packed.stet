// Keeps a table's columns in 4 bytes each, since a draw's time is mostly a wait for memory.
//
// A column's word has its alias in the low bits, and its cut above them. A small table's cuts fit
// whole. Other tables keep only the top bits, which settle nearly every draw. For the rest, the
// exact cut can be recovered: a light item's is the cells that it's due, and the heavy items' are
// kept on the side.

import masks
import ./columns { Column, cells_due, lay_out }
import ./heavy_set { HeavySet }

// A table uses at most one of the two lists. This isn't a variant, because this way a draw's test
// of its index also finds which list that is.
pub type PackedColumns {
  small: List<u32> = [],
  rounded: List<u32> = [],
  format: Format = small_format,
  rest: Box<Rest>? = none,
}

// What a table that isn't small keeps beside its rounded words, or in place of them.
type Rest = heavy_cuts(HeavyCuts) | plain(List<Column>)

const max_small_size = 256
const max_small_total = (1 << 23) - 1

// Longer aliases would leave so little of a cut that many draws would need the rest of it.
const max_rounded_size = 1 << 24

// The heavy items' cuts, in order. Those past the end of `cuts` fill their own columns.
type HeavyCuts { heavy: HeavySet, cuts: List<Int> }

// How one table's words are made.
type Format { scale: u64, alias_mask: u32 }

fn Format.new(size: Size, total: Int) -> Format {
  require 1 <= size <= max_rounded_size, total >= 1

  Format {
    scale: u64(1) << (63 - u64(total).bit_width()),
    alias_mask: (u32(1) << u64(size - 1).bit_width()) - 1,
  }
}

// Scales a distance up a column to 32 bits. It's in half cells, because a cut is between two cells
// and a height is the middle of one. So the two only tie if rounding makes them.
fn Format.level(self, half_cells: u64) -> u32 { u32((half_cells * @scale) >> 32) }

fn Format.word(self, cut: Int, alias: Size) -> u32 {
  (@level(u64(cut) * 2) & ~@alias_mask) | u32(alias)
}

// Small tables all have this format, so that a draw can take their words apart with constants.
const small_format = Format.new(max_small_size, max_small_total)

fn small_column(word: u32) -> Column { Column { cut: word >> 9, alias: word & 255 } }

// Returns the columns that `lay_out` does. Only tests pass a `max_size`.
pub fn pack(weights: [Int], total: Int, max_size: Size = max_rounded_size) -> PackedColumns {
  proved require total == weights.sum(), total >= 1, every weight in weights { weight >= 0 }

  if weights.size > max_size {
    return PackedColumns { rest: Box.of(Rest.plain(lay_out(weights, total))) }
  }

  heavy = HeavySet.new(weights, total)
  if weights.size <= max_small_size and total <= max_small_total {
    return PackedColumns { small: sweep(weights, total, heavy, small_format, keeps_cuts: false).0 }
  }

  format = Format.new(weights.size, total)
  (rounded, cuts) = sweep(weights, total, heavy, format, keeps_cuts: true)
  PackedColumns { rounded, format, rest: Box.of(Rest.heavy_cuts(HeavyCuts { heavy, cuts })) }
}

// This is the sweep of `lay_out`, but it writes words, and its cursors jump straight to the next
// light or heavy item. It also returns the exact cuts of the donors that it topped up, if asked.
fn sweep(
  weights: [Int],
  total: Int,
  heavy: HeavySet,
  format: Format,
  keeps_cuts: Bool,
) -> (List<u32>, List<Int>) {
  full = format.word(total, 0)
  var words = List.filled_by(weights.size, index => full | u32(index)), cuts = List<Int>()
  if keeps_cuts { cuts.reserve_exact(heavy.size) }

  var donor = heavy.next(0)
  var spare = cells_due(weights, donor) - total
  for block in 0..weights.size.ceil_div(64) {
    var lights = heavy.lights_in(block)
    while lights != 0 {
      index = block * 64 + masks.first_set_bit(lights)
      if index >= weights.size { break }
      lights = masks.clear_first_set_bit(lights)

      cells = weights[index] * weights.size
      words[index] = format.word(cells, donor)
      spare -= total - cells
      while spare < 0 {
        next = heavy.next(donor + 1)
        cut = Int(total + spare)
        words[donor] = format.word(cut, next)
        if keeps_cuts { cuts.push(cut) }
        spare += cells_due(weights, next) - total
        donor = next
      }
    }
  }

  (words, cuts)
}

// Returns the index of the item in a cell, or none if no word can tell.
pub fn PackedColumns.quick_index_at(self, column: Size, height: Int) -> Size? {
  require height >= 0

  if @small.get(column) is some(word) { return small_column(word).index_at(column, height) }

  word = try @rounded.get(column)
  level = @format.level(u64(height) * 2 + 1)
  if (level ^ word) <= @format.alias_mask { return none }
  if level < word { column } else { Size(word & @format.alias_mask) }
}

// Returns one column exactly, given the weights and the total that were packed.
pub fn PackedColumns.unpack(self, weights: [Int], total: Int, index: Size) -> Column {
  rest = @rest else return small_column(@small[index])
  match rest.value {
    :heavy_cuts(cuts) => Column {
      cut: cuts.exact_cut(weights, total, index),
      alias: @rounded[index] & @format.alias_mask,
    }
    :plain(columns) => columns[index]
  }
}

fn HeavyCuts.exact_cut(self, weights: [Int], total: Int, index: Size) -> Int {
  if not @heavy.has(index) { return weights[index] * weights.size }
  @cuts.get(@heavy.count_before(index)) else total
}
