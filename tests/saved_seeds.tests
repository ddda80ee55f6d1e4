// Users' saved seeds rely on which numbers select which item, so these answers must never change.
// They were recorded from the package before it was tuned. If one fails, mend the code.
//
// This file shares nothing with the package or its other tests, so that it can't change with them.
import alias_table { AliasTable }

// This is the step of the 64-bit FNV-1a hash, with a shift so that high bits reach the low ones.
fn mix(hash: u64, number: Int) -> u64 {
  product = (hash ^ u64(number)) *% 0x100_0000_01b3
  product ^ (product >> 29)
}

// Knuth's 64-bit linear congruential generator.
fn next_word(edit state: u64) -> u64 {
  state = state *% 6_364_136_223_846_793_005 +% 1_442_695_040_888_963_407
  state
}

type Shape = scattered | tied | rising | falling | mostly_zero | long_chain

// The items are their own indexes, and no weight is above `most`.
fn table_of(shape: Shape, size: Size, most: Int) -> AliasTable<Int> {
  var state = u64(size)
  AliasTable.new(List.filled_by(size, index => {
    noise = Int(next_word(edit state) >> 1)
    weight = match shape {
      :scattered => noise % most + 1
      // The mean is the middle weight, so donors often have exactly nothing to spare.
      :tied => most / 4 * [2, 0, 4, 3, 2, 1, 4, 0][index % 8]
      :rising => Int(i128(most) * (index + 1) / size)
      :falling => most / (index + 1)
      :mostly_zero => if index == size / 2 or (noise >> 40) % 50 == 0 { most } else { 0 }
      :long_chain => if index == 1 { 0 } else { most }
    }

    (Int(index), weight)
  }))
}

// The tables are of each kind that's packed in its own way, and are on both sides of each limit.
fn tables_of(shape: Shape) -> List<AliasTable<Int>> {
  [1, 2, 8, 63, 64, 65, 256, 257, 1000].flat_map(size => {
    [4, 1000, 1 << 32, Int.max_value() / size].map(most => table_of(shape, Size(size), most))
  })
}

// Hashes each column's lowest item, its highest, and the height at which they change.
fn grid_hash(shape: Shape) -> u64 {
  var hash: u64 = 0
  for table in tables_of(shape) {
    for column in 0..table.size() {
      lowest = table.item_at(column, 0)
      var low = 0, high = table.total
      while high - low > 1 {
        middle = low + (high - low) / 2
        if table.item_at(column, middle) == lowest { low = middle } else { high = middle }
      }

      hash = mix(mix(mix(hash, lowest), high), table.item_at(column, table.total - 1))
    }
  }

  hash
}

test grid_hash {
  :scattered   => 0x680a_339e_9d40_0f6b
  :tied        => 0x0eeb_8ae9_e9eb_d67f
  :rising      => 0x7440_8043_f3b9_ba03
  :falling     => 0x28ff_d06a_eb35_8244
  :mostly_zero => 0xf425_1d57_79d4_2dfe
  :long_chain  => 0x0f35_9188_53b4_b009
}

// Hashes the items that one stream of words draws, in turn through `draw` and `draw_from_bits`.
fn draws_hash(shape: Shape) -> u64 {
  var hash: u64 = 0, state: u64 = 2027
  for table in tables_of(shape) {
    for _ in 0..100 {
      hash = mix(hash, table.draw(bound => Int(next_word(edit state) >> 1) % bound))
      hash = mix(hash, table.draw_from_bits(() => next_word(edit state)))
    }
  }

  hash
}

test draws_hash {
  :scattered   => 0x8b19_1cec_46a5_0ae1
  :tied        => 0x705f_b73d_8787_9c19
  :rising      => 0x285d_6987_15b1_4612
  :falling     => 0xbd94_f514_29f8_985b
  :mostly_zero => 0xb11e_3d83_1c36_42a9
  :long_chain  => 0x023f_e2a6_6ff2_5534
}
