// Weights that each stress building in their own way, for bench/work.stet and test/large.stet.
import random

pub type Shape = equal | scattered | rising | stepping_down | one_giant | long_chain

// The totals are within a small factor of the largest, so that a small table is packed in the same
// way as a large one.
pub fn weights_of(shape: Shape, size: Size) -> List<Int> {
  var rng = random.new(1)
  most = Int.max_value() / size
  List.filled_by(size, index => match shape {
    :equal => most
    :scattered => rng.below(most)
    :rising => most / size * index
    :stepping_down => most / size * (size - index)
    :one_giant => if index == size - 1 { Int.max_value() - size } else { index % 2 }
    // The first item's column can only be filled by passing cells along all the others.
    :long_chain => if index == 0 { 0 } else { most }
  })
}
