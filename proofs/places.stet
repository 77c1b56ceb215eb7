// How often each cell is in a list of places. That turns a sum over the list into one over cells.

part of places

pub spec fn every_place() -> Rect { rect(0, 0, half_limit, half_limit) }

pub spec fn count_at(places: [u32], x: Int, y: Int) -> Int {
  places.count(at => x_of(at) == x and y_of(at) == y)
}

// How often (x, y) is among the first `count` places. If it `alternates`, every second one counts
// against it.
pub spec fn weight_at(places: [u32], count: Int, alternates: Bool, x: Int, y: Int) -> Int {
  decreases count
  claim if not alternates and 0 <= count <= places.size {
    result == count_at(places[..count], x, y)
  }

  if not 0 < count <= places.size { return 0 }
  weight = Int(x_of(places[count - 1]) == x and y_of(places[count - 1]) == y)
  weight_at(places, count - 1, alternates, x, y)
    + if alternates and count % 2 == 0 { -weight } else { weight }
}

// Places are found by taking one bit at a time from a mask.
pub proof fn lowest_bit_is_cleared(bits: u64) {
  spec (lowest, rest) = (bits.trailing_zeros(), masks.clear_first_set_bit(bits))
  claim (bits == 0) == (bits.count_ones() == 0)
  claim bits == 0 or (has_bit(bits, lowest) and rest.count_ones() == bits.count_ones() - 1)
  claim every k in 0..64 { has_bit(rest, k) == (has_bit(bits, k) and k != lowest) }
}
