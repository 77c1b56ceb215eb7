// Why six swaps of quarters transpose a plane. Each swaps one bit of x with the same bit of y.

part of tiles

type Eighth = Int where 0 <= it < 8

spec fn has_cell(vectors: Vectors, x: Lane, y: Lane) -> Bool { has_bit(vectors[y / 8][y % 8], x) }

// The bits of `b` that are in `mask`, and the other bits of `a`.
spec fn mixed(a: Lane, b: Lane, mask: Lane) -> Lane {
  opaque
  a ^ ((a ^ b) & mask)
}

// The vectors are the plane with each cell's x and y swapped in the bits of `swapped`.
spec fn is_partly_transposed(vectors: Vectors, plane: Plane, swapped: Lane) -> Bool {
  opaque
  every x in 0..64, y in 0..64 {
    has_cell(vectors, x, y) == has_bit(plane[mixed(y, x, swapped)], mixed(x, y, swapped))
  }
}

// Whatever plane was transposed down to quarters of twice this side now is down to this side.
spec fn goes_a_step_further(after: Vectors, before: Vectors, side: Int) -> Bool {
  1 <= side <= 32 and every plane: Plane {
    if is_partly_transposed(before, plane, 64 - 2 * side) {
      is_partly_transposed(after, plane, 64 - side)
    }
  }
}

spec fn has_left_columns(left: u64, side: Int) -> Bool {
  (side, left) is (32, 0x0000_0000_ffff_ffff)
    | (16, 0x0000_ffff_0000_ffff)
    | (8, 0x00ff_00ff_00ff_00ff)
    | (4, 0x0f0f_0f0f_0f0f_0f0f)
    | (2, 0x3333_3333_3333_3333)
    | (1, 0x5555_5555_5555_5555)
}

// Row k of vector v, once the quarters have been swapped.
spec fn swapped_row(vectors: Vectors, v: Eighth, k: Eighth, side: Lane, left: u64) -> u64 {
  swapped_word(
    vectors[v][k],
    vectors[v ^ (side / 8)][k ^ (side % 8)],
    ((v * 8 + k) & side) == 0,
    side,
    left,
  )
}

spec fn swapped_word(own: u64, partner: u64, is_upper: Bool, side: Lane, left: u64) -> u64 {
  if is_upper {
    (own & left) | ((partner & left) <<% side)
  } else {
    (own & ~left) | ((partner >> side) & left)
  }
}

proof fn nothing_is_swapped(vectors: Vectors, plane: Plane) {
  require every v in 0..8, k in 0..8 { vectors[v][k] == plane[v * 8 + k] }
  claim is_partly_transposed(vectors, plane, 0)
}

proof fn all_is_swapped(vectors: Vectors, plane: Plane) {
  require is_partly_transposed(vectors, plane, 63)
  claim every x in 0..64, y in 0..64 { has_cell(vectors, x, y) == has_bit(plane[x], y) }

  prove every x in 0..64, y in 0..64 { mixed(x, y, 63) == y }
}

proof fn word_is_swapped(own: u64, partner: u64, x: Lane, y: Lane, side: Lane, left: u64) {
  require has_left_columns(left, side)
  claim has_bit(swapped_word(own, partner, (y & side) == 0, side, left), x)
    == has_bit(if mixed(y, x, side) == y { own } else { partner }, mixed(x, y, side))
  claim mixed(y, x, side) == y
    or (mixed(y, x, side) / 8 == (y / 8) ^ (side / 8)
      and mixed(y, x, side) % 8 == (y % 8) ^ (side % 8))
}

proof fn swaps_add_up(x: Lane, y: Lane, side: Lane, left: u64) {
  require has_left_columns(left, side)
  claim mixed(mixed(x, y, side), mixed(y, x, side), 64 - 2 * side) == mixed(x, y, 64 - side)
}

proof fn quarters_are_swapped(after: Vectors, before: Vectors, side: Lane, left: u64) {
  require has_left_columns(left, side)
  require every v in 0..8, k in 0..8 { after[v][k] == swapped_row(before, v, k, side, left) }
  claim goes_a_step_further(after, before, side)

  prove every x in 0..64, y in 0..64 {
    has_cell(after, x, y) == has_cell(before, mixed(x, y, side), mixed(y, x, side))
  } by {
    word_is_swapped(
      before[y / 8][y % 8],
      before[(y / 8) ^ (side / 8)][(y % 8) ^ (side % 8)],
      x,
      y,
      side,
      left,
    )
  }

  prove every x in 0..64, y in 0..64 {
    mixed(mixed(x, y, side), mixed(y, x, side), 64 - 2 * side) == mixed(x, y, 64 - side)
  } by {
    swaps_add_up(x, y, side, left)
  }
}
