// Squares of 64 by 64 cells, which are turned without being unpacked.

part proofs/transposing

import ./cells { Cell, Lane, Word }
import ./geometry { Turn }

// One bit of each cell in a tile. Bit x of item y belongs to the cell (x, y).
pub type Plane = [u64; 64]

pub data Tile { low: Plane = [0; 64], high: Plane = [0; 64] }

pub inline fn Tile.row(self, y: Lane) -> Word { Word { low: @low[y], high: @high[y] } }

pub spec fn Tile.cell(self, x: Lane, y: Lane) -> Cell { @row(y).cell(x) }

pub inline fn Tile.put_row(edit self, y: Int, word: Word) {
  @low[y] = word.low
  @high[y] = word.high
}

pub simd fn Tile.is_blank(self) -> Bool {
  claim result == every y in 0..64 { @row(y).known() == 0 }

  var known = [u64(0); 8]
  for group in 0..8 {
    for k in 0..8 { known[k] |= @row(group * 8 + k).known() }
  }

  var any_known: u64 = 0
  for k in 0..8 { any_known |= known[k] }
  any_known == 0
}

// Where the cell that a turn takes to (x, y) comes from.
pub spec fn source_of(turn: Turn, x: Lane, y: Lane) -> (Lane, Lane) {
  match turn {
    :zero => (x, y)
    :quarter => (y, 63 - x)
    :half => (63 - x, 63 - y)
    :three_quarters => (63 - y, x)
  }
}

// Turns the tile clockwise about its center.
pub fn Tile.turn(edit self, turn: Turn) {
  claim every x in 0..64, y in 0..64 {
    @cell(x, y) == (old self).cell(source_of(turn, x, y).0, source_of(turn, x, y).1)
  }

  turn_plane(edit @low, turn)
  turn_plane(edit @high, turn)
}

fn turn_plane(edit plane: Plane, turn: Turn) {
  claim every x in 0..64, y in 0..64 {
    has_bit(plane[y], x) == has_bit((old plane)[source_of(turn, x, y).1], source_of(turn, x, y).0)
  }

  match turn {
    :zero => {}
    :quarter => {
      flip_rows(edit plane)
      transpose(edit plane)
    }
    :half => {
      flip_rows(edit plane)
      flip_columns(edit plane)
    }
    :three_quarters => {
      transpose(edit plane)
      flip_rows(edit plane)
    }
  }
}

simd fn flip_rows(edit plane: Plane) {
  claim every y in 0..64 { plane[y] == (old plane)[63 - y] }

  for group in 0..4 {
    var upper = [u64(0); 8], lower = [u64(0); 8]
    for k in 0..8 { upper[k] = plane[group * 8 + k] }
    for k in 0..8 { lower[k] = plane[56 - group * 8 + k] }
    for k in 0..8 { plane[group * 8 + k] = lower[7 - k] }
    for k in 0..8 { plane[56 - group * 8 + k] = upper[7 - k] }
  }
}

simd fn flip_columns(edit plane: Plane) {
  claim every x in 0..64, y in 0..64 { has_bit(plane[y], x) == has_bit((old plane)[y], 63 - x) }

  for group in 0..8 {
    for k in 0..8 { plane[group * 8 + k] = plane[group * 8 + k].reverse_bits() }
  }
}

// A plane as eight vectors of eight rows, which stay in registers.
type Vectors = [[u64; 8]; 8]

// Swaps the two off-diagonal quarters of the plane, then those of each quarter, and so on down to
// single bits.
simd fn transpose(edit plane: Plane) {
  claim every x in 0..64, y in 0..64 { has_bit(plane[y], x) == has_bit((old plane)[x], y) }

  var vectors: Vectors = [[0; 8]; 8]
  for v in 0..8 {
    for k in 0..8 { vectors[v][k] = plane[v * 8 + k] }
  }

  prove is_partly_transposed(vectors, plane, 0) by { nothing_is_swapped(vectors, plane) }
  swap_across_vectors<32>(edit vectors, 0x0000_0000_ffff_ffff)
  swap_across_vectors<16>(edit vectors, 0x0000_ffff_0000_ffff)
  swap_across_vectors<8>(edit vectors, 0x00ff_00ff_00ff_00ff)
  swap_within_vectors<4>(edit vectors, 0x0f0f_0f0f_0f0f_0f0f)
  swap_within_vectors<2>(edit vectors, 0x3333_3333_3333_3333)
  swap_within_vectors<1>(edit vectors, 0x5555_5555_5555_5555)
  proof all_is_swapped(vectors, plane)

  for v in 0..8 {
    for k in 0..8 { plane[v * 8 + k] = vectors[v][k] }
  }
}

// In both of these, `side` is the side of the quarters, and `left` has the left quarters' columns.
inline fn swap_across_vectors<side>(edit vectors: Vectors, left: u64) {
  proved require has_left_columns(left, side)
  claim goes_a_step_further(vectors, old vectors, side)

  for v in 0..8 {
    invariant every u in 0..8, k in 0..8 {
      vectors[u][k]
        == if (u & ~(side / 8)) < v {
          swapped_row(old vectors, u, k, side, left)
        } else {
          (old vectors)[u][k]
        }
    }

    if (v & (side / 8)) != 0 { continue }
    for k in 0..8 {
      difference = ((vectors[v][k] >> side) ^ vectors[v + side / 8][k]) & left
      vectors[v][k] ^= difference <<% side
      vectors[v + side / 8][k] ^= difference
    }
  }

  proof quarters_are_swapped(vectors, old vectors, side, left)
}

inline fn swap_within_vectors<side>(edit vectors: Vectors, left: u64) {
  proved require has_left_columns(left, side)
  claim goes_a_step_further(vectors, old vectors, side)

  for v in 0..8 {
    var partners = [u64(0); 8]
    for k in 0..8 { partners[k] = vectors[v][k ^ side] }
    for k in 0..8 {
      vectors[v][k] = if (k & side) == 0 {
        (vectors[v][k] & left) | ((partners[k] & left) <<% side)
      } else {
        (vectors[v][k] & ~left) | ((partners[k] >> side) & left)
      }
    }
  }

  proof quarters_are_swapped(vectors, old vectors, side, left)
}
