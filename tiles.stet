// Squares of 64 by 64 cells, which are turned without being unpacked.

import ./cells { Word }
import ./geometry { Turn }

// One bit of each cell in a tile. Bit x of item y belongs to the cell (x, y).
pub type Plane = [u64; 64]

pub data Tile { low: Plane = [0; 64], high: Plane = [0; 64] }

pub inline fn Tile.row(self, y: Int) -> Word { Word { low: @low[y], high: @high[y] } }

pub inline fn Tile.put_row(edit self, y: Int, word: Word) {
  @low[y] = word.low
  @high[y] = word.high
}

pub simd fn Tile.is_blank(self) -> Bool {
  var known = [u64(0); 8]
  for group in 0..8 {
    for k in 0..8 { known[k] |= @row(group * 8 + k).known() }
  }

  var any_known: u64 = 0
  for k in 0..8 { any_known |= known[k] }
  any_known == 0
}

// Turns the tile clockwise about its center.
pub fn Tile.turn(edit self, turn: Turn) {
  turn_plane(edit @low, turn)
  turn_plane(edit @high, turn)
}

fn turn_plane(edit plane: Plane, turn: Turn) {
  match turn {
    :zero => {}
    :quarter => {
      flip_rows(edit plane)
      transpose(edit plane)
    }
    :half => {
      flip_rows(edit plane)
      flip_columns(edit plane)
    }
    :three_quarters => {
      transpose(edit plane)
      flip_rows(edit plane)
    }
  }
}

simd fn flip_rows(edit plane: Plane) {
  for group in 0..4 {
    var upper = [u64(0); 8], lower = [u64(0); 8]
    for k in 0..8 { upper[k] = plane[group * 8 + k] }
    for k in 0..8 { lower[k] = plane[56 - group * 8 + k] }
    for k in 0..8 { plane[group * 8 + k] = lower[7 - k] }
    for k in 0..8 { plane[56 - group * 8 + k] = upper[7 - k] }
  }
}

simd fn flip_columns(edit plane: Plane) {
  for group in 0..8 {
    for k in 0..8 { plane[group * 8 + k] = plane[group * 8 + k].reverse_bits() }
  }
}

// A plane as eight vectors of eight rows, which stay in registers.
type Vectors = [[u64; 8]; 8]

// Swaps the two off-diagonal quarters of the plane, then those of each quarter, and so on down to
// single bits.
simd fn transpose(edit plane: Plane) {
  var vectors: Vectors = [[0; 8]; 8]
  for v in 0..8 {
    for k in 0..8 { vectors[v][k] = plane[v * 8 + k] }
  }

  swap_across_vectors<32>(edit vectors, 0x0000_0000_ffff_ffff)
  swap_across_vectors<16>(edit vectors, 0x0000_ffff_0000_ffff)
  swap_across_vectors<8>(edit vectors, 0x00ff_00ff_00ff_00ff)
  swap_within_vectors<4>(edit vectors, 0x0f0f_0f0f_0f0f_0f0f)
  swap_within_vectors<2>(edit vectors, 0x3333_3333_3333_3333)
  swap_within_vectors<1>(edit vectors, 0x5555_5555_5555_5555)

  for v in 0..8 {
    for k in 0..8 { plane[v * 8 + k] = vectors[v][k] }
  }
}

// In both of these, `side` is the side of the quarters, and `left` has the left quarters' columns.
inline fn swap_across_vectors<side>(edit vectors: Vectors, left: u64) {
  for v in 0..8 {
    if (v & (side / 8)) != 0 { continue }
    for k in 0..8 {
      difference = ((vectors[v][k] >> side) ^ vectors[v + side / 8][k]) & left
      vectors[v][k] ^= difference <<% side
      vectors[v + side / 8][k] ^= difference
    }
  }
}

inline fn swap_within_vectors<side>(edit vectors: Vectors, left: u64) {
  for v in 0..8 {
    var partners = [u64(0); 8]
    for k in 0..8 { partners[k] = vectors[v][k ^ side] }
    for k in 0..8 {
      vectors[v][k] = if (k & side) == 0 {
        (vectors[v][k] & left) | ((partners[k] & left) <<% side)
      } else {
        (vectors[v][k] & ~left) | ((partners[k] >> side) & left)
      }
    }
  }
}
