// A place is a cell or a square of today's sheet, packed into a u32 so that a vector holds many.
// x is in the low half, and y is in the high half.

part proofs/places

import masks
import ./proofs/sums { Rect, rect }

const half_bits = 16
const half_limit = 1 << half_bits

pub type Half = Int where 0 <= it < half_limit

// These are in the order of a place's halves.
pub type Dimension = x | y

pub spec fn x_of(at: u32) -> Int { at % half_limit }

pub spec fn y_of(at: u32) -> Int { at / half_limit }

pub inline fn place(x: Half, y: Half) -> u32 {
  claim x_of(result) == x and y_of(result) == y

  u32(y * half_limit + x)
}

// Returns one of a place's two coordinates.
pub inline fn unpack(at: u32, dimension: Dimension) -> i32 {
  claim result == if dimension == :x { x_of(at) } else { y_of(at) }

  shift = Int(dimension) * half_bits
  i32((at >> shift) & u32(half_limit - 1))
}
