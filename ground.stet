// Adds up the saved cells under a list of today's places, at 64 by 8 offsets at once.

import ./sheets { Sheet }

// A value for each of 64 by 8 offsets, row by row. Sums wrap, since a sweep leaves numbers that
// mean nothing in the columns that it wasn't asked for.
pub type Band = [[i32; 64]; 8]

// Sheets up to this size have places that fit in 16 bits, and scores and indexes that fit in 32.
pub const max_side = 16_384

// A place on today's sheet, with x in the low half and y in the high half.
pub inline fn place(x: Int, y: Int) -> u32 { u32(y * 65_536 + x) }

// Places are added up in groups of this many.
pub const group_size = 16

// The saved sheet with a byte at each cell, so that a load can start at any of them. The byte holds
// the cell and the three below it, in two bits each. Those are the cell's sign plus 1. There are 64
// blank columns before each row, and 8 blank rows above and below the sheet.
pub type Ground { width: Side, height: Side, pitch: Pitch, bytes: List<u8> }

type Side = Int where 0 <= it <= max_side
type Pitch = Int where 0 <= it <= max_side + 128

// A sheet that overlaps another is at most this far from it, give or take a run.
pub type Offset = Int where -2 * max_side <= it <= 2 * max_side

pub type Weight = i16 where -2 <= it <= 1

const four_blanks: u8 = 0b01_01_01_01

pub simd fn Ground.of(sheet: Sheet) -> Ground {
  require sheet.width <= max_side, sheet.height <= max_side

  // With an odd number of cache lines in a row, a column is spread over the whole cache.
  pitch = ((sheet.strips() + 1) | 1) * 64
  var bytes = List.filled(pitch * (sheet.height + 16), four_blanks)
  for strip in 0..sheet.strips() {
    (at, rows) = (sheet.index(strip, -4), sheet.height + 4)
    (plus, minus) = (sheet.plus[at..][..rows], sheet.minus[at..][..rows])
    var cells = [four_blanks; 64]
    for row in reverse 0..rows {
      for k in 0..64 {
        code: u8 = if ((plus[row] >> k) & 1) == 1 {
          2
        } else if ((minus[row] >> k) & 1) == 1 {
          0
        } else {
          1
        }

        cells[k] = (cells[k] <<% 2) | code
      }

      edit out = bytes[(row + 4) * pitch + 64 + strip * 64..][..64]
      for k in 0..64 { out[k] = cells[k] }
    }
  }

  Ground { width: sheet.strips() * 64, height: sheet.height, pitch, bytes }
}

// Adds `weight` times the sum of the signs under `places`, at each offset from (x, y) on.
pub simd fn Ground.add_sums(
  self,
  places: [u32],
  weight: Weight,
  x: Offset,
  y: Offset,
  edit starts: Starts,
  edit band: Band,
) {
  @add_up(places, false, weight, x, y, edit starts, edit band)
}

// The same, but every second place is subtracted.
pub simd fn Ground.add_differences(
  self,
  places: [u32],
  weight: Weight,
  x: Offset,
  y: Offset,
  edit starts: Starts,
  edit band: Band,
) {
  @add_up(places, true, weight, x, y, edit starts, edit band)
}

// No byte of a Counter overflows within this many places.
const chunk_size = 64 * group_size

type Excess = i16 where 0 <= it <= 2 * chunk_size

// Scratch space for where a chunk's loads start, which is kept so that it's only cleared once.
pub data Starts { items: [u32; chunk_size] = [0; chunk_size] }

inline fn Ground.add_up(
  self,
  places: [u32],
  alternates: Bool,
  weight: Weight,
  x: Offset,
  y: Offset,
  edit starts: Starts,
  edit band: Band,
) {
  require places.size % group_size == 0

  // The band's lower half is four rows down.
  upper = @bytes[..@bytes.size - 4 * @pitch]
  lower = @bytes[4 * @pitch..][..upper.size]
  if upper.size < 64 { panic("a ground has a border") }
  for first in 0..places.size by chunk_size {
    chunk = places[first..min(first + chunk_size, places.size)]
    @find_starts(chunk, x, y, edit starts.items)

    var above = Counter {}, below = Counter {}
    for group in 0..chunk.size / group_size {
      at = starts.items[group * group_size..][..group_size]
      above.add_group(upper, at, alternates)
      below.add_group(lower, at, alternates)
    }

    // A place adds its sign plus 1, or if its bits were flipped, 2 less its sign.
    excess = i16(if alternates { chunk.size / 2 * 3 } else { chunk.size })
    above.add_to(edit band, 0, excess, weight)
    below.add_to(edit band, 4, excess, weight)
  }
}

// Where each place's loads start. One that's off the sheet reads the blank border.
inline fn Ground.find_starts(
  self,
  places: [u32],
  x: Offset,
  y: Offset,
  edit starts: [u32; chunk_size],
) {
  require places.size <= chunk_size

  (left, top) = (i32(x + 64), i32(y + 8))
  (last_column, last_row, pitch) = (i32(@width + 64), i32(@height + 8), i32(@pitch))
  for group in 0..places.size / group_size {
    for k in 0..group_size {
      at = places[group * group_size + k]
      column = min(max(i32(at & 0xffff) + left, 0), last_column)
      row = min(max(i32(at >> 16) + top, 0), last_row)
      starts[group * group_size + k] = u32(row * pitch + column)
    }
  }
}

type Vector = [u8; 64]

// Counts how many vectors had each bit set. The counts' four lowest bits are kept in a vector each,
// so that adding a vector takes about two instructions.
type Counter {
  ones: Vector = [0; 64],
  twos: Vector = [0; 64],
  fours: Vector = [0; 64],
  eights: Vector = [0; 64],

  // What's carried out of `eights` is added up here. Item i is the sum of those bytes shifted down
  // to their cell i. It wraps, and `cell_sums` takes the higher cells off again.
  sixteens: [Vector; 4] = [[0; 64]; 4],
}

inline fn Counter.add_group(edit self, bytes: [u8], starts: [u32], alternates: Bool) {
  require starts.size == group_size

  first = @add_eight(bytes, starts[..8], alternates)
  second = @add_eight(bytes, starts[8..], alternates)
  add_shifted(edit @sixteens, add_bits(edit @eights, first, second))
}

// Each of these returns what it carries.
inline fn Counter.add_eight(edit self, bytes: [u8], starts: [u32], alternates: Bool) -> Vector {
  require starts.size == 8

  first = @add_four(bytes, starts[..4], alternates)
  second = @add_four(bytes, starts[4..], alternates)
  add_bits(edit @fours, first, second)
}

inline fn Counter.add_four(edit self, bytes: [u8], starts: [u32], alternates: Bool) -> Vector {
  require starts.size == 4

  flip: u8 = if alternates { 0xff } else { 0 }
  first = add_bits(edit @ones, load(bytes, starts[0], 0), load(bytes, starts[1], flip))
  second = add_bits(edit @ones, load(bytes, starts[2], 0), load(bytes, starts[3], flip))
  add_bits(edit @twos, first, second)
}

inline fn load(bytes: [u8], start: u32, flip: u8) -> Vector {
  require start <= bytes.size - 64

  var vector: Vector = [0; 64]
  for k in 0..64 { vector[k] = bytes[start + k] ^ flip }
  vector
}

// A full adder for each bit.
inline fn add_bits(edit sum: Vector, a: Vector, b: Vector) -> Vector {
  var carry: Vector = [0; 64]
  for k in 0..64 {
    carry[k] = (a[k] & b[k]) | (sum[k] & (a[k] ^ b[k]))
    sum[k] = sum[k] ^ a[k] ^ b[k]
  }

  carry
}

inline fn add_shifted(edit sums: [Vector; 4], cells: Vector) {
  for cell in 0..4 {
    for k in 0..64 { sums[cell][k] = sums[cell][k] +% (cells[k] >> (2 * cell)) }
  }
}

// The sum of one of the four cells, from what `add_shifted` has added up.
inline fn cell_sums(sums: [Vector; 4], cell: Int) -> Vector {
  var vector = copy sums[cell]
  if cell < 3 {
    for k in 0..64 { vector[k] = vector[k] -% (sums[cell + 1][k] <<% 2) }
  }

  vector
}

inline fn double_and_add(edit sums: [Vector; 4], cells: Vector) {
  for cell in 0..4 {
    for k in 0..64 { sums[cell][k] = sums[cell][k] +% sums[cell][k] }
  }

  add_shifted(edit sums, cells)
}

// Adds the counts, less `excess` and times `weight`, to four rows of the band.
inline fn Counter.add_to(self, edit band: Band, first_row: Int, excess: Excess, weight: Weight) {
  var units = [[u8(0); 64]; 4]
  add_shifted(edit units, @eights)
  double_and_add(edit units, @fours)
  double_and_add(edit units, @twos)
  double_and_add(edit units, @ones)
  for cell in 0..4 {
    (high, low) = (cell_sums(@sixteens, cell), cell_sums(units, cell))
    var counts = [i16(0); 64]
    for k in 0..64 {
      counts[k] = (i16(high[k]) * 16 + i16(low[k]) - excess) * weight
    }

    for k in 0..64 {
      band[first_row + cell][k] = band[first_row + cell][k] +% i32(counts[k])
    }
  }
}
