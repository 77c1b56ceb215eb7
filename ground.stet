// Adds up the saved cells under a list of today's places, at 64 by 8 offsets at once.

part proofs/counting

import ./cells { Lane }
import ./places { unpack, x_of, y_of }
import ./proofs/tables { byte_at }
import ./sheets { Sheet }
import ./vectors { store }

// A value for each of 64 by 8 offsets, row by row. Sums wrap, since a sweep leaves numbers that
// mean nothing in the columns that it wasn't asked for.
pub type Band = [[i32; 64]; 8]

// Sheets up to this size have places that fit in 16 bits, and scores and indexes that fit in 32.
pub const max_side = 16_384

// Places are added up in groups of this many.
pub const group_size = 16

// The saved sheet with a byte at each cell, so that a load can start at any of them. The byte holds
// the cell and the three below it, in two bits each. Those are the cell's sign plus 1. There are 64
// blank columns before each row, and 8 blank rows above and below the sheet.
pub type Ground {
  width: Side,
  height: Side,
  pitch: Pitch,
  bytes: List<u8>,
  pub readonly sheet: ProofOnly<Sheet>,
} where width + 64 <= pitch and bytes.size == pitch * (height + 16)
  claim @sheet.width <= @width and @sheet.height == @height
  claim is_filled_up_to(@bytes, @pitch, @sheet, @sheet.strips(), @height + 16)

type Side = Int where 0 <= it <= max_side
type Pitch = Int where 64 <= it <= max_side + 128

// A sheet that overlaps another is at most this far from it, give or take a run.
pub type Offset = Int where -2 * max_side <= it <= 2 * max_side

pub type Weight = i16 where -2 <= it <= 1

const four_blanks: u8 = 0b01_01_01_01

pub simd fn Ground.of(sheet: Sheet) -> Ground {
  require sheet.width <= max_side, sheet.height <= max_side
  claim result.sheet == sheet

  // With an odd number of cache lines in a row, a column is spread over the whole cache.
  pitch = ((sheet.strips() + 1) | 1) * 64
  var bytes = List.filled(pitch * (sheet.height + 16), four_blanks)
  proof blanks_are_filled(bytes, pitch, sheet)
  for strip in 0..sheet.strips() {
    rows = sheet.run(strip, -4, sheet.height + 4)
    var cells = [four_blanks; 64]
    for row in reverse 0..sheet.height + 4 {
      invariant is_filled_up_to(bytes, pitch, sheet, strip, row + 4)

      spec (bytes_before, cells_before) = (bytes, cells)
      push_codes(edit cells, rows.plus[row], rows.minus[row])
      proof codes_are_pushed(
        sheet,
        cells,
        cells_before,
        rows.plus[row],
        rows.minus[row],
        strip * 64,
        row - 4,
      )
      store(cells, (row + 4) * pitch + 64 + strip * 64, edit bytes)
      proof tables.run_is_written(bytes, bytes_before, pitch, 64 + strip * 64, row + 4, cells)
    }
  }

  Ground {
    width: sheet.strips() * 64,
    height: sheet.height,
    pitch,
    bytes,
    sheet: proof_only(sheet),
  }
}

inline fn push_codes(edit cells: Vector, plus: u64, minus: u64) {
  claim every k in 0..64 { cells[k] == ((old cells)[k] <<% 2) | code_of(plus, minus, k) }

  for k in 0..64 { cells[k] = (cells[k] <<% 2) | code_of(plus, minus, k) }
}

inline fn code_of(plus: u64, minus: u64, k: Lane) -> u8 {
  if ((plus >> k) & 1) == 1 { 2 } else if ((minus >> k) & 1) == 1 { 0 } else { 1 }
}

// The sum of the signs under the first `count` places, at the offset (x, y). If it `alternates`,
// every second one is subtracted.
pub spec fn total_under(
  sheet: Sheet,
  places: [u32],
  count: Int,
  alternates: Bool,
  x: Int,
  y: Int,
) -> Int {
  decreases count

  if not 0 < count <= places.size { return 0 }
  sign = sheet.sign(x_of(places[count - 1]) + x, y_of(places[count - 1]) + y)
  total_under(sheet, places, count - 1, alternates, x, y)
    + if alternates and count % 2 == 0 { -sign } else { sign }
}

// What an i32 holds after arithmetic that wraps.
pub spec fn is_wrapped(value: i32, exact: Int) -> Bool { (Int(value) - exact) % (1 << 32) == 0 }

// Adds `weight` times the sum of the signs under `places`, at each offset from (x, y) on.
pub simd fn Ground.add_sums(
  self,
  places: [u32],
  weight: Weight,
  x: Offset,
  y: Offset,
  edit starts: Starts,
  edit band: Band,
) {
  require places.size % group_size == 0
  claim every row in 0..8, k in 0..64 {
    is_wrapped(
      band[row][k],
      (old band)[row][k] + weight * total_under(@sheet, places, places.size, false, x + k, y + row),
    )
  }

  @add_up(places, false, weight, x, y, edit starts, edit band)
}

// The same, but every second place is subtracted.
pub simd fn Ground.add_differences(
  self,
  places: [u32],
  weight: Weight,
  x: Offset,
  y: Offset,
  edit starts: Starts,
  edit band: Band,
) {
  require places.size % group_size == 0
  claim every row in 0..8, k in 0..64 {
    is_wrapped(
      band[row][k],
      (old band)[row][k] + weight * total_under(@sheet, places, places.size, true, x + k, y + row),
    )
  }

  @add_up(places, true, weight, x, y, edit starts, edit band)
}

// No byte of a Counter overflows within this many places.
const chunk_size = 64 * group_size

type Excess = i16 where 0 <= it <= 2 * chunk_size

// Scratch space for where a chunk's loads start, which is kept so that it's only cleared once.
pub data Starts { items: [u32; chunk_size] = [0; chunk_size] }

inline fn Ground.add_up(
  self,
  places: [u32],
  alternates: Bool,
  weight: Weight,
  x: Offset,
  y: Offset,
  edit starts: Starts,
  edit band: Band,
) {
  require places.size % group_size == 0
  claim every row in 0..8, k in 0..64 {
    is_wrapped(
      band[row][k],
      (old band)[row][k]
        + weight * total_under(@sheet, places, places.size, alternates, x + k, y + row),
    )
  }

  // The band's lower half is four rows down.
  upper = @bytes[..@bytes.size - 4 * @pitch]
  lower = @bytes[4 * @pitch..][..upper.size]
  var done = 0
  while done < places.size {
    invariant 0 <= done <= places.size and done % group_size == 0
    invariant every row in 0..8, k in 0..64 {
      is_wrapped(
        band[row][k],
        (old band)[row][k] + weight * total_under(@sheet, places, done, alternates, x + k, y + row),
      )
    }

    count = min(places.size - done, chunk_size)
    @find_starts(places[done..done + count], x, y, edit starts.items)

    var above = Counter {}, below = Counter {}
    for group in 0..count / group_size {
      invariant above.has_counted(upper, starts.items, group, alternates)
      invariant below.has_counted(lower, starts.items, group, alternates)

      above.add_group(upper, starts.items, group, alternates)
      below.add_group(lower, starts.items, group, alternates)
    }

    // A place adds its sign plus 1, or if its bits were flipped, 2 less its sign.
    excess = i16(if alternates { count / 2 * 3 } else { count })
    prove @has_totals(above, 0, excess, places, done, count, alternates, x, y) by {
      chunk_is_counted(self, above, upper, 0, starts.items, places, done, count, alternates, x, y)
    }

    prove @has_totals(below, 4, excess, places, done, count, alternates, x, y) by {
      chunk_is_counted(self, below, lower, 4, starts.items, places, done, count, alternates, x, y)
    }

    spec before = band
    above.add_to(edit band, 0, excess, weight)
    below.add_to(edit band, 4, excess, weight)
    prove every row in 0..8, k in 0..64 {
      is_wrapped(
        band[row][k],
        before[row][k]
          + weight * total_under(@sheet, places, done + count, alternates, x + k, y + row)
          - weight * total_under(@sheet, places, done, alternates, x + k, y + row),
      )
    } by {
      cases weight
    }

    done += count
  }
}

// Where each place's loads start.
inline fn Ground.find_starts(
  self,
  places: [u32],
  x: Offset,
  y: Offset,
  edit starts: [u32; chunk_size],
) {
  require places.size <= chunk_size, places.size % group_size == 0
  claim every i in 0..places.size { starts[i] == @start_of(places[i], x, y) }

  for group in 0..places.size / group_size {
    invariant every i in 0..group * group_size { starts[i] == @start_of(places[i], x, y) }

    for k in 0..group_size {
      invariant every i in 0..group * group_size + k { starts[i] == @start_of(places[i], x, y) }

      starts[group * group_size + k] = @start_of(places[group * group_size + k], x, y)
    }
  }
}

// A place that's off the sheet reads the blank border.
inline fn Ground.start_of(self, at: u32, x: Offset, y: Offset) -> u32 {
  column = min(max(unpack(at, :x) + i32(x + 64), 0), i32(@width + 64))
  row = min(max(unpack(at, :y) + i32(y + 8), 0), i32(@height + 8))
  u32(row * i32(@pitch) + column)
}

// One of the four cells in a byte.
type Quarter = Int where 0 <= it < 4

type Vector = [u8; 64]

// Counts how many vectors had each bit set. The counts' four lowest bits are kept in a vector each,
// so that adding a vector takes about two instructions.
type Counter {
  ones: Vector = [0; 64],
  twos: Vector = [0; 64],
  fours: Vector = [0; 64],
  eights: Vector = [0; 64],

  // What's carried out of `eights` is added up here. Item i is the sum of those bytes shifted down
  // to their cell i. It wraps, and `cell_sums` takes the higher cells off again.
  sixteens: [Vector; 4] = [[0; 64]; 4],
}

inline fn Counter.add_group(
  edit self,
  bytes: [u8],
  starts: [u32; chunk_size],
  group: Int,
  alternates: Bool,
) {
  require 0 <= group < chunk_size / group_size
  proved require @has_counted(bytes, starts, group, alternates)
  claim @has_counted(bytes, starts, group + 1, alternates)

  first = @add_eight(bytes, starts, group * group_size, alternates)
  second = @add_eight(bytes, starts, group * group_size + 8, alternates)
  carry = add_bits(edit @eights, first, second)
  add_shifted(edit @sixteens, carry)
}

// Each of these adds the loads from `starts[at]` on, and returns what it carries.
inline fn Counter.add_eight(
  edit self,
  bytes: [u8],
  starts: [u32; chunk_size],
  at: Int,
  alternates: Bool,
) -> Vector {
  require 0 <= at <= chunk_size - 8
  proved require at % 2 == 0
  claim @eights == old @eights and @sixteens == old @sixteens
  claim every cell in 0..4, k in 0..64 {
    @below_eight(cell, k) + 8 * code_in(result[k], cell) - (old self).below_eight(cell, k)
      == loaded(bytes, starts, at + 8, alternates, cell, k)
        - loaded(bytes, starts, at, alternates, cell, k)
  }

  first = @add_four(bytes, starts, at, alternates)
  second = @add_four(bytes, starts, at + 4, alternates)
  add_bits(edit @fours, first, second)
}

inline fn Counter.add_four(
  edit self,
  bytes: [u8],
  starts: [u32; chunk_size],
  at: Int,
  alternates: Bool,
) -> Vector {
  require 0 <= at <= chunk_size - 4
  proved require at % 2 == 0
  claim @fours == old @fours and @eights == old @eights and @sixteens == old @sixteens
  claim every cell in 0..4, k in 0..64 {
    @below_four(cell, k) + 4 * code_in(result[k], cell) - (old self).below_four(cell, k)
      == loaded(bytes, starts, at + 4, alternates, cell, k)
        - loaded(bytes, starts, at, alternates, cell, k)
  } by {
    unfold loaded(bytes, starts, at + 4, alternates, cell, k) 4
  }

  flip: u8 = if alternates { 0xff } else { 0 }
  first = add_bits(edit @ones, load(bytes, starts[at], 0), load(bytes, starts[at + 1], flip))
  second = add_bits(edit @ones, load(bytes, starts[at + 2], 0), load(bytes, starts[at + 3], flip))
  add_bits(edit @twos, first, second)
}

inline fn load(bytes: [u8], start: u32, flip: u8) -> Vector {
  require start <= bytes.size - 64
  claim every k in 0..64 { result[k] == bytes[start + k] ^ flip }

  var vector: Vector = [0; 64]
  for k in 0..64 { vector[k] = bytes[start + k] ^ flip }
  vector
}

// A full adder for each bit.
inline fn add_bits(edit sum: Vector, a: Vector, b: Vector) -> Vector {
  claim every cell in 0..4, k in 0..64 {
    code_in(sum[k], cell) + 2 * code_in(result[k], cell)
      == code_in((old sum)[k], cell) + code_in(a[k], cell) + code_in(b[k], cell)
  } by {
    bits_are_added((old sum)[k], a[k], b[k], cell)
  }

  var carry: Vector = [0; 64]
  for k in 0..64 {
    invariant every i in 0..k {
      carry[i] == (a[i] & b[i]) | ((old sum)[i] & (a[i] ^ b[i]))
        and sum[i] == (old sum)[i] ^ a[i] ^ b[i]
    }

    carry[k] = (a[k] & b[k]) | (sum[k] & (a[k] ^ b[k]))
    sum[k] = sum[k] ^ a[k] ^ b[k]
  }

  carry
}

inline fn add_shifted(edit sums: [Vector; 4], cells: Vector) {
  claim every cell in 0..4, k in 0..64 {
    cell_sum(sums, cell, k) == (cell_sum(old sums, cell, k) + code_in(cells[k], cell)) % 256
  } by {
    shifted_is_added(sums, old sums, cells[k], cell, k)
  }

  for cell in 0..4 {
    invariant every i in 0..4, k in 0..64 {
      sums[i][k]
        == if i < cell { (old sums)[i][k] +% (cells[k] >> (2 * i)) } else { (old sums)[i][k] }
    }

    for k in 0..64 { sums[cell][k] = sums[cell][k] +% (cells[k] >> (2 * cell)) }
  }
}

// The sum of one of the four cells, from what `add_shifted` has added up.
inline fn cell_sums(sums: [Vector; 4], cell: Quarter) -> Vector {
  claim every k in 0..64 { result[k] == cell_sum(sums, cell, k) }

  var vector = copy sums[cell]
  if cell < 3 {
    for k in 0..64 { vector[k] = vector[k] -% (sums[cell + 1][k] <<% 2) }
  }

  vector
}

inline fn double_and_add(edit sums: [Vector; 4], cells: Vector) {
  claim every cell in 0..4, k in 0..64 {
    cell_sum(sums, cell, k) == (2 * cell_sum(old sums, cell, k) + code_in(cells[k], cell)) % 256
  }

  for cell in 0..4 {
    invariant every i in 0..4, k in 0..64 {
      sums[i][k] == if i < cell { (old sums)[i][k] +% (old sums)[i][k] } else { (old sums)[i][k] }
    }

    for k in 0..64 { sums[cell][k] = sums[cell][k] +% sums[cell][k] }
  }

  prove every cell in 0..4, k in 0..64 {
    cell_sum(sums, cell, k) == 2 * cell_sum(old sums, cell, k) % 256
  }

  add_shifted(edit sums, cells)
}

// Adds the counts, less `excess` and times `weight`, to four rows of the band.
inline fn Counter.add_to(self, edit band: Band, first_row: Int, excess: Excess, weight: Weight) {
  require 0 <= first_row <= 4
  claim every row in 0..8, k in 0..64 {
    @is_added(band[row][k], (old band)[row][k], row - first_row, k, 4, excess, weight)
  }

  var units = [[u8(0); 64]; 4]
  add_shifted(edit units, @eights)
  double_and_add(edit units, @fours)
  double_and_add(edit units, @twos)
  double_and_add(edit units, @ones)
  prove every cell in 0..4, k in 0..64 {
    16 * cell_sum(@sixteens, cell, k) + cell_sum(units, cell, k) == @count(cell, k)
  }

  for cell in 0..4 {
    invariant every row in 0..8, k in 0..64 {
      @is_added(band[row][k], (old band)[row][k], row - first_row, k, cell, excess, weight)
    }

    add_counts(
      edit band[first_row + cell],
      cell_sums(@sixteens, cell),
      cell_sums(units, cell),
      excess,
      weight,
    )
  }
}

inline fn add_counts(
  edit row: [i32; 64],
  high: Vector,
  low: Vector,
  excess: Excess,
  weight: Weight,
) {
  claim every k in 0..64 {
    is_wrapped(row[k], (old row)[k] + weight * (16 * high[k] + low[k] - excess))
  }

  var counts = [i16(0); 64]
  for k in 0..64 {
    counts[k] = (i16(high[k]) * 16 + i16(low[k]) - excess) * weight
  }

  for k in 0..64 { row[k] = row[k] +% i32(counts[k]) }
}
