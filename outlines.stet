// Describes today's sheet by a few places: its stray cells, and the corners of what's left.
//
// A cell's sign is 1 if it's seen, less 2 if it's blocked, so there are two shapes to describe.

part proofs/corners, proofs/outline_scores

import masks
import ./cells { Lane, window }
import ./ground { group_size, max_side, total_under }
import ./places { Half, count_at, every_place, place, unpack, weight_at, x_of, y_of }
import ./proofs/sums { sum_over }
import ./sheets { Sheet, Vector, times, vector_at }

pub type Outline {
  pub readonly sheet: ProofOnly<Sheet>,

  // The sheet with its stray cells made clear.
  pub readonly tidied: Sheet,

  // The stray cells. Specks were blocked, and holes were unknown.
  pub readonly specks: Places,
  pub readonly holes: Places,

  // The corners of each shape in `tidied`. A corner has the place of the cell to its lower right.
  // Adding the first and subtracting the second, and so on in turn, gives the shape's differences
  // from left to right, of its differences from top to bottom.
  pub readonly seen_corners: Places,
  pub readonly blocked_corners: Places,
}
  claim @tidied.width == @sheet.width <= max_side and @tidied.height == @sheet.height <= max_side
  claim @specks.size <= max_strays and @holes.size <= max_strays
  claim every x: Half, y: Half {
    @tidied.sign(x, y) == @sheet.sign(x, y) + 2 * count_at(@specks, x, y) + count_at(@holes, x, y)
  }
  claim are_corners(@seen_corners, @tidied, :seen)
    and are_corners(@blocked_corners, @tidied, :blocked)

pub type Places = List<u32> where it.size % group_size == 0

pub const max_strays = max_side * max_side / 8

type Shape = seen | unseen | blocked

// Returns none if the sheet is so ragged that its outline would be no quicker to score.
pub fn Outline.of(sheet: Sheet) -> Outline? {
  require sheet.width <= max_side, sheet.height <= max_side
  claim if result is some(outline) { outline.sheet == sheet }

  specks = try strays(sheet, :blocked)
  holes = try strays(sheet, :unseen)
  var tidied = copy sheet
  make_clear(edit tidied, specks)
  make_clear(edit tidied, holes)
  seen_corners = try corners(tidied, :seen)
  blocked_corners = try corners(tidied, :blocked)
  Outline { sheet: proof_only(sheet), tidied, specks, holes, seen_corners, blocked_corners }
}

fn make_clear(edit sheet: Sheet, cells: [u32]) {
  claim sheet.width == old sheet.width and sheet.height == old sheet.height
  claim every x: Half, y: Half {
    sheet.sign(x, y) == if count_at(cells, x, y) > 0 { 1 } else { (old sheet).sign(x, y) }
  }

  for at in cells { sheet.make_plus(unpack(at, :x), unpack(at, :y)) }
}

// Whether the places found up to this strip are over a quarter of the cells. There's some leeway,
// so that one ragged corner doesn't decide for the whole sheet.
fn is_too_ragged(sheet: Sheet, strip: Strip, count: Int) -> Bool {
  claim result or count <= sheet.width * sheet.height / 4

  count > min(sheet.width, (strip + 1) * 64 + sheet.width / 16) * sheet.height / 4
}

type Strip = Int where 0 <= it <= max_side / 64

// Eight rows of the shape, from row y of a strip.
inline fn rows_of(sheet: Sheet, shape: Shape, strip: Int, y: Int) -> Vector {
  require -1 <= strip <= sheet.strips(), -1 <= y <= sheet.height
  claim every k in 0..8 { is_row_of(result[k], sheet, shape, strip * 64, y + k) }

  run = sheet.run(strip, y, 8)
  (plus, minus) = (vector_at(run.plus, 0), vector_at(run.minus, 0))
  with_plus = if shape is :blocked { 0 } else { u64.max_value() }
  flip = if shape is :unseen { u64.max_value() } else { 0 }
  var rows: Vector = [0; 8]
  for k in 0..8 { rows[k] = (minus[k] | (plus[k] & with_plus)) ^ flip }
  rows
}

// The shape's cells that touch at most one other, in whole groups. Any choice of cells would give
// the same scores, but each of these saves up to four corners.
simd fn strays(sheet: Sheet, shape: Shape) -> Places? {
  require sheet.width <= max_side, sheet.height <= max_side
  claim if result is some(cells) {
    cells.size <= max_strays
      and every x: Half, y: Half { count_at(cells, x, y) <= in_shape(sheet, shape, x, y) }
  }

  var cells = List<u32>(), found = [u64(0); 64]
  for strip in 0..sheet.strips() {
    invariant is_cleared(found) and cells.size <= max_strays
    invariant are_strays_up_to(cells, sheet, shape, strip * 64, 0)

    for top in 0..sheet.height by 64 {
      invariant is_cleared(found) and cells.size <= max_strays
      invariant are_strays_up_to(cells, sheet, shape, strip * 64, top)

      for group in 0..min(64, sheet.height - top) / 8 {
        invariant every row in 0..64 { is_part_of(found[row], sheet, shape, strip * 64, top + row) }

        rows = stray_rows(sheet, shape, strip, top + group * 8)
        for k in 0..8 { found[group * 8 + k] = rows[k] }
      }

      move_places(edit found, strip * 64, top, edit cells)

      // Where strays are that thick, the corners are far thicker.
      if is_too_ragged(sheet, strip, 2 * cells.size) { return none }
    }
  }

  cells.truncate(cells.size / group_size * group_size)
  cells
}

inline fn stray_rows(sheet: Sheet, shape: Shape, strip: Int, y: Int) -> Vector {
  require 0 <= strip < sheet.strips(), 0 <= y < sheet.height
  claim every k in 0..8 { is_part_of(result[k], sheet, shape, strip * 64, y + k) }

  (before, cells, after) = (
    rows_of(sheet, shape, strip - 1, y),
    rows_of(sheet, shape, strip, y),
    rows_of(sheet, shape, strip + 1, y),
  )
  (above, below) = (rows_of(sheet, shape, strip, y - 1), rows_of(sheet, shape, strip, y + 1))
  var rows: Vector = [0; 8]
  for k in 0..8 {
    (left, right) = (window(before[k], cells[k], 63), window(cells[k], after[k], 1))
    touches_two = (left & right) | (above[k] & below[k]) | ((left | right) & (above[k] | below[k]))
    rows[k] = cells[k] & ~touches_two
  }

  rows
}

// The corners in a tile that count at least once, and that count twice.
type Marks { once: [u64; 64] = [0; 64], twice: [u64; 64] = [0; 64] }

simd fn corners(sheet: Sheet, shape: Shape) -> Places? {
  require sheet.width <= max_side, sheet.height <= max_side
  claim if result is some(cells) { are_corners(cells, sheet, shape) }

  var added = List<u32>(), subtracted = List<u32>(), rising = Marks {}, falling = Marks {}
  for strip in 0..sheet.width / 64 + 1 {
    invariant rising.is_cleared() and falling.is_cleared()
    invariant are_corners_up_to(added, subtracted, sheet, shape, strip * 64, 0)

    for top in 0..sheet.height + 1 by 64 {
      invariant are_corners_up_to(added, subtracted, sheet, shape, strip * 64, top)

      for group in 0..min(8, (sheet.height - top) / 8 + 1) {
        invariant are_marked(rising, falling, sheet, shape, strip * 64, top, group * 8)

        mark_corners(sheet, shape, strip, top, group, edit rising, edit falling)
      }

      prove are_marked(rising, falling, sheet, shape, strip * 64, top, 64)
      rising.move_places(strip * 64, top, edit added)
      falling.move_places(strip * 64, top, edit subtracted)
      if is_too_ragged(sheet, strip, added.size + subtracted.size) { return none }
    }
  }

  // A shape has as many corners of one kind as of the other.
  interleaved(added, subtracted)
}

// Marks the corners in one group of eight rows of the tile that starts at row `top`.
inline fn mark_corners(
  sheet: Sheet,
  shape: Shape,
  strip: Int,
  top: Half,
  group: Int,
  edit rising: Marks,
  edit falling: Marks,
) {
  require 0 <= strip <= sheet.strips(), 0 <= group < 8, top + group * 8 <= sheet.height
  proved require are_marked(rising, falling, sheet, shape, strip * 64, top, group * 8)
  claim are_marked(rising, falling, sheet, shape, strip * 64, top, group * 8 + 8)

  y = top + group * 8
  (before, cells) = (rows_of(sheet, shape, strip - 1, y), rows_of(sheet, shape, strip, y))
  (above_before, above) =
    (rows_of(sheet, shape, strip - 1, y - 1), rows_of(sheet, shape, strip, y - 1))
  for k in 0..8 {
    invariant are_marked(rising, falling, sheet, shape, strip * 64, top, group * 8 + k)

    (left, above_left) = (window(before[k], cells[k], 63), window(above_before[k], above[k], 63))
    prove is_row_of(left, sheet, shape, strip * 64 - 1, y + k)
    prove is_row_of(above_left, sheet, shape, strip * 64 - 1, y + k - 1)
    row = group * 8 + k
    (rising.once[row], rising.twice[row]) = excess(cells[k], above_left, left, above[k])
    (falling.once[row], falling.twice[row]) = excess(left, above[k], cells[k], above_left)
    prove every x in 0..64 {
      rising.count(x, row) - falling.count(x, row) == corner_at(sheet, shape, strip * 64 + x, y + k)
    }
  }
}

// One place from each list in turn, in whole groups. The padding cancels itself out.
inline fn interleaved(added: [u32], subtracted: [u32]) -> Places {
  require added.size == subtracted.size
  claim every x: Half, y: Half {
    weight_at(result, result.size, true, x, y) == count_at(added, x, y) - count_at(subtracted, x, y)
  } by {
    pairs_add_up(result, added, subtracted, result.size / 2, x, y)
  }

  var cells = List.filled((2 * added.size).round_up(group_size), u32(0))
  for i in 0..added.size { (cells[2 * i], cells[2 * i + 1]) = (added[i], subtracted[i]) }

  cells
}

// The bits where a + b - c - d is at least 1, and where it's 2.
inline fn excess(a: u64, b: u64, c: u64, d: u64) -> (u64, u64) {
  claim every x in 0..64 {
    bit(result.0, x) + bit(result.1, x) == max(bit(a, x) + bit(b, x) - bit(c, x) - bit(d, x), 0)
  }

  (((a | b) & ~(c | d)) | (a & b & ~(c & d)), a & b & ~(c | d))
}

inline fn Marks.move_places(edit self, left: Corner, top: Corner, edit cells: List<u32>) {
  claim @is_cleared()
  claim every x: Half, y: Half {
    count_at(cells, x, y) == count_at(old cells, x, y) + (old self).count(x - left, y - top)
  }

  move_places(edit @once, left, top, edit cells)
  move_places(edit @twice, left, top, edit cells)
}

type Corner = Int where 0 <= it <= max_side

// Clears a tile's bits, and pushes their places. Taking one from each row in turn has far fewer
// branches to guess than emptying a row at a time.
simd fn move_places(edit tile: [u64; 64], left: Corner, top: Corner, edit cells: List<u32>) {
  claim is_cleared(tile)
  claim every x: Half, y: Half {
    count_at(cells, x, y) == count_at(old cells, x, y) + bit_at(old tile, x - left, y - top)
  }

  var rows = masks.bitmask_x64(k => tile[k] != 0)
  for pass in 0..64 {
    invariant every k in 0..64 { has_bit(rows, k) == (tile[k] != 0) }
    invariant every k in 0..64 { tile[k].count_ones() <= 64 - pass }

    if rows == 0 { return }
    start = cells.size
    cells.grow_by(rows.count_ones(), 0)
    var pending = rows
    for i in start..cells.size {
      invariant pending.count_ones() == cells.size - i
      invariant every k in 0..64 { tile[k].count_ones() <= 63 - pass + Int(has_bit(pending, k)) }
      invariant every k in 0..64 {
        has_bit(rows, k) == (tile[k] != 0) and (has_bit(rows, k) or not has_bit(pending, k))
      }

      invariant are_moved(cells[..i], tile, old cells, old tile, left, top)

      proof places.lowest_bit_is_cleared(pending)
      row = pending.trailing_zeros() & 63
      (bits, rest) = (tile[row], masks.clear_first_set_bit(tile[row]))
      proof places.lowest_bit_is_cleared(bits)
      spec (cells_before, tile_before) = (cells[..i], tile)
      cells[i] = place(left + bits.trailing_zeros(), top + row)
      tile[row] = rest
      proof place_is_moved(
        cells[..i + 1],
        tile,
        cells_before,
        tile_before,
        left,
        top,
        bits.trailing_zeros(),
        row,
      )
      rows = without_bit(rows, row, rest == 0)
      pending = masks.clear_first_set_bit(pending)
    }
  }

  prove every k in 0..64 { tile[k] == 0 } by { places.lowest_bit_is_cleared(tile[k]) }
}

// This has no branch.
inline fn without_bit(bits: u64, at: Lane, is_removed: Bool) -> u64 {
  claim every k in 0..64 {
    has_bit(result, k) == (has_bit(bits, k) and not (is_removed and k == at))
  }

  bits & ~(u64(Int(is_removed)) << at)
}
