// Describes today's sheet by a few places: its stray cells, and the corners of what's left.
//
// A cell's sign is 1 if it's seen, less 2 if it's blocked, so there are two shapes to describe.

import masks
import ./ground { group_size, place }
import ./sheets { Sheet, Vector, vector_at }

pub data Outline {
  // The sheet with its stray cells made clear.
  tidied: Sheet,

  // The stray cells. Specks were blocked, and holes were unknown.
  specks: List<u32>,
  holes: List<u32>,

  // The corners of each shape in `tidied`. A corner has the place of the cell to its lower right.
  // Adding the first and subtracting the second, and so on in turn, gives the shape's differences
  // from left to right, of its differences from top to bottom.
  seen_corners: List<u32>,
  blocked_corners: List<u32>,
}

type Shape = seen | unseen | blocked

// Returns none if the sheet is so ragged that its outline would be no quicker to score.
pub fn Outline.of(sheet: Sheet) -> Outline? {
  specks = try strays(sheet, :blocked)
  holes = try strays(sheet, :unseen)
  var tidied = copy sheet
  for at in specks { tidied.make_plus(Int(at & 0xffff), Int(at >> 16)) }
  for at in holes { tidied.make_plus(Int(at & 0xffff), Int(at >> 16)) }
  seen_corners = try corners(tidied, :seen)
  blocked_corners = try corners(tidied, :blocked)
  Outline { tidied, specks, holes, seen_corners, blocked_corners }
}

// Whether the places found up to this strip are over a quarter of the cells. There's some leeway,
// so that one ragged corner doesn't decide for the whole sheet.
fn is_too_ragged(sheet: Sheet, strip: Int, places: Int) -> Bool {
  places > min(sheet.width, (strip + 1) * 64 + sheet.width / 16) * sheet.height / 4
}

// Eight rows of the shape, from row y of a strip.
inline fn rows_of(sheet: Sheet, shape: Shape, strip: Int, y: Int) -> Vector {
  at = sheet.index(strip, y)
  (plus, minus) = (vector_at(sheet.plus, at), vector_at(sheet.minus, at))
  with_plus = if shape is :blocked { 0 } else { u64.max_value() }
  flip = if shape is :unseen { u64.max_value() } else { 0 }
  var rows: Vector = [0; 8]
  for k in 0..8 { rows[k] = (minus[k] | (plus[k] & with_plus)) ^ flip }
  rows
}

// The shape's cells that touch at most one other, in whole groups. Any choice of cells would give
// the same scores, but each of these saves up to four corners.
simd fn strays(sheet: Sheet, shape: Shape) -> List<u32>? {
  var places = List<u32>(), found = [u64(0); 64]
  for strip in 0..sheet.strips() {
    for top in 0..sheet.height by 64 {
      for row in 0..min(64, sheet.height - top) by 8 {
        y = top + row
        (before, cells, after) = (
          rows_of(sheet, shape, strip - 1, y),
          rows_of(sheet, shape, strip, y),
          rows_of(sheet, shape, strip + 1, y),
        )
        (above, below) = (rows_of(sheet, shape, strip, y - 1), rows_of(sheet, shape, strip, y + 1))
        for k in 0..8 {
          left = (cells[k] <<% 1) | (before[k] >> 63)
          right = (cells[k] >> 1) | (after[k] <<% 63)
          touches_two =
            (left & right) | (above[k] & below[k]) | ((left | right) & (above[k] | below[k]))
          found[row + k] = cells[k] & ~touches_two
        }
      }

      move_places(edit found, strip * 64, top, edit places)

      // Where strays are that thick, the corners are far thicker.
      if is_too_ragged(sheet, strip, 2 * places.size) { return none }
    }
  }

  places.truncate(places.size / group_size * group_size)
  places
}

simd fn corners(sheet: Sheet, shape: Shape) -> List<u32>? {
  var added = List<u32>(), subtracted = List<u32>()
  var rising = [u64(0); 64], falling = [u64(0); 64]
  var rising_again = [u64(0); 64], falling_again = [u64(0); 64]
  for strip in 0..=sheet.width / 64 {
    for top in 0..=sheet.height by 64 {
      for row in 0..min(64, sheet.height + 1 - top) by 8 {
        y = top + row
        (before, cells) = (rows_of(sheet, shape, strip - 1, y), rows_of(sheet, shape, strip, y))
        (above_before, above) =
          (rows_of(sheet, shape, strip - 1, y - 1), rows_of(sheet, shape, strip, y - 1))
        for k in 0..8 {
          left = (cells[k] <<% 1) | (before[k] >> 63)
          above_left = (above[k] <<% 1) | (above_before[k] >> 63)
          (rising[row + k], rising_again[row + k]) = excess(cells[k], above_left, left, above[k])
          (falling[row + k], falling_again[row + k]) = excess(left, above[k], cells[k], above_left)
        }
      }

      move_places(edit rising, strip * 64, top, edit added)
      move_places(edit rising_again, strip * 64, top, edit added)
      move_places(edit falling, strip * 64, top, edit subtracted)
      move_places(edit falling_again, strip * 64, top, edit subtracted)
      if is_too_ragged(sheet, strip, added.size + subtracted.size) { return none }
    }
  }

  // A shape has as many corners of one kind as of the other. The padding cancels itself out.
  var places = List.filled((2 * added.size).round_up(group_size), u32(0))
  for i in 0..added.size {
    (places[2 * i], places[2 * i + 1]) = (added[i], subtracted[i])
  }

  places
}

// The bits where a + b - c - d is at least 1, and where it's 2.
inline fn excess(a: u64, b: u64, c: u64, d: u64) -> (u64, u64) {
  (((a | b) & ~(c | d)) | (a & b & ~(c & d)), a & b & ~(c | d))
}

// Clears a tile's bits, and pushes their places. Taking one from each row in turn has far fewer
// branches to guess than emptying a row at a time.
simd fn move_places(edit tile: [u64; 64], left: Int, top: Int, edit places: List<u32>) {
  first = place(left, top)
  var rows = masks.bitmask_x64(k => tile[k] != 0)
  while rows != 0 {
    start = places.size
    places.grow_by(rows.count_ones(), 0)
    var pending = rows
    for edit at in places[start..] {
      row = pending.trailing_zeros()
      (bits, rest) = (tile[row], masks.clear_first_set_bit(tile[row]))
      at = first + u32(row * 65_536 + bits.trailing_zeros())
      tile[row] = rest
      rows ^= u64(Int(rest == 0)) << row
      pending = masks.clear_first_set_bit(pending)
    }
  }
}
