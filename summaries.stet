// Sums up a sheet of the floor with a few bytes for each square of cells.

part proofs/windows

import ./cells { Lane }
import ./proofs/sums { Rect, rect, sum_over }
import ./proofs/tables { byte_at, has_run, index_of }
import ./sheets { Sheet }
import ./vectors { store }

// The side of a square.
pub table Grain | side: Int {
  coarse        | 8
  fine          | 4
}

// A number of squares, or of their corners.
pub type Extent = Int where 0 <= it <= 600_000_000

// A byte for each square, or for each corner of a square. Rows are `pitch` bytes apart.
pub data Chart { width: Extent, height: Extent, pitch: Extent, bytes: List<u8> }
  where width <= pitch and pitch % 64 == 0 and bytes.size == pitch * height

fn Chart.new(width: Extent, height: Extent) -> Chart {
  pitch = width.round_up(64)
  Chart { width, height, pitch, bytes: List.filled(pitch * height, u8(0)) }
}

pub spec fn Chart.at(self, x: Int, y: Int) -> u8 { byte_at(@bytes, @pitch, x, y) }

pub inline fn Chart.row(self, y: Int) -> [u8] {
  require 0 <= y < @height
  claim result.size == @width and every x in 0..@width { result[x] == @at(x, y) }

  @bytes[y * @pitch..][..@width]
}

// The 64 bytes from (x, y) on, where x is a multiple of 64. Those past the row's end mean nothing.
pub inline fn Chart.vector(self, x: Int, y: Int) -> [u8; 64] {
  require 0 <= x <= @pitch - 64, 0 <= y < @height
  claim every k in 0..64 { result[k] == @at(x + k, y) }

  bytes = @bytes[y * @pitch + x..][..64]
  var vector = [u8(0); 64]
  for k in 0..64 { vector[k] = bytes[k] }
  vector
}

inline fn Chart.put(edit self, x: Int, y: Int, vector: [u8; 64]) {
  require 0 <= x <= @pitch - 64, 0 <= y < @height
  claim @width == old @width and @height == old @height and @pitch == old @pitch
  claim every i in 0..@pitch, j in 0..@height {
    @at(i, j) == if j == y and x <= i < x + 64 { vector[i - x] } else { (old self).at(i, j) }
  }

  store(vector, y * @pitch + x, edit @bytes)
}

pub type Summary {
  pub readonly sheet: ProofOnly<Sheet>,
  pub readonly grain: Grain,
  pub readonly role: Role,

  // The cells in each square that aren't clear, and that are blocked.
  pub readonly not_clear: Chart,
  pub readonly blocked: Chart,

  // For each corner, the most weight in a window that's the size of a square, as it slides over the
  // four squares around the corner.
  pub readonly peaks: Chart,
}
  where not_clear.width == blocked.width
    and peaks.width == blocked.width + 1
    and not_clear.height == blocked.height
    and peaks.height == blocked.height + 1
  claim @blocked.width * @grain.side == @sheet.width
    and @blocked.height * @grain.side == @sheet.height
  claim @not_clear.has_counts(@sheet, :not_clear, @grain.side)
  claim @blocked.has_counts(@sheet, :blocked, @grain.side)
  claim @peaks.has_peaks(@sheet, @role, @grain.side)

// A cell that isn't clear weighs 1, and on the saved map a blocked one weighs 2. There the window
// stops one cell short of the right and the bottom. Today's goes all the way, so that its summary
// serves for every turn.
pub type Role = saved | today

pub type Mark = not_clear | blocked

pub spec fn marked(sheet: Sheet, mark: Mark, x: Int, y: Int) -> Int {
  Int(if mark is :blocked { sheet.sign(x, y) == -1 } else { sheet.sign(x, y) != 1 })
}

pub spec fn marks_in(sheet: Sheet, mark: Mark, area: Rect) -> Int {
  opaque

  sum_over(area, (x, y) => marked(sheet, mark, x, y))
}

pub spec fn weight_in(sheet: Sheet, role: Role, area: Rect) -> Int {
  marks_in(sheet, :not_clear, area)
    + if role is :saved { marks_in(sheet, :blocked, area) } else { 0 }
}

// The cells of the square (i, j), moved by `right` and `down` cells.
pub spec fn square(side: Int, i: Int, j: Int, right: Int, down: Int) -> Rect {
  if side == 8 {
    rect(8 * i + right, 8 * j + down, 8, 8)
  } else {
    rect(4 * i + right, 4 * j + down, 4, 4)
  }
}

pub spec fn Chart.has_counts(self, sheet: Sheet, mark: Mark, side: Int) -> Bool {
  every i in 0..@width, j in 0..@height {
    @at(i, j) == marks_in(sheet, mark, square(side, i, j, 0, 0))
  }
}

pub spec fn Chart.has_peaks(self, sheet: Sheet, role: Role, side: Int) -> Bool {
  every i in 0..@width, j in 0..@height, right in 0..side + Int(role == :today) {
    is_peak(@at(i, j), sheet, role, side, i, j, right)
  }
}

// No window at the corner (i, j) that's moved by `right` weighs more.
pub spec fn is_peak(
  peak: Int,
  sheet: Sheet,
  role: Role,
  side: Int,
  i: Int,
  j: Int,
  right: Int,
) -> Bool {
  every down in 0..side + Int(role == :today) {
    weight_in(sheet, role, square(side, i - 1, j - 1, right, down)) <= peak
  }
}

pub fn Summary.of(sheet: Sheet, grain: Grain, role: Role) -> Summary {
  claim result.sheet == sheet and result.grain == grain and result.role == role

  (not_clear, blocked) = (Rows.of(sheet, :not_clear), Rows.of(sheet, :blocked))
  match grain {
    :coarse => summary_of<8>(sheet, grain, not_clear, blocked, role)
    :fine => summary_of<4>(sheet, grain, not_clear.halved(), blocked.halved(), role)
  }
}

fn summary_of<side>(
  sheet: Sheet,
  grain: Grain,
  not_clear: Rows,
  blocked: Rows,
  role: Role,
) -> Summary {
  proved require grain.side == side,
    not_clear.are_of(sheet, :not_clear, side),
    blocked.are_of(sheet, :blocked, side)
  claim result.sheet == sheet and result.grain == grain and result.role == role

  (width, height) = (sheet.width / side, sheet.height / side)
  Summary {
    sheet: proof_only(sheet),
    grain,
    role,
    not_clear: counts<side>(not_clear, width, height),
    blocked: counts<side>(blocked, width, height),
    peaks: peaks<side>(not_clear, blocked, role, width + 1, height + 1),
  }
}

// A plane with a byte for each row of each square, so that a vector holds a row of 64 squares. It
// has a border of 8 cells, and the sheet's top left cell is at `first`.
type Rows {
  sheet: ProofOnly<Sheet>,
  mark: Mark,
  side: ProofOnly<Int>,
  first: Size,
  pitch: Extent,
  bytes: List<u8>,
}
  claim @side == 4 or @side == 8
  claim every i in -1..@sheet.width / @side + 1, y in -8..@sheet.height + 8 {
    is_row_of(byte_at(@bytes, @pitch, @first + i, y), @sheet, @mark, @side, i, y)
  }

fn Rows.of(sheet: Sheet, mark: Mark) -> Rows {
  claim result.are_of(sheet, mark, 8)

  pitch = sheet.strips() * 8 + 1
  flip = if mark is :not_clear { u64.max_value() } else { 0 }
  var bytes = List.filled(pitch * (sheet.height + 16) + 128, u8.wrap(flip))
  proof rows_start_blank(bytes, pitch, sheet, mark)
  for strip in 0..sheet.strips() {
    run = sheet.run(strip, 0, sheet.height)
    for y, word in if mark is :not_clear { run.plus } else { run.minus } {
      spec before = bytes
      bytes.store_le64((y + 8) * pitch + 1 + strip * 8, word ^ flip)
      proof word_is_copied(bytes, before, pitch, sheet, mark, strip, y, word ^ flip)
    }
  }

  proof rows_are_copied(bytes, pitch, sheet, mark)
  Rows { sheet: proof_only(sheet), mark, side: proof_only(8), first: 8 * pitch + 1, pitch, bytes }
}

simd fn Rows.halved(self) -> Rows {
  proved require @side == 8
  claim result.are_of(@sheet, @mark, 4)

  var bytes = List.filled(2 * @bytes.size, u8(0))
  for i, byte in @bytes {
    bytes.store_le16(2 * i, u16(byte & 15) | (u16(byte >> 4) << 8))
  }

  prove every i in -1..@sheet.width / 4 + 1, y in -8..@sheet.height + 8 {
    is_row_of(byte_at(bytes, 2 * @pitch, 2 * @first + i, y), @sheet, @mark, 4, i, y)
  } by {
    byte_is_halved(self, bytes, i, y)
  }

  Rows {
    sheet: @sheet,
    mark: @mark,
    side: proof_only(4),
    first: 2 * @first,
    pitch: 2 * @pitch,
    bytes,
  }
}

simd fn counts<side>(rows: Rows, width: Extent, height: Extent) -> Chart {
  proved require rows.side == side,
    width * side == rows.sheet.width,
    height * side == rows.sheet.height
  claim result.width == width
    and result.height == height
    and result.has_counts(rows.sheet, rows.mark, side)

  var chart = Chart.new(width, height)
  for y in 0..height {
    for x in 0..width by 64 {
      invariant chart.width == width
        and chart.height == height
        and chart.is_counted_up_to(rows, x, y)

      var totals = [u8(0); 64]

      for row in 0..side {
        invariant every k in 0..min(width - x, 64) {
          totals[k] == marks_in(rows.sheet, rows.mark, rect((x + k) * side, y * side, side, row))
        }

        more = rows.counts_across(x + 1, y * side + row, 0)
        for k in 0..64 { totals[k] = totals[k] + more[k] }
        prove every k in 0..min(width - x, 64) {
          totals[k]
            == marks_in(rows.sheet, rows.mark, rect((x + k) * side, y * side, side, row + 1))
        } by {
          marks_are_split(rows.sheet, rows.mark, (x + k) * side, y * side, side, row, 1)
        }
      }

      chart.put(x, y, totals)
    }
  }

  chart
}

type RowWeight = u8 where it <= 16

// For each way to place the window across two squares, this slides it down the sheet.
simd fn peaks<side>(
  not_clear: Rows,
  blocked: Rows,
  role: Role,
  width: Extent,
  height: Extent,
) -> Chart {
  spec sheet = not_clear.sheet
  proved require not_clear.are_of(sheet, :not_clear, side), blocked.are_of(sheet, :blocked, side)
  proved require (width - 1) * side == sheet.width, (height - 1) * side == sheet.height
  claim result.width == width and result.height == height and result.has_peaks(sheet, role, side)

  var chart = Chart.new(width, height)
  for x in 0..width by 64 {
    invariant chart.width == width
      and chart.height == height
      and chart.has_peaks_up_to(sheet, role, side, x, 0, 0)

    for shift in 0..side + Int(role == :today) {
      var upper: [[RowWeight; 64]; side] = [[0; 64]; side]
      for y in 0..height + 1 {
        invariant chart.has_peaks_up_to(sheet, role, side, x, shift, y - 1)

        lower = weights_across<side>(not_clear, blocked, role, x, y - 1, shift)
        var peak = heaviest<side>(upper, lower, role)
        prove every k in 0..min(width - x, 64) {
          y == 0 or is_peak(peak[k], sheet, role, side, x + k, y - 1, shift)
        } by {
          if y > 0 {
            heaviest_is_a_peak(peak[k], upper, lower, sheet, role, x, y - 1, shift, k)
          }
        }

        upper = lower
        if y == 0 { continue }
        earlier = chart.vector(x, y - 1)
        for k in 0..64 { peak[k] = max(peak[k], earlier[k]) }
        chart.put(x, y - 1, peak)
      }
    }
  }

  chart
}

// The weight of each of the rows of cells in the squares' row y, for the windows at the corners
// from x on.
inline fn weights_across<side>(
  not_clear: Rows,
  blocked: Rows,
  role: Role,
  x: Extent,
  y: Int,
  shift: Int,
) -> [[RowWeight; 64]; side] {
  spec sheet = not_clear.sheet
  require 0 <= shift <= side, -1 <= y <= 600_000_000
  proved require not_clear.are_of(sheet, :not_clear, side),
    blocked.are_of(sheet, :blocked, side),
    y * side <= sheet.height
  claim are_weighed(result, sheet, role, x, y, shift)

  var weights: [[RowWeight; 64]; side] = [[0; 64]; side]
  for row in 0..side {
    invariant every done in 0..row {
      is_weighed(weights[done], sheet, role, side, x, y * side + done, shift)
    }

    var totals = not_clear.counts_across(x, y * side + row, shift)
    if role == :saved {
      more = blocked.counts_across(x, y * side + row, shift)
      for k in 0..64 { totals[k] += more[k] }
    }

    prove every k in 0..min(sheet.width / side + 1 - x, 64) {
      totals[k] == weight_in(sheet, role, rect((x + k - 1) * side + shift, y * side + row, side, 1))
    }

    for k in 0..64 { weights[row][k] = totals[k] }
  }

  weights
}

// The window starts on the upper square's rows, and swaps them one by one for the lower's.
inline fn heaviest<side>(
  upper: [[RowWeight; 64]; side],
  lower: [[RowWeight; 64]; side],
  role: Role,
) -> [u8; 64] {
  claim every k in 0..64, down in 0..side + Int(role == :today) {
    window_of(upper, lower, down, k) <= result[k]
  }

  var window = [u8(0); 64]
  for row in 0..side {
    invariant every k in 0..64 { window[k] == running(upper, row, k) }

    for k in 0..64 { window[k] += upper[row][k] }
  }

  var peak = copy window
  last_mask: u8 = if role == :today { 0xff } else { 0 }
  for row in 0..side {
    invariant every k in 0..64 { window[k] == window_of(upper, lower, row, k) }
    invariant every k in 0..64, down in 0..min(row + 1, side + Int(role == :today)) {
      window_of(upper, lower, down, k) <= peak[k]
    }

    // So this never wraps.
    prove every k in 0..64 { 0 <= window_of(upper, lower, row + 1, k) <= 128 } by {
      running_is_bounded(upper, row + 1, side, k)
    }

    for k in 0..64 { window[k] = window[k] -% upper[row][k] +% lower[row][k] }
    for k in 0..64 {
      peak[k] = max(peak[k], if row + 1 < side { window[k] } else { window[k] & last_mask })
    }
  }

  peak
}

// The marks in row y of the windows that are `shift` cells right of the squares from x - 1 on.
inline fn Rows.counts_across(self, x: Int, y: Int, shift: Int) -> [u8; 64] {
  require 0 <= shift <= 8
  proved require shift <= @side, x >= 0, -8 <= y < @sheet.height + 8
  claim every k in 0..64 { result[k] <= 8 }
  claim every k in 0..min(@sheet.width / @side + 1 - x, 64) {
    result[k]
      == marks_in(@sheet, @mark, rect(square(@side, x + k - 1, 0, shift, 0).left, y, @side, 1))
  } by {
    window_is_counted(self, x + k, y, shift)
  }

  bytes = @bytes[y * @pitch + @first + x - 1..][..65]
  prove every k in 0..65 { bytes[k] == byte_at(@bytes, @pitch, @first + x + k - 1, y) }
  var totals = [u8(0); 64]
  for k in 0..64 {
    totals[k] = u8(mixed(bytes[k], bytes[k + 1], shift).count_ones())
  }

  totals
}

// The bits of `left` from `shift` up, and the lower ones of `right`.
inline fn mixed(left: u8, right: u8, shift: Int) -> u8 {
  require 0 <= shift <= 8

  in_left = u8.wrap(0xff << shift)
  (left & in_left) | (right & ~in_left)
}
