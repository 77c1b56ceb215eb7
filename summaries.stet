// Sums up a sheet of the floor with a few bytes for each block of cells.

import ./geometry { Turn }
import ./sheets { Sheet }

// A byte for each block, or for each corner of a block. Rows are `pitch` bytes apart.
pub data Chart { width: Size, height: Size, pitch: Size, bytes: List<u8> }

fn Chart.new(width: Size, height: Size) -> Chart {
  pitch = width.round_up(64)
  Chart { width, height, pitch, bytes: List.filled(pitch * height, u8(0)) }
}

pub inline fn Chart.row(self, y: Int) -> [u8] { @bytes[y * @pitch..][..@width] }

// Where the turned chart's top left byte is, and the steps to the next one across and down.
pub fn Chart.steps(self, turn: Turn) -> (Int, Int, Int) {
  (right, bottom) = (@width - 1, (@height - 1) * @pitch)
  match turn {
    :zero => (0, 1, @pitch)
    :quarter => (bottom, -@pitch, 1)
    :half => (bottom + right, -1, -@pitch)
    :three_quarters => (right, @pitch, -1)
  }
}

pub data Summary {
  // The cells in each block that aren't clear, and that are blocked.
  not_clear: Chart,
  blocked: Chart,

  // For each corner, the most weight in any square of 8 by 8 cells within the four blocks around
  // it.
  peaks: Chart,
}

// A cell that isn't clear weighs 1, and `:double` adds 1 more if it's blocked.
pub type BlockedWeight = single | double

pub fn Summary.of(sheet: Sheet, weight: BlockedWeight) -> Summary {
  (width, height) = (sheet.width / 8, sheet.height / 8)
  not_clear = rows_of(sheet, sheet.plus, u64.max_value())
  blocked = rows_of(sheet, sheet.minus, 0)
  Summary {
    not_clear: counts(not_clear, width, height),
    blocked: counts(blocked, width, height),
    peaks: peaks(not_clear, blocked, weight, width + 1, height + 1),
  }
}

// A plane in rows of bytes, with a border of one block around it, and all its bits flipped by
// `flip`. A vector then holds one row of each of 64 blocks.
type Rows { pitch: Size, bytes: List<u8> }

fn rows_of(sheet: Sheet, plane: [u64], flip: u64) -> Rows {
  pitch = sheet.strips() * 8 + 1
  var bytes = List.filled(pitch * (sheet.height + 16) + 128, u8.wrap(flip))
  for strip in 0..sheet.strips() {
    for y, word in plane[sheet.index(strip, 0)..][..sheet.height] {
      bytes.store_le64((y + 8) * pitch + 1 + strip * 8, word ^ flip)
    }
  }

  Rows { pitch, bytes }
}

simd fn counts(rows: Rows, width: Size, height: Size) -> Chart {
  var chart = Chart.new(width, height)
  for y in 0..height {
    for x in 0..width by 64 {
      var sums = [u8(0); 64]
      for row in 0..8 {
        bits = rows.bytes[(y * 8 + 8 + row) * rows.pitch + 1 + x..][..64]
        for k in 0..64 { sums[k] = sums[k] +% u8(bits[k].count_ones()) }
      }

      edit out = chart.bytes[y * chart.pitch + x..][..64]
      for k in 0..64 { out[k] = sums[k] }
    }
  }

  chart
}

// For each of the nine ways to place a square across two blocks, this slides it down the sheet.
simd fn peaks(
  not_clear: Rows,
  blocked: Rows,
  weight: BlockedWeight,
  width: Size,
  height: Size,
) -> Chart {
  var chart = Chart.new(width, height)
  for x in 0..width by 64 {
    for shift in 0..=8 {
      in_left = u8.wrap(0xff << shift)
      var last_rows = [[u8(0); 64]; 8], square = [u8(0); 64]
      for y in 0..=height {
        var peak = copy square
        for row in 0..8 {
          at = (y * 8 + row) * not_clear.pitch + x
          var sums = counts_across(not_clear, at, in_left)
          if weight is :double {
            more = counts_across(blocked, at, in_left)
            for k in 0..64 { sums[k] = sums[k] +% more[k] }
          }

          for k in 0..64 {
            square[k] = square[k] +% sums[k] -% last_rows[row][k]
            last_rows[row][k] = sums[k]
            peak[k] = max(peak[k], square[k])
          }
        }

        if y == 0 { continue }
        edit out = chart.bytes[(y - 1) * chart.pitch + x..][..64]
        for k in 0..64 { out[k] = max(out[k], peak[k]) }
      }
    }
  }

  chart
}

// Counts each byte's bits that are in `in_left`, and the next byte's that aren't.
inline fn counts_across(rows: Rows, at: Int, in_left: u8) -> [u8; 64] {
  bits = rows.bytes[at..][..65]
  var sums = [u8(0); 64]
  for k in 0..64 {
    sums[k] = u8(((bits[k] & in_left) | (bits[k + 1] & ~in_left)).count_ones())
  }

  sums
}
