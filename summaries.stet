// Sums up a sheet of the floor with a few bytes for each square of cells.

import ./sheets { Sheet }

// The side of a square.
pub table Grain | side: Int {
  coarse        | 8
  fine          | 4
}

// A byte for each square, or for each corner of a square. Rows are `pitch` bytes apart.
pub data Chart { width: Size, height: Size, pitch: Size, bytes: List<u8> }

fn Chart.new(width: Size, height: Size) -> Chart {
  pitch = width.round_up(64)
  Chart { width, height, pitch, bytes: List.filled(pitch * height, u8(0)) }
}

pub inline fn Chart.row(self, y: Int) -> [u8] { @bytes[y * @pitch..][..@width] }

// The 64 bytes from (x, y) on, where x is a multiple of 64. Those past the row's end mean nothing.
pub inline fn Chart.vector(self, x: Int, y: Int) -> [u8; 64] {
  bytes = @bytes[y * @pitch + x..][..64]
  var vector = [u8(0); 64]
  for k in 0..64 { vector[k] = bytes[k] }
  vector
}

pub data Summary {
  grain: Grain,

  // The cells in each square that aren't clear, and that are blocked.
  not_clear: Chart,
  blocked: Chart,

  // For each corner, the most weight in a window that's the size of a square, as it slides over the
  // four squares around the corner.
  peaks: Chart,
}

// A cell that isn't clear weighs 1, and on the saved map a blocked one weighs 2. There the window
// stops one cell short of the right and the bottom. Today's goes all the way, so that its summary
// serves for every turn.
pub type Role = saved | today

pub fn Summary.of(sheet: Sheet, grain: Grain, role: Role) -> Summary {
  not_clear = Rows.of(sheet, sheet.plus, u64.max_value())
  blocked = Rows.of(sheet, sheet.minus, 0)
  (width, height) = (sheet.width / grain.side, sheet.height / grain.side)
  match grain {
    :coarse => summary_of<8>(grain, not_clear, blocked, role, width, height)
    :fine => summary_of<4>(grain, not_clear.halved(), blocked.halved(), role, width, height)
  }
}

fn summary_of<side>(
  grain: Grain,
  not_clear: Rows,
  blocked: Rows,
  role: Role,
  width: Size,
  height: Size,
) -> Summary {
  Summary {
    grain,
    not_clear: counts<side>(not_clear, width, height),
    blocked: counts<side>(blocked, width, height),
    peaks: peaks<side>(not_clear, blocked, role, width + 1, height + 1),
  }
}

// A plane with a byte for each row of each square, so that a vector holds a row of 64 squares. It
// has a border of 8 cells, and the sheet's top left cell is at `first`.
type Rows { first: Size, pitch: Size, bytes: List<u8> }

// All the plane's bits are flipped by `flip`.
fn Rows.of(sheet: Sheet, plane: [u64], flip: u64) -> Rows {
  pitch = sheet.strips() * 8 + 1
  var bytes = List.filled(pitch * (sheet.height + 16) + 128, u8.wrap(flip))
  for strip in 0..sheet.strips() {
    var at = 8 * pitch + 1 + strip * 8
    for word in plane[sheet.index(strip, 0)..][..sheet.height] {
      bytes.store_le64(at, word ^ flip)
      at += pitch
    }
  }

  Rows { first: 8 * pitch + 1, pitch, bytes }
}

simd fn Rows.halved(self) -> Rows {
  var bytes = List.filled(2 * @bytes.size, u8(0))
  for i, byte in @bytes {
    bytes.store_le16(2 * i, u16(byte & 15) | (u16(byte >> 4) << 8))
  }

  Rows { first: 2 * @first, pitch: 2 * @pitch, bytes }
}

simd fn counts<side>(rows: Rows, width: Size, height: Size) -> Chart {
  var chart = Chart.new(width, height)
  for y in 0..height {
    for x in 0..width by 64 {
      var sums = [u8(0); 64]
      for row in 0..side {
        bits = rows.bytes[rows.first + (y * side + row) * rows.pitch + x..][..64]
        for k in 0..64 { sums[k] = sums[k] + u8(bits[k].count_ones()) }
      }

      edit out = chart.bytes[y * chart.pitch + x..][..64]
      for k in 0..64 { out[k] = sums[k] }
    }
  }

  chart
}

type RowWeight = u8 where it <= 16

// For each way to place the window across two squares, this slides it down the sheet.
simd fn peaks<side>(
  not_clear: Rows,
  blocked: Rows,
  role: Role,
  width: Size,
  height: Size,
) -> Chart {
  require blocked.bytes.size == not_clear.bytes.size, not_clear.bytes.size >= 65

  var chart = Chart.new(width, height)
  (pitch, weighs_blocked) = (not_clear.pitch, role == :saved)
  last_mask: u8 = if role == :today { 0xff } else { 0 }
  for x in 0..width by 64 {
    for shift in 0..side + Int(role == :today) {
      in_left = u8.wrap(0xff << shift)
      var upper: [[RowWeight; 64]; side] = [[0; 64]; side]
      var at = not_clear.first - side * pitch - 1 + x
      for y in 0..=height {
        // The window starts on the upper square's rows, and swaps them one by one for the lower's.
        var remaining = [[u8(0); 64]; side]
        for row in reverse 0..side {
          for k in 0..64 {
            remaining[row][k] = upper[row][k]
              + if row + 1 < side { remaining[row + 1][k] } else { 0 }
          }
        }

        var peak = copy remaining[0], gained = [u8(0); 64]
        for row in 0..side {
          var sums = counts_across(not_clear.bytes, at, in_left)
          if weighs_blocked {
            more = counts_across(blocked.bytes, at, in_left)
            for k in 0..64 { sums[k] += more[k] }
          }

          for k in 0..64 {
            upper[row][k] = sums[k]
            gained[k] += sums[k]
            peak[k] = max(
              peak[k],
              if row + 1 < side {
                gained[k] + remaining[row + 1][k]
              } else {
                gained[k] & last_mask
              },
            )
          }

          at += pitch
        }

        if y == 0 { continue }
        edit out = chart.bytes[(y - 1) * chart.pitch + x..][..64]
        for k in 0..64 { out[k] = max(out[k], peak[k]) }
      }
    }
  }

  chart
}

// Counts each byte's bits that are in `in_left`, and the next byte's that aren't.
inline fn counts_across(bytes: [u8], at: Int, in_left: u8) -> [u8; 64] {
  require 0 <= at <= bytes.size - 65

  var sums = [u8(0); 64]
  for k in 0..64 {
    sums[k] = u8(((bytes[at + k] & in_left) | (bytes[at + k + 1] & ~in_left)).count_ones())
  }

  sums
}
