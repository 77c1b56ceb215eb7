// Where the bits of a large plane are stored, and how to read them at any offset.

// A plane has one bit for each cell. It's cut into upright strips that are 64 cells wide, and each
// strip's `stride` words are stored from top to bottom. So any rows of a strip are next to each
// other, ready for vector loads.
pub data Layout { left: Int, top: Int, strips: Int, stride: Int }

// The layout that covers an area with whole tiles of 64 by 64 cells.
pub fn Layout.covering(left: Int, top: Int, width: Int, height: Int) -> Layout {
  Layout { left, top, strips: width.ceil_div(64), stride: height.round_up(64) }
}

pub fn Layout.blank_plane(self) -> List<u64> { List.filled(@strips * @stride, u64(0)) }

// Where the word that holds the cell (x, y) is stored.
pub fn Layout.index(self, x: Int, y: Int) -> Int { (x - @left) / 64 * @stride + y - @top }

// Fills `rows` with the 64 bits from x onward, of each row from y downward. Bits outside the plane
// are 0.
pub simd fn Layout.read(self, plane: [u64], x: Int, y: Int, edit rows: [u64]) {
  (column, row) = (x - @left, y - @top)
  if column <= -64 or column >= @strips * 64 or row <= -rows.size or row >= @stride {
    rows.fill(0)
    return
  }

  (first, end) = (max(-row, 0), min(@stride - row, rows.size))
  rows[..first].fill(0)
  rows[end..].fill(0)

  // Each word comes from two strips. If one isn't there, its neighbor is read and masked out.
  (strip, shift) = (column.floor_div(64), column.floor_mod(64))
  left_mask: u64 = if strip >= 0 { u64.max_value() } else { 0 }
  right_mask: u64 = if strip + 1 < @strips and shift > 0 { u64.max_value() } else { 0 }
  left = plane[max(strip, 0) * @stride + row + first..][..end - first]
  right = plane[min(strip + 1, @strips - 1) * @stride + row + first..][..end - first]
  edit inside = rows[first..end]
  for i in 0..inside.size {
    inside[i] = ((left[i] >> shift) & left_mask) | ((right[i] <<% ((64 - shift) % 64)) & right_mask)
  }
}
