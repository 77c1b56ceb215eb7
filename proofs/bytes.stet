// How a map's cells are found in its bytes.

part of grid

// One of 16 bytes, of which `low` has the first eight.
spec fn byte_of(bytes: Word, at: Int) -> u8 {
  u8.wrap((if at < 8 { bytes.low } else { bytes.high }) >> (8 * at.floor_mod(8)))
}

spec fn zipped_cell(bytes: Word, x: Lane) -> Cell {
  half = if x < 32 { bytes.low } else { bytes.high }
  cell_of(has_bit(half, 2 * (x % 32)), has_bit(half, 2 * (x % 32) + 1))
}

// The map has the cells of the tiles before the one at (left, top), and no others.
spec fn FloorMap.is_read_up_to(self, bytes: [u8], left: Int, top: Int) -> Bool {
  every x in @area.left..@area.right + 1, y in @area.top..@area.bottom + 1 {
    @cell(x, y)
      == if is_in_earlier_tile(x - @area.left, y - @area.top, left, top) {
        packed_cell(bytes, row_size_of(@area), x - @area.left, y - @area.top)
      } else {
        Cell.unknown
      }
  }
}

spec fn FloorMap.is_written_up_to(self, bytes: [u8], left: Int, top: Int) -> Bool {
  every column in 0..4 * row_size_of(@area), row in 0..@area.height() {
    packed_cell(bytes, row_size_of(@area), column, row)
      == if is_in_earlier_tile(column, row, left, top) {
        @cell(@area.left + column, @area.top + row)
      } else {
        Cell.unknown
      }
  }
}

spec fn is_blank_word(bytes: [u8], row_size: Int, first: Int, row: Int) -> Bool {
  every at in first..first + 8 { byte_at(bytes, row_size, at, row) == 0 }
}

spec fn has_used_tiles(
  used: [Bool; 4],
  rows: [u8],
  row_size: Int,
  height: Int,
  first: Int,
) -> Bool {
  every k in 0..8, y in 0..height {
    used[k / 2] or is_blank_word(rows, row_size, first + k * 8, y)
  }
}

spec fn is_overwritten(after: [u8], before: [u8], start: Int, size: Int, word: Word) -> Bool {
  after.size == before.size and every i in 0..after.size {
    after[i] == if start <= i < start + size { byte_of(word, i - start) } else { before[i] }
  }
}

// The first `height` of the tile's rows have been written from byte `at` of row `top`.
spec fn is_stored(
  after: [u8],
  before: [u8],
  row_size: Int,
  tile: Tile,
  at: Int,
  top: Int,
  height: Int,
) -> Bool {
  after.size == before.size and every column in 0..4 * row_size, row: Size {
    packed_cell(after, row_size, column, row)
      == if 0 <= column - at * 4 < 64 and 0 <= row - top < min(height, 64) {
        tile.cell(column - at * 4, row - top)
      } else {
        packed_cell(before, row_size, column, row)
      }
  }
}

spec fn is_slice_of(rows: [u8], bytes: [u8], row_size: Int, top: Int, height: Int) -> Bool {
  every column in 0..4 * row_size, y in top..top + height {
    packed_cell(bytes, row_size, column, y) == packed_cell(rows, row_size, column, y - top)
  }
}

proof fn unused_tile_is_blank(used: [Bool; 4], rows: [u8], row_size: Size, height: Size, at: Size) {
  require has_used_tiles(used, rows, row_size, height, at - at % 64),
    at % 16 == 0,
    not used[at % 64 / 16]
  claim every x in 0..64, y in 0..height { packed_cell(rows, row_size, at * 4 + x, y) == :unknown }
}

proof fn tile_is_read(
  before: FloorMap,
  after: FloorMap,
  bytes: [u8],
  rows: [u8],
  left: Size,
  top: Size,
  tile: Tile,
) {
  spec (area, height) = (before.area, min(before.area.height() - top, 64))

  require after.area == area, before.is_read_up_to(bytes, left, top)
  require is_slice_of(rows, bytes, row_size_of(area), top, height)
  require every x in 0..min(area.width() - left, 64), y in 0..height {
    tile.cell(x, y) == packed_cell(rows, row_size_of(area), left + x, y)
  }

  require every x in area.left..area.right + 1, y in area.top..area.bottom + 1 {
    after.cell(x, y)
      == if 0 <= x - area.left - left < 64 and 0 <= y - area.top - top < 64 {
        tile.cell(x - area.left - left, y - area.top - top)
      } else {
        before.cell(x, y)
      }
  }

  claim after.is_read_up_to(bytes, left + 64, top)
}

proof fn rows_are_sliced(bytes: [u8], row_size: Size, top: Size, height: Size) {
  require (top + height) * row_size <= bytes.size

  spec rows = bytes[top * row_size..][..height * row_size]
  claim is_slice_of(rows, bytes, row_size, top, height)
}

proof fn bytes_are_loaded(bytes: [u8], at: Int) {
  require 0 <= at, at + 8 <= bytes.size
  claim every i in 0..8 { u8.wrap(bytes.load_le64(at) >> (8 * i)) == bytes[at + i] }
}

proof fn zipped_cell_is_in_a_byte(bytes: Word, x: Lane) {
  spec byte = byte_of(bytes, x / 4)
  claim zipped_cell(bytes, x) == cell_of(has_bit(byte, 2 * (x % 4)), has_bit(byte, 2 * (x % 4) + 1))
}

proof fn row_is_zipped(rows: [u8], row_size: Size, at: Size, y: Size, bytes: [u8], word: Word) {
  spec start = y * row_size + at

  require bytes.size >= 16, word == Word { low: bytes.load_le64(0), high: bytes.load_le64(8) }
  require every i in 0..16 {
    bytes[i] == if start + i < rows.size { rows[start + i] } else { 0 }
  }

  claim every x in 0..64 {
    zipped_cell(word, x) == packed_cell(rows, row_size, at * 4 + x, y)
  } by {
    zipped_cell_is_in_a_byte(word, x)
  }

  bytes_are_loaded(bytes, 0)
  bytes_are_loaded(bytes, 8)
}

proof fn row_is_stored(after: [u8], before: [u8], row_size: Size, at: Size, y: Size, word: Word) {
  require at < row_size, (y + 1) * row_size <= before.size
  require is_overwritten(after, before, y * row_size + at, min(row_size - at, 16), word)
  claim every column in 0..4 * row_size, row: Size {
    packed_cell(after, row_size, column, row)
      == if 0 <= column - at * 4 < 64 and row == y {
        zipped_cell(word, column - at * 4)
      } else {
        packed_cell(before, row_size, column, row)
      }
  } by {
    if 0 <= column - at * 4 < 64 { zipped_cell_is_in_a_byte(word, column - at * 4) }
  }
}
