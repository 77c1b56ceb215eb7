// Maps as bytes, the way that a robot stores them. Rows go from top to bottom, and each starts on a
// new byte. A byte holds four cells, with the leftmost in its lowest two bits.

part of grid

pub data WrongSize { expected: Int, found: Int }

WrongSize is Shown {
  fn text(self) -> Text {
    "a map of that area takes {@expected} bytes, but got {@found}"
  }
}

// The bytes in a row.
pub spec fn row_size_of(area: Area) -> Int { (area.width() + 3) / 4 }

// The cell that the bytes have at a place, counting from the top left.
pub spec fn packed_cell(bytes: [u8], row_size: Int, column: Int, row: Int) -> Cell {
  opaque

  byte = byte_at(bytes, row_size, column.floor_div(4), row)
  cell_of(has_bit(byte, 2 * column.floor_mod(4)), has_bit(byte, 2 * column.floor_mod(4) + 1))
}

// Reads what `to_bytes` writes. The spare bits at the end of each row are ignored.
pub fn FloorMap.from_bytes(area: Area, bytes: [u8]) -> FloorMap fails WrongSize {
  claim succeeds == (bytes.size == row_size_of(area) * area.height())
  claim if succeeds {
    result.area == area and every x in area.left..area.right + 1, y in area.top..area.bottom + 1 {
      result.cell(x, y) == packed_cell(bytes, row_size_of(area), x - area.left, y - area.top)
    }
  }

  row_size = area.width().ceil_div(4)
  expected = row_size * area.height()
  if bytes.size != expected { fail WrongSize { expected, found: bytes.size } }

  var map = FloorMap.new(area), tile = Tile {}
  for y in 0..area.height() by 64 {
    invariant map.area == area and map.is_read_up_to(bytes, 0, y)

    height = min(area.height() - y, 64)
    rows = bytes[y * row_size..][..height * row_size]
    proof rows_are_sliced(bytes, row_size, y, height)
    var used = [true; 4]
    for at in 0..row_size by 16 {
      invariant map.area == area and map.is_read_up_to(bytes, at * 4, y)

      if at % 64 == 0 { used = used_tiles(rows, row_size, height, at) }
      if not used[at % 64 / 16] {
        proof unused_tile_is_blank(used, rows, row_size, height, at)
        proof tile_is_read(map, map, bytes, rows, at * 4, y, blank)
        continue
      }

      spec before = map
      load_tile(rows, row_size, height, at, min(area.width() - at * 4, 64), edit tile)
      map.put_tile(area.left + at * 4, area.top + y, tile)
      proof tile_is_read(before, map, bytes, rows, at * 4, y, tile)
    }
  }

  map
}

pub fn FloorMap.to_bytes(self) -> List<u8> {
  // The spare bits are those of unknown cells, which are 0.
  claim result.size == row_size_of(@area) * @area.height()
  claim every column in 0..4 * row_size_of(@area), row in 0..@area.height() {
    packed_cell(result, row_size_of(@area), column, row)
      == @cell(@area.left + column, @area.top + row)
  }

  row_size = @area.width().ceil_div(4)
  var bytes = List.filled(row_size * @area.height(), u8(0))
  for y in 0..@area.height() by 64 {
    invariant bytes.size == row_size * @area.height() and @is_written_up_to(bytes, 0, y)

    for at in 0..row_size by 16 {
      invariant bytes.size == row_size * @area.height() and @is_written_up_to(bytes, at * 4, y)

      tile = @tile_at(at / 16, y / 64) else continue
      prove @has_copy(tile, @area.left + at * 4, @area.top + y)
      store_tile(tile, row_size, at, y, min(@area.height() - y, 64), edit bytes)
    }
  }

  bytes
}

type Height = Int where 1 <= it <= 64

// Which of the four tiles from byte `first` of each row may have a known cell.
simd fn used_tiles(rows: [u8], row_size: Size, height: Height, first: Size) -> [Bool; 4] {
  require rows.size == height * row_size
  claim has_used_tiles(result, rows, row_size, height, first)

  if row_size - first < 64 { return [true; 4] }
  var known = [u64(0); 8]
  for y in 0..height {
    invariant every k in 0..8, above in 0..y {
      if known[k] == 0 { is_blank_word(rows, row_size, first + k * 8, above) }
    }

    part = rows[y * row_size + first..][..64]

    for k in 0..8 { known[k] |= part.load_le64(k * 8) }
  }

  [
    (known[0] | known[1]) != 0,
    (known[2] | known[3]) != 0,
    (known[4] | known[5]) != 0,
    (known[6] | known[7]) != 0,
  ]
}

// Reads `width` cells from byte `at` of each row. The tile's other cells are unknown.
simd fn load_tile(
  rows: [u8],
  row_size: Size,
  height: Height,
  at: Size,
  width: Int,
  edit tile: Tile,
) {
  require rows.size == height * row_size, 1 <= width <= 64, at * 4 + width <= row_size * 4
  claim every x in 0..64, y in 0..64 {
    tile.cell(x, y)
      == if x < width and y < height {
        packed_cell(rows, row_size, at * 4 + x, y)
      } else {
        Cell.unknown
      }
  }

  if height < 64 { tile = Tile {} }
  for y in 0..height {
    invariant every above in 0..y, x in 0..width {
      zipped_cell(tile.row(above), x) == packed_cell(rows, row_size, at * 4 + x, above)
    }

    tile.put_row(y, load_row(rows, row_size, at, y))
  }

  // Past the end of a row, that has read spare bits and the next row's cells.
  inside = lanes_between(0, width - 1)
  spec loaded = tile
  for group in 0..8 {
    invariant every y in 0..64 {
      tile.row(y) == if y < group * 8 { unzipped(loaded.row(y), inside) } else { loaded.row(y) }
    }

    for k in 0..8 {
      tile.put_row(group * 8 + k, unzipped(tile.row(group * 8 + k), inside))
    }
  }
}

// The 16 bytes from byte `at` of row y. The last rows may be too near the end to have them all.
inline fn load_row(rows: [u8], row_size: Size, at: Size, y: Lane) -> Word {
  claim every x in 0..min(64, (row_size - at) * 4) {
    zipped_cell(result, x) == packed_cell(rows, row_size, at * 4 + x, y)
  }

  bytes = rows[y * row_size + at..]
  if bytes.size >= 16 {
    word = Word { low: bytes.load_le64(0), high: bytes.load_le64(8) }
    proof row_is_zipped(rows, row_size, at, y, bytes, word)
    return word
  }

  var padded = [u8(0); 16]
  padded[..bytes.size].copy_from(bytes)
  word = Word { low: padded.load_le64(0), high: padded.load_le64(8) }
  proof row_is_zipped(rows, row_size, at, y, padded, word)
  word
}

// Writes `height` of the tile's rows, from byte `at` of row `top`.
simd fn store_tile(
  tile: Tile,
  row_size: Size,
  at: Size,
  top: Size,
  height: Height,
  edit bytes: [u8],
) {
  require at < row_size, (top + height) * row_size <= bytes.size
  claim is_stored(bytes, old bytes, row_size, tile, at, top, height)

  var packed = Tile {}
  for group in 0..8 {
    invariant every y in 0..group * 8 { packed.row(y) == zipped(tile.row(y)) }

    for k in 0..8 {
      packed.put_row(group * 8 + k, zipped(tile.row(group * 8 + k)))
    }
  }

  size = min(row_size - at, 16)
  for y in 0..height {
    invariant is_stored(bytes, old bytes, row_size, tile, at, top, y)

    prove unzipped(packed.row(y), u64.max_value()) == tile.row(y)
    prove every x in 0..64 { zipped_cell(packed.row(y), x) == tile.cell(x, y) }
    spec before = bytes
    store_row(packed.row(y), (top + y) * row_size + at, size, edit bytes)
    proof row_is_stored(bytes, before, row_size, at, top + y, packed.row(y))
  }
}

// Writes the first `size` of the 16 bytes.
inline fn store_row(word: Word, start: Size, size: Size, edit bytes: [u8]) {
  require size <= 16, start + size <= bytes.size
  claim is_overwritten(bytes, old bytes, start, size, word)

  edit out = bytes[start..][..size]
  if size == 16 {
    out.store_le64(0, word.low)
    out.store_le64(8, word.high)
  } else {
    var padded = [u8(0); 16]
    padded.store_le64(0, word.low)
    padded.store_le64(8, word.high)
    out.copy_from(padded[..size])
  }
}

// From 16 bytes, of which `low` has the first eight, to the word of their cells in the lanes of
// `mask`.
inline fn unzipped(bytes: Word, mask: u64) -> Word {
  claim every x in 0..64 {
    result.cell(x) == if has_bit(mask, x) { zipped_cell(bytes, x) } else { Cell.unknown }
  }

  var word = exchanged<32>(bytes, 0x0000_0000_ffff_ffff)
  word = exchanged<16>(word, 0x0000_ffff_0000_ffff)
  word = exchanged<8>(word, 0x00ff_00ff_00ff_00ff)
  word = exchanged<4>(word, 0x0f0f_0f0f_0f0f_0f0f)
  word = exchanged<2>(word, 0x3333_3333_3333_3333)
  word = exchanged<1>(word, 0x5555_5555_5555_5555)
  Word { low: word.low & mask, high: word.high & mask }
}

inline fn zipped(word: Word) -> Word {
  claim unzipped(result, u64.max_value()) == word

  var bytes = exchanged<1>(word, 0x5555_5555_5555_5555)
  bytes = exchanged<2>(bytes, 0x3333_3333_3333_3333)
  bytes = exchanged<4>(bytes, 0x0f0f_0f0f_0f0f_0f0f)
  bytes = exchanged<8>(bytes, 0x00ff_00ff_00ff_00ff)
  bytes = exchanged<16>(bytes, 0x0000_ffff_0000_ffff)
  exchanged<32>(bytes, 0x0000_0000_ffff_ffff)
}

// Swaps the bits of `low` that aren't in `mask` with those of `high` that are, `distance` lower.
inline fn exchanged<distance>(word: Word, mask: u64) -> Word {
  Word {
    low: (word.low & mask) | ((word.high <<% distance) & ~mask),
    high: ((word.low >> distance) & mask) | (word.high & ~mask),
  }
}
