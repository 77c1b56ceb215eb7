// Maps as bytes, the way that a robot stores them. Rows go from top to bottom, and each starts on a
// new byte. A byte holds four cells, with the leftmost in its lowest two bits.

part of grid

pub data WrongSize { expected: Int, found: Int }

WrongSize is Shown {
  fn text(self) -> Text {
    "a map of that area takes {@expected} bytes, but got {@found}"
  }
}

// Reads what `to_bytes` writes. The spare bits at the end of each row are ignored.
pub fn FloorMap.from_bytes(area: Area, bytes: [u8]) -> FloorMap fails WrongSize {
  row_size = area.width().ceil_div(4)
  expected = row_size * area.height()
  if bytes.size != expected { fail WrongSize { expected, found: bytes.size } }

  var map = FloorMap.new(area), tile = Tile {}
  for y in 0..area.height() by 64 {
    rows = bytes[y * row_size..min(y + 64, area.height()) * row_size]
    for first in 0..row_size by 64 {
      used = used_tiles(rows, row_size, first)
      for at in first..min(first + 64, row_size) by 16 {
        if not used[(at - first) / 16] { continue }
        load_tile(rows, row_size, at, min(area.width() - at * 4, 64), edit tile)
        map.put_tile(area.left + at * 4, area.top + y, tile)
      }
    }
  }

  map
}

pub fn FloorMap.to_bytes(self) -> List<u8> {
  (row_size, across) = (@area.width().ceil_div(4), tiles_across(@area))
  var bytes = List.filled(row_size * @area.height(), u8(0))
  for index, slot in @tiles {
    tile = slot else continue
    y = index / across * 64
    store_tile(
      tile.value,
      row_size,
      index % across * 16,
      edit bytes[y * row_size..min(y + 64, @area.height()) * row_size],
    )
  }

  bytes
}

// Which of the four tiles from byte `first` of each row may have a known cell.
simd fn used_tiles(rows: [u8], row_size: Size, first: Size) -> [Bool; 4] {
  require row_size > 0

  if row_size - first < 64 { return [true; 4] }
  var known = [u64(0); 8]
  for at in first..rows.size - 63 by row_size {
    part = rows[at..at + 64]
    for k in 0..8 { known[k] |= part.load_le64(k * 8) }
  }

  [
    (known[0] | known[1]) != 0,
    (known[2] | known[3]) != 0,
    (known[4] | known[5]) != 0,
    (known[6] | known[7]) != 0,
  ]
}

// Reads `width` cells from byte `at` of each row. The tile's other cells are unknown.
simd fn load_tile(rows: [u8], row_size: Size, at: Size, width: Int, edit tile: Tile) {
  require row_size > 0, rows.size <= 64 * row_size, 1 <= width <= 64

  height = rows.size / row_size
  if height < 64 { tile = Tile {} }

  // The last rows may be too near the end for 16 bytes to be read from them.
  whole = min(height, max(rows.size - 16 - at + row_size, 0) / row_size)
  for y in 0..whole {
    bytes = rows[y * row_size + at..][..16]
    tile.put_row(y, Word { low: bytes.load_le64(0), high: bytes.load_le64(8) })
  }

  for y in whole..height {
    bytes = rows[y * row_size + at..]
    var padded = [u8(0); 16]
    padded[..bytes.size].copy_from(bytes)
    tile.put_row(y, Word { low: padded.load_le64(0), high: padded.load_le64(8) })
  }

  // Past the end of a row, that has read spare bits and the next row's cells.
  inside = u64.max_value() >> (64 - width)
  for group in 0..8 {
    for k in 0..8 {
      word = unzipped(tile.row(group * 8 + k))
      tile.put_row(group * 8 + k, Word { low: word.low & inside, high: word.high & inside })
    }
  }
}

simd fn store_tile(tile: Tile, row_size: Size, at: Size, edit rows: [u8]) {
  require at < row_size

  var packed = Tile {}
  for group in 0..8 {
    for k in 0..8 {
      packed.put_row(group * 8 + k, zipped(tile.row(group * 8 + k)))
    }
  }

  size = min(row_size - at, 16)
  for y in 0..rows.size / row_size {
    edit out = rows[y * row_size + at..][..size]
    if size == 16 {
      out.store_le64(0, packed.low[y])
      out.store_le64(8, packed.high[y])
    } else {
      var padded = [u8(0); 16]
      padded.store_le64(0, packed.low[y])
      padded.store_le64(8, packed.high[y])
      out.copy_from(padded[..size])
    }
  }
}

// From 16 bytes, of which `low` has the first eight, to the word of their 64 cells.
inline fn unzipped(bytes: Word) -> Word {
  var word = exchanged<32>(bytes, 0x0000_0000_ffff_ffff)
  word = exchanged<16>(word, 0x0000_ffff_0000_ffff)
  word = exchanged<8>(word, 0x00ff_00ff_00ff_00ff)
  word = exchanged<4>(word, 0x0f0f_0f0f_0f0f_0f0f)
  word = exchanged<2>(word, 0x3333_3333_3333_3333)
  exchanged<1>(word, 0x5555_5555_5555_5555)
}

inline fn zipped(word: Word) -> Word {
  var bytes = exchanged<1>(word, 0x5555_5555_5555_5555)
  bytes = exchanged<2>(bytes, 0x3333_3333_3333_3333)
  bytes = exchanged<4>(bytes, 0x0f0f_0f0f_0f0f_0f0f)
  bytes = exchanged<8>(bytes, 0x00ff_00ff_00ff_00ff)
  bytes = exchanged<16>(bytes, 0x0000_ffff_0000_ffff)
  exchanged<32>(bytes, 0x0000_0000_ffff_ffff)
}

// Swaps the bits of `low` that aren't in `mask` with those of `high` that are, `distance` lower.
inline fn exchanged<distance>(word: Word, mask: u64) -> Word {
  Word {
    low: (word.low & mask) | ((word.high <<% distance) & ~mask),
    high: ((word.low >> distance) & mask) | (word.high & ~mask),
  }
}
