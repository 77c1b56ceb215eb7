// Maps as bytes, the way that a robot stores them. Rows go from top to bottom, and each starts on a
// new byte. A byte holds four cells, with the leftmost in its lowest two bits.

part of grid

pub data WrongSize { expected: Int, found: Int }

WrongSize is Shown {
  fn text(self) -> Text {
    "a map of that area takes {@expected} bytes, but got {@found}"
  }
}

// Reads what `to_bytes` writes. The spare bits at the end of each row are ignored.
pub fn FloorMap.from_bytes(area: Area, bytes: [u8]) -> FloorMap fails WrongSize {
  row_size = area.width().ceil_div(4)
  expected = row_size * area.height()
  if bytes.size != expected { fail WrongSize { expected, found: bytes.size } }

  var map = FloorMap.new(area)
  layout = layout_of(area)
  for y in 0..area.height() {
    row = bytes[y * row_size..(y + 1) * row_size]
    for strip in 0..layout.strips {
      cells_left = area.width() - strip * 64
      word = if cells_left >= 64 {
        load_word(row[strip * 16..])
      } else {
        load_short_word(row[strip * 16..], cells_left)
      }

      map.put_word(strip * layout.stride + y, word)
    }
  }

  map
}

pub fn FloorMap.to_bytes(self) -> List<u8> {
  row_size = @area.width().ceil_div(4)
  layout = layout_of(@area)
  var bytes = List<u8>()
  for y in 0..@area.height() {
    for strip in 0..layout.strips {
      word = @word(strip * layout.stride + y)
      bytes.put_le64(spread(u32.wrap(word.low)) | (spread(u32.wrap(word.high)) <<% 1))
      bytes.put_le64(spread(u32(word.low >> 32)) | (spread(u32(word.high >> 32)) <<% 1))
    }

    bytes.truncate((y + 1) * row_size)
  }

  bytes
}

inline fn load_word(bytes: [u8]) -> Word {
  (first, second) = (bytes.load_le64(0), bytes.load_le64(8))
  Word {
    low: even_bits(first) | (even_bits(second) <<% 32),
    high: even_bits(first >> 1) | (even_bits(second >> 1) <<% 32),
  }
}

// Reads the last few cells of a row, and leaves the word's other lanes unknown.
fn load_short_word(bytes: [u8], cell_count: Int) -> Word {
  var padded = [u8(0); 16]
  padded[..bytes.size].copy_from(bytes)
  load_word(padded).painted(u64.max_value() <<% cell_count, :unknown)
}

// Moves bit 2i to bit i.
inline fn even_bits(bits: u64) -> u64 {
  var n = bits & 0x5555_5555_5555_5555
  n = (n | (n >> 1)) & 0x3333_3333_3333_3333
  n = (n | (n >> 2)) & 0x0f0f_0f0f_0f0f_0f0f
  n = (n | (n >> 4)) & 0x00ff_00ff_00ff_00ff
  n = (n | (n >> 8)) & 0x0000_ffff_0000_ffff
  (n | (n >> 16)) & 0xffff_ffff
}

// Moves bit i to bit 2i.
inline fn spread(bits: u32) -> u64 {
  var n = u64(bits)
  n = (n | (n <<% 16)) & 0x0000_ffff_0000_ffff
  n = (n | (n <<% 8)) & 0x00ff_00ff_00ff_00ff
  n = (n | (n <<% 4)) & 0x0f0f_0f0f_0f0f_0f0f
  n = (n | (n <<% 2)) & 0x3333_3333_3333_3333
  (n | (n <<% 1)) & 0x5555_5555_5555_5555
}
