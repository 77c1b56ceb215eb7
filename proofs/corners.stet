// Why an outline has its sheet's strays and corners.

part of outlines

spec fn in_shape(sheet: Sheet, shape: Shape, x: Int, y: Int) -> Int {
  sign = sheet.sign(x, y)
  Int(match shape {
    :seen => sign != 0
    :unseen => sign == 0
    :blocked => sign == -1
  })
}

// The shape's difference from left to right, of its difference from top to bottom.
spec fn corner_at(sheet: Sheet, shape: Shape, x: Int, y: Int) -> Int {
  opaque

  claim result == 0 or (0 <= x <= sheet.width and 0 <= y <= sheet.height)

  in_shape(sheet, shape, x, y)
    + in_shape(sheet, shape, x - 1, y - 1)
    - in_shape(sheet, shape, x - 1, y)
    - in_shape(sheet, shape, x, y - 1)
}

spec fn are_corners(cells: [u32], sheet: Sheet, shape: Shape) -> Bool {
  every x: Half, y: Half {
    weight_at(cells, cells.size, true, x, y) == corner_at(sheet, shape, x, y)
  }
}

spec fn bit(bits: u64, x: Int) -> Int { Int(has_bit(bits, x)) }

spec fn bit_at(tile: [u64; 64], x: Int, y: Int) -> Int {
  if 0 <= y < 64 { bit(tile[y], x) } else { 0 }
}

spec fn is_cleared(tile: [u64; 64]) -> Bool {
  every y in 0..64 { tile[y] == 0 }
}

spec fn is_row_of(bits: u64, sheet: Sheet, shape: Shape, left: Int, y: Int) -> Bool {
  every x in 0..64 { bit(bits, x) == in_shape(sheet, shape, left + x, y) }
}

spec fn is_part_of(bits: u64, sheet: Sheet, shape: Shape, left: Int, y: Int) -> Bool {
  every x in 0..64 { bit(bits, x) <= in_shape(sheet, shape, left + x, y) }
}

// Whether (x, y) comes before the tile at (left, top), going strip by strip.
spec fn is_earlier(x: Int, y: Int, left: Int, top: Int) -> Bool {
  x < left or (x < left + 64 and y < top)
}

spec fn are_strays_up_to(cells: [u32], sheet: Sheet, shape: Shape, left: Int, top: Int) -> Bool {
  every x: Half, y: Half {
    count_at(cells, x, y)
      <= if is_earlier(x, y, left, top) { in_shape(sheet, shape, x, y) } else { 0 }
  }
}

spec fn are_corners_up_to(
  added: [u32],
  subtracted: [u32],
  sheet: Sheet,
  shape: Shape,
  left: Int,
  top: Int,
) -> Bool {
  every x: Half, y: Half {
    count_at(added, x, y) - count_at(subtracted, x, y)
      == if is_earlier(x, y, left, top) { corner_at(sheet, shape, x, y) } else { 0 }
  }
}

spec fn Marks.count(self, x: Int, y: Int) -> Int { bit_at(@once, x, y) + bit_at(@twice, x, y) }

spec fn Marks.is_cleared(self) -> Bool { is_cleared(@once) and is_cleared(@twice) }

// The first `rows` rows of the tile at (left, top) are marked.
spec fn are_marked(
  rising: Marks,
  falling: Marks,
  sheet: Sheet,
  shape: Shape,
  left: Int,
  top: Int,
  rows: Int,
) -> Bool {
  every x in 0..64, y in 0..64 {
    rising.count(x, y) - falling.count(x, y)
      == if y < rows { corner_at(sheet, shape, left + x, top + y) } else { 0 }
  }
}

spec fn are_moved(
  cells: [u32],
  tile: [u64; 64],
  cells_before: [u32],
  tile_before: [u64; 64],
  left: Int,
  top: Int,
) -> Bool {
  every x: Half, y: Half {
    count_at(cells, x, y) + bit_at(tile, x - left, y - top)
      == count_at(cells_before, x, y) + bit_at(tile_before, x - left, y - top)
  }
}

proof fn place_is_moved(
  cells: [u32],
  tile: [u64; 64],
  cells_before: [u32],
  tile_before: [u64; 64],
  left: Corner,
  top: Corner,
  column: Lane,
  row: Lane,
) {
  require cells == cells_before + [place(left + column, top + row)],
    has_bit(tile_before[row], column)
  require every y in 0..64 { y == row or tile[y] == tile_before[y] }
  require every x in 0..64 {
    has_bit(tile[row], x) == (has_bit(tile_before[row], x) and x != column)
  }

  claim are_moved(cells, tile, cells_before, tile_before, left, top)
}

spec fn are_paired(cells: [u32], added: [u32], subtracted: [u32]) -> Bool {
  added.size == subtracted.size and every i in 0..cells.size / 2 {
    if i < added.size {
      cells[2 * i] == added[i] and cells[2 * i + 1] == subtracted[i]
    } else {
      cells[2 * i] == cells[2 * i + 1]
    }
  }
}

proof fn pairs_add_up(cells: [u32], added: [u32], subtracted: [u32], pairs: Int, x: Int, y: Int) {
  decreases pairs
  require are_paired(cells, added, subtracted), 0 <= pairs <= cells.size / 2

  spec count = min(pairs, added.size)
  claim weight_at(cells, 2 * pairs, true, x, y)
    == weight_at(added, count, false, x, y) - weight_at(subtracted, count, false, x, y)

  if pairs > 0 { pairs_add_up(cells, added, subtracted, pairs - 1, x, y) }
}
