// The bytes of each part of a saved floor, and why a map's cells read back from theirs.

part of floors

spec fn floor_bytes(floor: Floor) -> List<u8> {
  name_bytes(floor.name) + area_bytes(floor.map.area) + cell_bytes(floor.map)
}

spec fn name_bytes(name: Str) -> List<u8> { leb128.encoding(name.size) + name.bytes }

spec fn area_bytes(area: Area) -> List<u8> {
  le32_bytes(u32.wrap(area.left))
    + le32_bytes(u32.wrap(area.top))
    + le32_bytes(u32(area.width()))
    + le32_bytes(u32(area.height()))
}

spec fn stored_area(map: FloorMap) -> Area { map.area.turned(stored_turn(map.area)) }

// This counts from the top left of the map as it's stored.
spec fn stored_cell(map: FloorMap, column: Int, row: Int) -> Cell {
  area = stored_area(map)
  map.turned_cell(stored_turn(map.area), area.left + column, area.top + row)
}

spec fn has_cells_of(bytes: [u8], map: FloorMap) -> Bool {
  (row_size, height) = (row_size_of(stored_area(map)), stored_area(map).height())
  bytes.size == row_size * height and every column in 0..4 * row_size, row in 0..height {
    packed_cell(bytes, row_size, column, row) == stored_cell(map, column, row)
  }
}

spec fn cell_bytes(map: FloorMap) -> List<u8> {
  opaque

  claim has_cells_of(result, map) by { bytes_have_cells(map, result) }

  row_size = row_size_of(stored_area(map))
  range_list(0, row_size * stored_area(map).height())
    .map(i => stored_byte(map, i % row_size, i / row_size))
}

spec fn stored_byte(map: FloorMap, at: Int, row: Int) -> u8 {
  opaque

  byte_of(
    stored_cell(map, 4 * at, row),
    stored_cell(map, 4 * at + 1, row),
    stored_cell(map, 4 * at + 2, row),
    stored_cell(map, 4 * at + 3, row),
  )
}

spec fn byte_of(a: Cell, b: Cell, c: Cell, d: Cell) -> u8 {
  u8(Int(a) + 4 * Int(b) + 16 * Int(c) + 64 * Int(d))
}

spec fn cell_in(byte: u8, k: Int) -> Cell {
  cell_of(has_bit(byte, 2 * k), has_bit(byte, 2 * k + 1))
}

proof fn byte_holds_cells(byte: u8, a: Cell, b: Cell, c: Cell, d: Cell) {
  claim (byte == byte_of(a, b, c, d))
    == (cell_in(byte, 0) == a
      and cell_in(byte, 1) == b
      and cell_in(byte, 2) == c
      and cell_in(byte, 3) == d)
}

proof fn byte_is_stored(map: FloorMap, bytes: [u8], row_size: Int, at: Int, row: Int) {
  claim (byte_at(bytes, row_size, at, row) == stored_byte(map, at, row))
    == every column in 4 * at..4 * at + 4 {
      packed_cell(bytes, row_size, column, row) == stored_cell(map, column, row)
    }

  spec byte = byte_at(bytes, row_size, at, row)

  // These four columns are the byte's four cells.
  prove packed_cell(bytes, row_size, 4 * at, row) == cell_in(byte, 0)
    and packed_cell(bytes, row_size, 4 * at + 1, row) == cell_in(byte, 1)
    and packed_cell(bytes, row_size, 4 * at + 2, row) == cell_in(byte, 2)
    and packed_cell(bytes, row_size, 4 * at + 3, row) == cell_in(byte, 3)
  byte_holds_cells(
    byte,
    stored_cell(map, 4 * at, row),
    stored_cell(map, 4 * at + 1, row),
    stored_cell(map, 4 * at + 2, row),
    stored_cell(map, 4 * at + 3, row),
  )
}

proof fn bytes_have_cells(map: FloorMap, bytes: [u8]) {
  spec (row_size, height) = (row_size_of(stored_area(map)), stored_area(map).height())

  require bytes.size == row_size * height
  require every i in 0..bytes.size { bytes[i] == stored_byte(map, i % row_size, i / row_size) }

  claim has_cells_of(bytes, map)

  prove every column in 0..4 * row_size, row in 0..height {
    packed_cell(bytes, row_size, column, row) == stored_cell(map, column, row)
  } by {
    tables.index_is_inside(row_size, height, column / 4, row)
    byte_is_stored(map, bytes, row_size, column / 4, row)
  }
}

proof fn cells_decide_bytes(map: FloorMap, bytes: [u8]) {
  require has_cells_of(bytes, map)
  claim bytes == cell_bytes(map)

  spec (row_size, height) = (row_size_of(stored_area(map)), stored_area(map).height())
  prove every i in 0..bytes.size { bytes[i] == cell_bytes(map)[i] } by {
    spec (at, row) = (i % row_size, i / row_size)

    // Every byte is at some place in some row.
    prove index_of(row_size, at, row) == i and 0 <= at < row_size and 0 <= row < height
    byte_is_stored(map, bytes, row_size, at, row)
  }
}

// `lying` has the cells of the bytes, and `found` is that turned back.
proof fn cells_are_read_back(map: FloorMap, bytes: [u8], lying: FloorMap, found: FloorMap) {
  spec area = stored_area(map)

  require has_cells_of(bytes, map), lying.area == area, found.area == map.area
  require every x in area.left..area.right + 1, y in area.top..area.bottom + 1 {
    lying.cell(x, y) == packed_cell(bytes, row_size_of(area), x - area.left, y - area.top)
  }

  require every x: Coordinate, y: Coordinate {
    found.cell(x, y) == lying.turned_cell(stored_turn(map.area).inverse(), x, y)
  }

  claim found == map

  // Each cell is turned back to where it was,
  prove every x: Coordinate, y: Coordinate { found.cell(x, y) == map.cell(x, y) } by {
    // whichever way the map was stored.
    cases stored_turn(map.area)
  }

  grid.same_cells_are_equal(found, map)
}
