import random
import ./geometry { max_coordinate }
import ./samples { any_area, any_map, cells_of, noise }

test "a map agrees with a plain list of cells" (seed: u32, paints: [Cell; 6]) {
  area = any_area(seed)
  places = cells_of(area)
  var rng = random.new(seed), map = FloorMap.new(area)
  var model = List.filled(places.size, Cell.unknown)
  for cell in paints {
    (x1, y1) = places[rng.below(places.size)]
    (x2, y2) = places[rng.below(places.size)]
    patch = Area.new(x1, y1, 1, 1).union(Area.new(x2, y2, 1, 1))
    map.fill(patch, cell)
    for i, (x, y) in places {
      if patch.has(x, y) { model[i] = cell }
    }
  }

  expect places.map(((x, y)) => map.get(x, y)) == model
  for cell in Cell.all {
    expect map.count(cell) == model.count(other => other == cell)
  }
}

test "everything outside a map is unknown" {
  map = FloorMap.parse("x")
  far = each(-1, 1, 64, Int.min_value(), Int.max_value())
  expect map.get(far, 0) == :unknown and map.get(0, far) == :unknown
}

test "a picture has a symbol for each cell" {
  map = FloorMap.parse("?.\n#x\n", left: -1, top: 5)
  expect map.area == Area.new(-1, 5, 2, 2)
  expect cells_of(map.area).map(((x, y)) => map.get(x, y))
    == [:unknown, :clear, :blocked, :forbidden]
  expect map.draw() == "?.\n#x"
}

test "a drawn map reads back the same" (seed: u32) {
  map = any_map(seed)
  expect FloorMap.parse(map.draw(), map.area.left, map.area.top) == map
}

test "a bad picture is refused" {
  expect FloorMap.parse(each("", "\n.", "é")) fails BadPicture { line_number: 1 }
  expect FloorMap.parse(each("..\n.", "..\n...", "..\n.o")) fails BadPicture { line_number: 2 }
  expect FloorMap.parse("..", left: Int.max_value()) fails BadArea {}
}

test "a refusal names the first bad line, whatever is wrong with those after it" {
  expect FloorMap.parse(each("#·#\n###", "## \n##")) fails BadPicture { line_number: 1 }
  expect FloorMap.parse("..\n.o\n.") fails BadPicture { line_number: 2 }
}

test "a bad picture is explained" {
  expect FloorMap.parse("..\n.o") fails BadPicture(why)
    and "{why}" == "line 2 has to be a row of ? . # or x that's as long as the other rows"
}

test "a picture's lines may end in CR LF, but an empty line after them is refused" {
  expect FloorMap.parse("#.\r\nx?\r\n") == FloorMap.parse("#.\nx?")
  expect FloorMap.parse(each("#.\nx?\n\n", "#.\r\nx?\r\n\n")) fails BadPicture { line_number: 3 }
}

test "a byte holds four cells, leftmost lowest, and each row starts a new byte" {
  expect FloorMap.parse("?.#x#\nx???.").to_bytes() == [0b11_10_01_00, 0b10, 0b11, 0b01]
}

test "any bytes are read two bits at a time, and written back the same" (seed: u32) {
  area = any_area(seed)
  row_size = (area.width() + 3) / 4
  var rng = random.new(seed), bytes = List<u8>()
  for _ in 0..row_size * area.height() { bytes.push(u8(rng.below(256))) }

  var expected = FloorMap.new(area), without_spare_bits = List.filled(bytes.size, u8(0))
  for (x, y) in cells_of(area) {
    at = (y - area.top) * row_size + (x - area.left) / 4
    shift = (x - area.left) % 4 * 2
    expected.set(x, y, Cell.all[Int((bytes[at] >> shift) & 3)])
    without_spare_bits[at] |= bytes[at] & (u8(3) << shift)
  }

  expect FloorMap.from_bytes(area, bytes) == expected
  expect expected.to_bytes() == without_spare_bits
}

test "the wrong number of bytes is refused, before any memory is set aside" {
  found = each(0, 3, 5)
  bytes = List.filled(found, u8(0))
  expect FloorMap.from_bytes(Area.new(0, 0, 5, 2), bytes) fails WrongSize { expected: 4, .. }
  expect FloorMap.from_bytes(Area.around(0, 0, 1_000_000_000), bytes) fails WrongSize { .. }
}

test "the wrong number of bytes is explained" {
  expect FloorMap.from_bytes(Area.new(0, 0, 5, 2), [0, 0, 0]) fails WrongSize(why)
    and "{why}" == "a map of that area takes 4 bytes, but got 3"
}

test "a quarter turn is clockwise" {
  turned = FloorMap.parse("#..\n?.x").turned(:quarter)
  expect turned == FloorMap.parse("?#\n..\nx.", left: -1, top: 0)
}

test "a turned map has each cell in its turned place" (seed: u32, turn: Turn) {
  map = any_map(seed)
  var expected = FloorMap.new(map.area.turned(turn))
  for (x, y) in cells_of(map.area) {
    (to_x, to_y) = turn.apply(x, y)
    expected.set(to_x, to_y, map.get(x, y))
  }

  expect map.turned(turn) == expected
}

test "four quarter turns restore a map exactly" (seed: u32) {
  map = any_map(seed)
  expect map.turned(:quarter).turned(:quarter).turned(:quarter).turned(:quarter) == map
}

test "a map in the farthest corner can be turned, but not pushed farther" {
  map = noise(Area.new(max_coordinate - 69, -max_coordinate, 70, 3), 1)
  turn = each(Turn.all)
  expect map.turned(turn).turned(turn.inverse()) == map
  expect map.shifted(1, 0) fails BadArea {}
}

test "a map can be shifted from one edge of the plane to the other, but not past it" {
  map = FloorMap.parse("#.", left: -max_coordinate)
  across = 2 * max_coordinate + 1 - map.area.width()
  expect map.shifted(across, 0) == FloorMap.parse("#.", left: max_coordinate - 1)
  expect map.shifted(each(across + 1, Int.max_value(), Int.min_value()), 0) fails BadArea {}
}

test "a shifted map has each cell in its shifted place" (seed: u32, right: i16, down: i16) {
  map = any_map(seed)
  shifted = map.shifted(right, down)
  expect shifted.area.width() == map.area.width() and shifted.area.height() == map.area.height()
  for (x, y) in cells_of(map.area) { expect shifted.get(x + right, y + down) == map.get(x, y) }
}

test "a tile can be read at any offset, inside or outside the map" {
  map = noise(Area.new(-3, 7, each(1, 64, 128), 64), 1)
  for x in -70..130 {
    for y in [-58, -57, -56, 3, 4, 5, 7, 68, 69, 70, 71] {
      var tile = Tile { low: [u64.max_value(); 64] }
      if not map.read_tile(x, y, edit tile) { tile = Tile {} }
      for row in [0, 1, 2, 63] {
        for lane in 0..64 {
          expect tile.row(row).cell(lane) == map.get(x + lane, y + row)
        }
      }
    }
  }
}

test "a map whose cells were erased equals one that never had them" (seed: u32) {
  var map = any_map(seed), by_cell = copy map
  map.fill(map.area, :unknown)
  for (x, y) in cells_of(map.area) { by_cell.set(x, y, :unknown) }
  expect map == FloorMap.new(map.area) and by_cell == map
}

test "one known cell anywhere in a wide map is written and read" (x: u16, y: u8, cell: Cell) {
  area = Area.new(0, 0, each(256, 257, 509, 600), 130)
  (column, row, row_size) = (Int(x) % area.width(), Int(y) % 130, area.width().ceil_div(4))
  var map = FloorMap.new(area), bytes = List.filled(row_size * 130, u8(0))
  map.set(column, row, cell)
  bytes[row * row_size + column / 4] = u8(Int(cell) << (column % 4 * 2))
  expect map.to_bytes() == bytes
  expect FloorMap.from_bytes(area, bytes) == map
}

test "the known area just holds the known cells" (first: (u8, u8), second: (u8, u8)) {
  var map = FloorMap.new(Area.new(-5, -9, 270, 270))
  expect map.known_area() is none
  map.set(first.0, first.1, :clear)
  map.set(second.0, second.1, :blocked)
  expect map.known_area()
    == Area.new(first.0, first.1, 1, 1).union(Area.new(second.0, second.1, 1, 1))
}
