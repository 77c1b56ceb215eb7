import random
import ./samples { any_area, any_map, cells_of }

test "a map agrees with a plain list of cells" (seed: u32, paints: [Cell; 6]) {
  area = any_area(seed)
  places = cells_of(area)
  var rng = random.new(seed), map = FloorMap.new(area)
  var model = List.filled(places.size, Cell.unknown)
  for cell in paints {
    (x1, y1) = places[rng.below(places.size)]
    (x2, y2) = places[rng.below(places.size)]
    patch = Area.new(x1, y1, 1, 1).union(Area.new(x2, y2, 1, 1))
    map.fill(patch, cell)
    for i, (x, y) in places {
      if patch.has(x, y) { model[i] = cell }
    }
  }

  expect places.map(((x, y)) => map.get(x, y)) == model
  for cell in Cell.all {
    expect map.count(cell) == model.count(other => other == cell)
  }
}

test "everything outside a map is unknown" {
  map = FloorMap.parse("x")
  far = each(-1, 1, 64, Int.min_value(), Int.max_value())
  expect map.get(far, 0) == :unknown and map.get(0, far) == :unknown
}

test "a picture has a symbol for each cell" {
  map = FloorMap.parse("?.\n#x\n", left: -1, top: 5)
  expect map.area == Area.new(-1, 5, 2, 2)
  expect cells_of(map.area).map(((x, y)) => map.get(x, y))
    == [:unknown, :clear, :blocked, :forbidden]
  expect map.draw() == "?.\n#x"
}

test "a drawn map reads back the same" (seed: u32) {
  map = any_map(seed)
  expect FloorMap.parse(map.draw(), map.area.left, map.area.top) == map
}

test "a bad picture is refused" {
  expect FloorMap.parse(each("", "\n.", "é")) fails BadPicture { line_number: 1 }
  expect FloorMap.parse(each("..\n.", "..\n...", "..\n.o")) fails BadPicture { line_number: 2 }
  expect FloorMap.parse("..", left: Int.max_value()) fails BadArea {}
}
