// Why counting bits tile by tile counts a map's cells.

part of grid

spec fn tile_count(tile: Tile, cell: Cell, rows: Int) -> Int {
  decreases rows

  if not 0 < rows <= 64 { return 0 }
  tile_count(tile, cell, rows - 1) + lanes_with(tile.row(rows - 1), cell).count_ones()
}

proof fn count_is_split_at_column(map: FloorMap, part: Rect, at: Int, cell: Cell) {
  require part.left <= at <= part.right
  claim map.count_in(part, cell)
    == map.count_in(Rect { ..part, right: at }, cell)
      + map.count_in(Rect { ..part, left: at }, cell)

  sums.split_at_column(part, at, (x, y) => Int(map.cell(x, y) == cell))
}

proof fn count_is_split_at_row(map: FloorMap, part: Rect, at: Int, cell: Cell) {
  require part.top <= at <= part.bottom
  claim map.count_in(part, cell)
    == map.count_in(Rect { ..part, bottom: at }, cell)
      + map.count_in(Rect { ..part, top: at }, cell)
}

proof fn tile_is_counted(map: FloorMap, tile: Tile, left: Int, top: Int, cell: Cell, rows: Int) {
  decreases rows
  require map.has_copy(tile, left, top), cell != :unknown, 0 <= rows <= 64
  claim map.count_in(rect(left, top, 64, rows), cell) == tile_count(tile, cell, rows)

  if rows > 0 {
    tile_is_counted(map, tile, left, top, cell, rows - 1)
    count_is_split_at_row(map, rect(left, top, 64, rows), top + rows - 1, cell)
    sums.row_is_counted(
      left,
      top + rows - 1,
      (x, y) => Int(map.cell(x, y) == cell),
      lanes_with(tile.row(rows - 1), cell),
      0,
    )
  }
}

proof fn blank_is_counted(map: FloorMap, part: Rect, cell: Cell) {
  require every x in 0..64, y in 0..64 { map.cell(part.left + x, part.top + y) != cell },
    part == rect(part.left, part.top, 64, 64)
  claim map.count_in(part, cell) == 0

  sums.is_bounded(part, (x, y) => Int(map.cell(x, y) == cell), 0, 0)
}

proof fn area_is_counted(map: FloorMap, part: Rect, cell: Cell) {
  require cell != :unknown,
    part.has(map.area.left, map.area.top),
    part.has(map.area.right, map.area.bottom)
  claim map.count_in(part, cell) == map.count_in(map.cells(), cell)

  sums.are_equal(
    part,
    (x, y) => Int(map.cell(x, y) == cell),
    map.cells(),
    (x, y) => Int(map.cell(x, y) == cell),
    0,
    0,
  )
}

// Two kinds of cell, counted together.
proof fn pair_is_counted(map: FloorMap, first: Cell, second: Cell, f: fn(Int, Int) -> Int) {
  require every x: Int, y: Int { f(x, y) == is_either(map, first, second, x, y) }
  claim map.count_in(map.cells(), first) + map.count_in(map.cells(), second)
    == sum_over(map.cells(), f)

  sums.add_up(
    map.cells(),
    f,
    (x, y) => Int(map.cell(x, y) == first),
    1,
    (x, y) => Int(map.cell(x, y) == second),
  )
}

spec fn is_either(map: FloorMap, first: Cell, second: Cell, x: Int, y: Int) -> Int {
  Int(map.cell(x, y) == first) + Int(map.cell(x, y) == second)
}

proof fn counts_add_up(map: FloorMap) {
  spec all = map.cells()
  claim map.count_in(all, :unknown)
      + map.count_in(all, :clear)
      + map.count_in(all, :blocked)
      + map.count_in(all, :forbidden)
    == map.area.width() * map.area.height()

  pair_is_counted(map, :unknown, :clear, (x, y) => is_either(map, :unknown, :clear, x, y))
  pair_is_counted(map, :blocked, :forbidden, (x, y) => is_either(map, :blocked, :forbidden, x, y))
  sums.is_bounded(all, (_, _) => 1, 1, 1)
  prove sum_over(all, (_, _) => 1) == map.area.width() * map.area.height()
  sums.add_up(
    all,
    (_, _) => 1,
    (x, y) => is_either(map, :unknown, :clear, x, y),
    1,
    (x, y) => is_either(map, :blocked, :forbidden, x, y),
  )
}
