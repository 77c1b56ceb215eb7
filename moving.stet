// Turning and shifting a map, and reading it at any offset, 64 cells at a time.

part of grid

// Turns the map clockwise about the cell (0, 0).
pub fn FloorMap.turned(self, turn: Turn) -> FloorMap {
  var map = FloorMap.new(@area.turned(turn)), tile = Tile {}
  for x in map.area.left..=map.area.right by 64 {
    for y in map.area.top..=map.area.bottom by 64 {
      @read_turned_tile(turn, x, y, edit tile)
      map.put_tile(x, y, tile)
    }
  }

  map
}

// Moves the map right by x and down by y. Only its area changes, since cells are stored relative to
// that. The bits are shifted later, when they're read against another map's.
pub fn FloorMap.shifted(take self, x: Coordinate, y: Coordinate) -> FloorMap fails BadArea {
  @area = @area.shifted(x, y)
  self
}

// Reads the tile whose top left cell would be at (x, y) if the map were turned.
internal fn FloorMap.read_turned_tile(self, turn: Turn, x: Int, y: Int, edit tile: Tile) {
  (x1, y1) = turn.inverse().apply(x, y)
  (x2, y2) = turn.inverse().apply(x + 63, y + 63)
  @read_rows(min(x1, x2), min(y1, y2), edit tile.low, edit tile.high)
  tile.turn(turn)
}

// Fills `low` and `high` with the 64 cells from x onward, of each row from y downward. Those may be
// anywhere, even outside the map.
internal fn FloorMap.read_rows(self, x: Int, y: Int, edit low: [u64], edit high: [u64]) {
  read_plane(@low, @area, x, y, edit low)
  read_plane(@high, @area, x, y, edit high)
}

simd fn read_plane(plane: [u64], area: Area, x: Int, y: Int, edit rows: [u64]) {
  (column, row) = (x - area.left, y - area.top)
  (strips, stride) = (strip_count(area), strip_height(area))
  if column <= -64 or column >= strips * 64 or row <= -rows.size or row >= stride {
    rows.fill(0)
    return
  }

  (first, end) = (max(-row, 0), min(stride - row, rows.size))
  rows[..first].fill(0)
  rows[end..].fill(0)

  // Each word comes from two strips. If one isn't there, its neighbor is read and masked out.
  (strip, shift) = (column.floor_div(64), column.floor_mod(64))
  left_mask: u64 = if strip >= 0 { u64.max_value() } else { 0 }
  right_mask: u64 = if strip + 1 < strips and shift > 0 { u64.max_value() } else { 0 }
  left = plane[max(strip, 0) * stride + row + first..][..end - first]
  right = plane[min(strip + 1, strips - 1) * stride + row + first..][..end - first]
  edit inside = rows[first..end]
  for i in 0..inside.size {
    inside[i] = ((left[i] >> shift) & left_mask) | ((right[i] <<% ((64 - shift) % 64)) & right_mask)
  }
}

// Stores one of the map's own tiles. Those of its cells that are outside the area must be unknown.
internal fn FloorMap.put_tile(edit self, x: Int, y: Int, tile: Tile) {
  require @area.has(x, y), (x - @area.left) % 64 == 0, (y - @area.top) % 64 == 0

  at = @index(x, y)
  @low[at..at + 64].copy_from(tile.low)
  @high[at..at + 64].copy_from(tile.high)
}
