// Turning and shifting a map, and reading it at any offset, 64 cells at a time.

part of grid

// Turns the map clockwise about the cell (0, 0).
pub fn FloorMap.turned(self, turn: Turn) -> FloorMap {
  var map = FloorMap.new(@area.turned(turn)), tile = Tile {}
  for x in map.area.left..=map.area.right by 64 {
    for y in map.area.top..=map.area.bottom by 64 {
      @read_turned_tile(turn, x, y, edit tile)
      map.put_tile(x, y, tile)
    }
  }

  map
}

// Moves the map right by x and down by y. Only its area changes, since cells are stored relative to
// that. The bits are shifted later, when they're read against another map's.
pub fn FloorMap.shifted(take self, x: Coordinate, y: Coordinate) -> FloorMap fails BadArea {
  @area = @area.shifted(x, y)
  self
}

// Reads the tile whose top left cell would be at (x, y) if the map were turned.
internal fn FloorMap.read_turned_tile(self, turn: Turn, x: Int, y: Int, edit tile: Tile) {
  (x1, y1) = turn.inverse().apply(x, y)
  (x2, y2) = turn.inverse().apply(x + 63, y + 63)
  @read_rows(min(x1, x2), min(y1, y2), edit tile.low, edit tile.high)
  tile.turn(turn)
}

// Fills `low` and `high` with the 64 cells from x onward, of each row from y downward. Those may be
// anywhere, even outside the map.
internal fn FloorMap.read_rows(self, x: Int, y: Int, edit low: [u64], edit high: [u64]) {
  layout = layout_of(@area)
  layout.read(@low, x, y, edit low)
  layout.read(@high, x, y, edit high)
}

// Stores one of the map's own tiles. Those of its cells that are outside the area must be unknown.
internal fn FloorMap.put_tile(edit self, x: Int, y: Int, tile: Tile) {
  require @area.has(x, y), (x - @area.left) % 64 == 0, (y - @area.top) % 64 == 0

  at = @index(x, y)
  @low[at..at + 64].copy_from(tile.low)
  @high[at..at + 64].copy_from(tile.high)
}
