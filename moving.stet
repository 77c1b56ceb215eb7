// Turning and shifting a map, and reading it at any offset, 64 cells at a time.

part of grid

// Turns the map clockwise about the cell (0, 0).
pub fn FloorMap.turned(self, turn: Turn) -> FloorMap {
  var map = FloorMap.new(@area.turned(turn)), tile = Tile {}
  for x in map.area.left..=map.area.right by 64 {
    for y in map.area.top..=map.area.bottom by 64 {
      if @read_turned_tile(turn, x, y, edit tile) { map.put_tile(x, y, tile) }
    }
  }

  map
}

// Moves the map right by x and down by y. Only its area changes, since cells are stored relative to
// that. The bits are shifted later, when they're read against another map's.
pub fn FloorMap.shifted(take self, x: Coordinate, y: Coordinate) -> FloorMap fails BadArea {
  @area = @area.shifted(x, y)
  self
}

// Reads the tile whose top left cell would be at (x, y) if the map were turned, as `read_tile`
// does.
internal fn FloorMap.read_turned_tile(self, turn: Turn, x: Int, y: Int, edit tile: Tile) -> Bool {
  (x1, y1) = turn.inverse().apply(x, y)
  (x2, y2) = turn.inverse().apply(x + 63, y + 63)
  if not @read_tile(min(x1, x2), min(y1, y2), edit tile) { return false }
  tile.turn(turn)
  true
}

const blank = Tile {}

inline fn FloorMap.tile_at(self, right: Int, down: Int) -> read Tile? {
  if not 0 <= right < tiles_across(@area) or not 0 <= down < tiles_down(@area) { return none }
  tile = try @tiles[down * tiles_across(@area) + right]
  tile.value
}

// Reads the 64 by 64 cells from (x, y) on, which may be anywhere, even outside the map. If no
// stored tile has any of them, this returns false, and leaves `tile` as it was.
internal simd fn FloorMap.read_tile(self, x: Int, y: Int, edit tile: Tile) -> Bool {
  (column, row) = (x - @area.left, y - @area.top)
  (left, right, top, bottom) = (column >> 6, (column + 63) >> 6, row >> 6, (row + 63) >> 6)
  if left == right and top == bottom {
    tile = @tile_at(left, top) else return false
    return true
  }

  (top_left, top_right) = (@tile_at(left, top), @tile_at(right, top))
  (bottom_left, bottom_right) = (@tile_at(left, bottom), @tile_at(right, bottom))
  if top_left is none and top_right is none and bottom_left is none and bottom_right is none {
    return false
  }

  (a, b, c, d) =
    (top_left else blank, top_right else blank, bottom_left else blank, bottom_right else blank)
  cut_out(a.low, b.low, c.low, d.low, column & 63, row & 63, edit tile.low)
  cut_out(a.high, b.high, c.high, d.high, column & 63, row & 63, edit tile.high)
  true
}

// Cuts a plane out of a square of four, from their cell (x, y) on.
inline fn cut_out(
  top_left: Plane,
  top_right: Plane,
  bottom_left: Plane,
  bottom_right: Plane,
  x: Lane,
  y: Lane,
  edit plane: Plane,
) {
  var rows = [u64(0); 128]
  for group in 0..8 {
    for k in 0..8 {
      rows[group * 8 + k] = window(top_left[group * 8 + k], top_right[group * 8 + k], x)
    }

    for k in 0..8 {
      rows[64 + group * 8 + k] = window(bottom_left[group * 8 + k], bottom_right[group * 8 + k], x)
    }
  }

  for group in 0..8 {
    for k in 0..8 { plane[group * 8 + k] = rows[y + group * 8 + k] }
  }
}

// Stores one of the map's own tiles. Those of its cells that are outside the area must be unknown.
internal fn FloorMap.put_tile(edit self, x: Int, y: Int, tile: Tile) {
  require @area.has(x, y), (x - @area.left) % 64 == 0, (y - @area.top) % 64 == 0

  @tiles[@index(x, y)] = if tile.is_blank() { none } else { Box.of(tile) }
}
