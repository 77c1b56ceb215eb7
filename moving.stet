// Turning and shifting a map, and reading it at any offset, 64 cells at a time.

part of grid

// The cell that a turn takes to (x, y).
pub spec fn FloorMap.turned_cell(self, turn: Turn, x: Int, y: Int) -> Cell {
  match turn {
    :zero => @cell(x, y)
    :quarter => @cell(y, -x)
    :half => @cell(-x, -y)
    :three_quarters => @cell(-y, x)
  }
}

// Turns the map clockwise about the cell (0, 0).
pub fn FloorMap.turned(self, turn: Turn) -> FloorMap {
  claim result.area == @area.turned(turn)
  claim every x: Coordinate, y: Coordinate { result.cell(x, y) == @turned_cell(turn, x, y) }

  area = @area.turned(turn)
  var map = FloorMap.new(area), tile = Tile {}
  for top in area.top..area.bottom + 1 by 64 {
    invariant every x: Coordinate, y: Coordinate {
      map.cell(x, y) == if y < top { @turned_cell(turn, x, y) } else { Cell.unknown }
    }

    for left in area.left..area.right + 1 by 64 {
      invariant every x: Coordinate, y: Coordinate {
        map.cell(x, y)
          == if is_in_earlier_tile(x, y, left, top) {
            @turned_cell(turn, x, y)
          } else {
            Cell.unknown
          }
      }

      if @read_turned_tile(turn, left, top, edit tile) { map.put_tile(left, top, tile) }
    }
  }

  map
}

// Moves the map right by x and down by y. Only its area changes, since cells are stored relative to
// that. The bits are shifted later, when they're read against another map's.
pub fn FloorMap.shifted(take self, x: Int, y: Int) -> FloorMap fails BadArea {
  claim succeeds == ((old @area).shifted(x, y) succeeds)
  claim if succeeds { result.area == (old @area).shifted(x, y) }
  claim if succeeds {
    every to_x: Int, to_y: Int {
      result.cell(to_x, to_y) == (old self).cell(to_x - x, to_y - y)
    }
  }

  @area = @area.shifted(x, y)
  self
}

// A tile may be read well beyond the limit on coordinates, and turning it takes it a little
// farther.
type Nearby = Int where -8 * max_coordinate <= it <= 8 * max_coordinate
type Distant = Int where -9 * max_coordinate <= it <= 9 * max_coordinate

// Reads the tile whose top left cell would be at (x, y) if the map were turned, as `read_tile`
// does.
internal fn FloorMap.read_turned_tile(
  self,
  turn: Turn,
  x: Nearby,
  y: Nearby,
  edit tile: Tile,
) -> Bool {
  claim every column in 0..64, row in 0..64 {
    @turned_cell(turn, x + column, y + row)
      == if result { tile.cell(column, row) } else { Cell.unknown }
  }

  (x1, y1) = turn.inverse().apply(x, y)
  (x2, y2) = turn.inverse().apply(x + 63, y + 63)
  if not @read_tile(min(x1, x2), min(y1, y2), edit tile) { return false }
  tile.turn(turn)
  true
}

const blank = Tile {}

inline fn FloorMap.tile_at(self, right: Int, down: Int) -> read Tile? {
  claim if result is some(tile) { has_known_cell(tile) }
  claim every x in 0..64, y in 0..64 {
    @cell(@area.left + right * 64 + x, @area.top + down * 64 + y)
      == if result is some(tile) { tile.cell(x, y) } else { Cell.unknown }
  } by {
    cell_is_stored(self, @area.left + right * 64 + x, @area.top + down * 64 + y)
  }

  if not 0 <= right < tiles_across(@area) or not 0 <= down < tiles_down(@area) { return none }
  tile = try @tiles[down * tiles_across(@area) + right]
  proof needed_tile_has_a_cell(tile.value)
  tile.value
}

// Reads the 64 by 64 cells from (x, y) on, which may be anywhere, even outside the map. If no
// stored tile has any of them, this returns false, and leaves `tile` as it was.
internal simd fn FloorMap.read_tile(self, x: Distant, y: Distant, edit tile: Tile) -> Bool {
  claim every column in 0..64, row in 0..64 {
    @cell(x + column, y + row) == if result { tile.cell(column, row) } else { Cell.unknown }
  }

  (column, row) = (x - @area.left, y - @area.top)
  (left, right, top, bottom) = (column >> 6, (column + 63) >> 6, row >> 6, (row + 63) >> 6)
  if left == right and top == bottom {
    tile = @tile_at(left, top) else return false
    return true
  }

  (top_left, top_right) = (@tile_at(left, top), @tile_at(right, top))
  (bottom_left, bottom_right) = (@tile_at(left, bottom), @tile_at(right, bottom))
  if top_left is none and top_right is none and bottom_left is none and bottom_right is none {
    return false
  }

  (a, b, c, d) =
    (top_left else blank, top_right else blank, bottom_left else blank, bottom_right else blank)
  spec (first_x, first_y) = (@area.left + left * 64, @area.top + top * 64)
  prove @has_copy(a, first_x, first_y)
  prove @has_copy(b, @area.left + right * 64, first_y)
  prove @has_copy(c, first_x, @area.top + bottom * 64)
  prove @has_copy(d, @area.left + right * 64, @area.top + bottom * 64)
  cut_tile(a, b, c, d, column & 63, row & 63, edit tile)
  true
}

// Cuts a tile out of a square of four, from their cell (x, y) on.
inline fn cut_tile(a: Tile, b: Tile, c: Tile, d: Tile, x: Lane, y: Lane, edit tile: Tile) {
  claim is_cut_from(tile, a, b, c, d, x, y)

  cut_out(a.low, b.low, c.low, d.low, x, y, edit tile.low)
  cut_out(a.high, b.high, c.high, d.high, x, y, edit tile.high)
}

inline fn cut_out(
  top_left: Plane,
  top_right: Plane,
  bottom_left: Plane,
  bottom_right: Plane,
  x: Lane,
  y: Lane,
  edit plane: Plane,
) {
  claim every row in 0..64 {
    plane[row]
      == if y + row < 64 {
        window(top_left[y + row], top_right[y + row], x)
      } else {
        window(bottom_left[y + row - 64], bottom_right[y + row - 64], x)
      }
  }

  var rows = [u64(0); 128]
  for group in 0..8 {
    invariant every row in 0..group * 8 {
      rows[row] == window(top_left[row], top_right[row], x)
        and rows[64 + row] == window(bottom_left[row], bottom_right[row], x)
    }

    for k in 0..8 {
      rows[group * 8 + k] = window(top_left[group * 8 + k], top_right[group * 8 + k], x)
    }

    for k in 0..8 {
      rows[64 + group * 8 + k] = window(bottom_left[group * 8 + k], bottom_right[group * 8 + k], x)
    }
  }

  for group in 0..8 {
    for k in 0..8 { plane[group * 8 + k] = rows[y + group * 8 + k] }
  }
}

// Stores one of the map's own tiles.
internal fn FloorMap.put_tile(edit self, x: Int, y: Int, tile: Tile) {
  require @area.has(x, y), (x - @area.left) % 64 == 0, (y - @area.top) % 64 == 0
  proved require every column in 0..64, row in 0..64 {
    if not @area.has(x + column, y + row) { tile.cell(column, row) == :unknown }
  }

  claim @area == old @area
  claim every other_x: Int, other_y: Int {
    @cell(other_x, other_y)
      == if 0 <= other_x - x < 64 and 0 <= other_y - y < 64 {
        tile.cell(other_x - x, other_y - y)
      } else {
        (old self).cell(other_x, other_y)
      }
  }

  index = @index(x, y)
  @tiles[index] = if tile.is_blank() { none } else { Box.of(tile) }
  proof slot_is_replaced(old self, @tiles, index, x, y)
}
