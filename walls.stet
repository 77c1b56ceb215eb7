// Says how well two maps' walls match at a placement. Bare floor agrees anywhere, but walls don't.

import ./geometry { Placement }
import ./grid { FloorMap }
import ./tiles { Tile }

// A share of the counted cells, in percent.
pub type LeastMatch = Int where 0 <= it <= 100

// A blocked cell on either map is counted if it lies on a cell that the other knows. It's also
// matched if the other is blocked at that spot, or at any of the eight around it.
pub data WallMatch { matched: Int, counted: Int }

pub fn WallMatch.passes(self, least: LeastMatch) -> Bool {
  if @counted == 0 { least == 0 } else { i128(@matched) * 100 >= i128(@counted) * least }
}

// The maps are compared in squares of this side, so that a tile holds one with its neighbors.
const side = 62

pub simd fn match_at(saved: FloorMap, today: FloorMap, placement: Placement) -> WallMatch {
  var walls = WallMatch { matched: 0, counted: 0 }
  below = saved.known_area() else return walls
  above = (today.known_area() else return walls).turned(placement.turn)

  // Only the cells that both maps know can be counted.
  (left, right) =
    (max(below.left, above.left + placement.x), min(below.right, above.right + placement.x))
  (top, bottom) =
    (max(below.top, above.top + placement.y), min(below.bottom, above.bottom + placement.y))
  var saved_tile = Tile {}, today_tile = Tile {}
  for y in top..bottom + 1 by side {
    for x in left..right + 1 by side {
      (today_x, today_y) = (x - placement.x, y - placement.y)
      if saved.read_tile(x - 1, y - 1, edit saved_tile)
          and today.read_turned_tile(placement.turn, today_x - 1, today_y - 1, edit today_tile) {
        walls.add(saved_tile, today_tile)
        walls.add(today_tile, saved_tile)
      }
    }
  }

  walls
}

// Adds the blocked cells of one tile, apart from those on its edges.
inline fn WallMatch.add(edit self, own: Tile, other: Tile) {
  var matched = 0, counted = 0
  for y in 0..side {
    cells = inner_lanes(own.row(y + 1).blocked() & other.row(y + 1).known())
    near = other.row(y).blocked() | other.row(y + 1).blocked() | other.row(y + 2).blocked()
    counted += cells.count_ones()
    matched += (cells & (near | (near >> 1) | (near >> 2))).count_ones()
  }

  @matched += matched
  @counted += counted
}

// Drops the first and the last lane, and moves the others down by one.
inline fn inner_lanes(bits: u64) -> u64 { (bits <<% 1) >> 2 }
