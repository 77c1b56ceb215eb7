// Says how well two maps' walls match at a placement. Bare floor agrees anywhere, but walls don't.

part proofs/matching

import ./cells { Lane }
import ./geometry { Placement }
import ./grid { FloorMap }
import ./proofs/sums { Rect, rect, sum_over }
import ./rules { Tally, placed_cell, walls_at }
import ./tiles { Tile }

// A share of the counted cells, in percent.
pub type LeastMatch = Int where 0 <= it <= 100

// A blocked cell on either map is counted if it lies on a cell that the other knows. It's also
// matched if the other is blocked at that spot, or at any of the eight around it.
pub data WallMatch { matched: Int, counted: Int }

pub spec fn WallMatch.is_of(self, saved: FloorMap, today: FloorMap, placement: Placement) -> Bool {
  @matched == rules.walls(saved, today, placement, :matched)
    and @counted == rules.walls(saved, today, placement, :counted)
}

pub fn WallMatch.passes(self, least: LeastMatch) -> Bool {
  claim result == rules.passes(@matched, @counted, least)

  if @counted == 0 { least == 0 } else { i128(@matched) * 100 >= i128(@counted) * least }
}

// The maps are compared in squares of this side, so that a tile holds one with its neighbors.
const side = 62

pub simd fn match_at(saved: FloorMap, today: FloorMap, placement: Placement) -> WallMatch {
  claim result.is_of(saved, today, placement)

  spec pair = Pair { saved, today, placement }
  var walls = WallMatch { matched: 0, counted: 0 }
  proof apart_maps_match_nothing(pair)
  below = saved.known_area() else return walls
  above = (today.known_area() else return walls).turned(placement.turn)

  // Only the cells that both maps know can be counted.
  (left, top) = (max(below.left, above.left + placement.x), max(below.top, above.top + placement.y))
  across = (min(below.right, above.right + placement.x) + 1 - left).ceil_div(side)
  down = (min(below.bottom, above.bottom + placement.y) + 1 - top).ceil_div(side)
  prove pair.meets_within(rect(left, top, side * across, side * down)) by { cases placement.turn }
  if across <= 0 or down <= 0 { return walls }

  var saved_tile = Tile {}, today_tile = Tile {}
  for row in 0..down {
    invariant every tally: Tally {
      walls.number(tally) == pair.count(tally, rect(left, top, side * across, side * row))
    }

    spec earlier = walls
    y = top + side * row
    for column in 0..across {
      invariant every tally: Tally {
        walls.number(tally)
          == earlier.number(tally) + pair.count(tally, rect(left, y, side * column, side))
      }

      x = left + side * column
      (today_x, today_y) = (x - placement.x, y - placement.y)
      proof split_at_column(pair, rect(left, y, side * column + side, side), x)
      if saved.read_tile(x - 1, y - 1, edit saved_tile)
          and today.read_turned_tile(placement.turn, today_x - 1, today_y - 1, edit today_tile) {
        walls.add(saved_tile, today_tile)
        walls.add(today_tile, saved_tile)
        proof square_is_counted(pair, saved_tile, today_tile, x, y, side)
      } else {
        proof nothing_is_counted(pair, rect(x, y, side, side))
      }
    }

    proof split_at_row(pair, rect(left, top, side * across, side * row + side), y)
  }

  proof all_is_counted(pair, rect(left, top, side * across, side * down))
  walls
}

// Adds the blocked cells of one tile, apart from those on its edges.
inline fn WallMatch.add(edit self, own: Tile, other: Tile) {
  claim @matched == old @matched + tile_count(own, other, :matched, side)
  claim @counted == old @counted + tile_count(own, other, :counted, side)

  var matched = 0, counted = 0
  for y in 0..side {
    invariant matched == tile_count(own, other, :matched, y)
      and counted == tile_count(own, other, :counted, y)

    matched += matched_lanes(own, other, y).count_ones()
    counted += counted_lanes(own, other, y).count_ones()
  }

  @matched += matched
  @counted += counted
}

// A row of the square. Its cell (x, y) is the tile's (x + 1, y + 1).
type Row = Int where 0 <= it < side

inline fn counted_lanes(own: Tile, other: Tile, y: Row) -> u64 {
  ((own.row(y + 1).blocked() & other.row(y + 1).known()) <<% 1) >> 2
}

inline fn matched_lanes(own: Tile, other: Tile, y: Row) -> u64 {
  near = other.row(y).blocked() | other.row(y + 1).blocked() | other.row(y + 2).blocked()
  counted_lanes(own, other, y) & (near | (near >> 1) | (near >> 2))
}
