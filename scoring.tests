// The plain way to score a placement, a tile at a time. It's quick enough to check wide ranges.

import ./cells { Word }
import ./geometry { Area, Placement, Turn }
import ./grid { FloorMap }
import ./model
import ./samples { any_map }
import ./tiles { Tile }

// A tile of today's map after a turn, and where its top left cell is then.
pub data Piece { x: Int, y: Int, tile: Tile }

// Cuts up the part of the map that's in `known_area`, and leaves out the tiles that are blank.
pub fn pieces_of(map: FloorMap, known_area: Area, turn: Turn) -> List<Piece> {
  area = known_area.turned(turn)
  var pieces = List<Piece>(), tile = Tile {}
  for x in area.left..=area.right by 64 {
    for y in area.top..=area.bottom by 64 {
      map.read_turned_tile(turn, x, y, edit tile)
      if tile != Tile {} { pieces.push(Piece { x, y, tile }) }
    }
  }

  pieces
}

// The most offsets that are scored in one call.
pub const batch = 8

// Returns the scores of the pieces at the offsets (x, y), (x, y + 1) and so on, of which there are
// `count`. Those share one shifted copy of the saved map's rows.
pub fn scores(saved: FloorMap, pieces: [Piece], x: Int, y: Int, count: Int) -> [Int; batch] {
  require 1 <= count <= batch

  var totals = [0; batch], low = [u64(0); 64 + batch], high = [u64(0); 64 + batch]
  for piece in pieces {
    saved.read_rows(piece.x + x, piece.y + y, edit low, edit high)
    for down in 0..count {
      totals[down] += tile_score(piece.tile, low[down..down + 64], high[down..down + 64])
    }
  }

  totals
}

inline fn tile_score(tile: Tile, low: [u64], high: [u64]) -> Int {
  require low.size == 64, high.size == 64

  var sums = [0; 8]
  for vector in 0..8 {
    for k in 0..8 {
      row = vector * 8 + k
      (ours, theirs) = (tile.row(row), Word { low: low[row], high: high[row] })
      sums[k] += ours.agreements(theirs).count_ones() - ours.conflicts(theirs).count_ones()
    }
  }

  var total = 0
  for k in 0..8 { total += sums[k] }
  total
}

test "tiles score as the cells do one by one" (first: u32, second: u32, turn: Turn, x: i8, y: i8) {
  (saved, today) = (any_map(first), any_map(second))
  totals = scores(saved, pieces_of(today, today.area, turn), x, y, batch)
  for down, total in totals {
    expect total == model.score(saved, today, Placement { turn, x, y: Int(y) + down })
  }
}

test "the highest and lowest scores don't overflow a lane" {
  var clear = FloorMap.new(Area.new(0, 0, 128, 128)), blocked = FloorMap.new(clear.area)
  clear.fill(clear.area, :clear)
  blocked.fill(clear.area, :blocked)
  pieces = pieces_of(clear, clear.area, :zero)
  expect scores(clear, pieces, 0, 0, 1)[0] == 128 * 128
  expect scores(blocked, pieces, 0, 0, 1)[0] == -128 * 128
}
