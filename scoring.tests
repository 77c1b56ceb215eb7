// The plain way to score a placement, a tile at a time. It's quick enough to check wide ranges.

import ./cells { Word }
import ./geometry { Area, Placement, Turn }
import ./grid { FloorMap }
import ./model
import ./samples { any_map }
import ./tiles { Tile }

// A tile of today's map after a turn, and where its top left cell is then.
pub data Piece { x: Int, y: Int, tile: Tile }

// Cuts up the part of the map that's in `known_area`, and leaves out tiles that aren't stored.
pub fn pieces_of(map: FloorMap, known_area: Area, turn: Turn) -> List<Piece> {
  area = known_area.turned(turn)
  var pieces = List<Piece>(), tile = Tile {}
  for x in area.left..=area.right by 64 {
    for y in area.top..=area.bottom by 64 {
      if map.read_turned_tile(turn, x, y, edit tile) { pieces.push(Piece { x, y, tile }) }
    }
  }

  pieces
}

fn without_zones(word: Word) -> Word { word.painted(word.forbidden(), :clear) }

// The score of the pieces at the offset (x, y).
pub fn score(saved: FloorMap, pieces: [Piece], x: Int, y: Int) -> Int {
  var total = 0, below = Tile {}
  for piece in pieces {
    if not saved.read_tile(piece.x + x, piece.y + y, edit below) { continue }
    for row in 0..64 {
      (ours, theirs) = (without_zones(piece.tile.row(row)), without_zones(below.row(row)))
      total += ours.agreements(theirs).count_ones() - ours.conflicts(theirs).count_ones()
    }
  }

  total
}

test "tiles score as the cells do one by one" (first: u32, second: u32, turn: Turn, x: i8, y: i8) {
  (saved, today) = (any_map(first), any_map(second))
  pieces = pieces_of(today, today.area, turn)
  for down in 0..8 {
    expect score(saved, pieces, x, Int(y) + down)
      == model.score(saved, today, Placement { turn, x, y: Int(y) + down })
  }
}

test "maps that agree everywhere score 1 a cell, and maps that conflict everywhere lose 1" {
  var clear = FloorMap.new(Area.new(0, 0, 128, 128)), blocked = FloorMap.new(clear.area)
  clear.fill(clear.area, :clear)
  blocked.fill(clear.area, :blocked)
  pieces = pieces_of(clear, clear.area, :zero)
  expect score(clear, pieces, 0, 0) == 128 * 128
  expect score(blocked, pieces, 0, 0) == -128 * 128
}
