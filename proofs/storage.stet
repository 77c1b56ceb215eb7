// How a map's cells are found in its tiles.

part of grid

// A tile is only stored if it has a known cell.
spec fn is_needed(slot: Box<Tile>?) -> Bool {
  slot is not some(tile) or not every y in 0..64 { tile.value.row(y).known() == 0 }
}

spec fn slot_cell(slot: Box<Tile>?, x: Lane, y: Lane) -> Cell {
  if slot is some(tile) { tile.value.cell(x, y) } else { :unknown }
}

spec fn slot_at(area: Area, tiles: [Box<Tile>?], right: Int, down: Int) -> Box<Tile>? {
  index = index_of(tiles_across(area), right, down)
  is_inside = 0 <= right < tiles_across(area) and 0 <= down < tiles_down(area)
  if is_inside and 0 <= index < tiles.size { tiles[index] } else { none }
}

// This counts from the area's top left cell, and may be outside the area.
spec fn stored_cell(area: Area, tiles: [Box<Tile>?], column: Int, row: Int) -> Cell {
  slot = slot_at(area, tiles, column.floor_div(64), row.floor_div(64))
  slot_cell(slot, column.floor_mod(64), row.floor_mod(64))
}

// The tiles' cells that are outside the area are unknown.
spec fn is_blank_outside(area: Area, tiles: [Box<Tile>?]) -> Bool {
  every column in 0..64 * tiles_across(area), row in 0..64 * tiles_down(area) {
    if column >= area.width() or row >= area.height() {
      stored_cell(area, tiles, column, row) == :unknown
    }
  }
}

spec fn FloorMap.has_tile_at(self, left: Int, top: Int) -> Bool {
  @area.left <= left <= @area.right
    and @area.top <= top <= @area.bottom
    and (left - @area.left) % 64 == 0
    and (top - @area.top) % 64 == 0
}

proof fn cell_is_stored(map: FloorMap, x: Int, y: Int) {
  claim map.cell(x, y) == stored_cell(map.area, map.tiles, x - map.area.left, y - map.area.top)
}

// Changing one slot changes just the cells of the tile at (left, top).
proof fn slot_is_replaced(before: FloorMap, tiles: [Box<Tile>?], index: Int, left: Int, top: Int) {
  require before.has_tile_at(left, top), tiles.size == before.tiles.size, 0 <= index < tiles.size
  require index
    == (top - before.area.top) / 64 * tiles_across(before.area) + (left - before.area.left) / 64
  require every i in 0..tiles.size { i == index or identical(tiles[i], before.tiles[i]) }

  spec (area, first_column, first_row) =
    (before.area, left - before.area.left, top - before.area.top)
  claim every column in 0..64 * tiles_across(area), row in 0..64 * tiles_down(area) {
    stored_cell(area, tiles, column, row)
      == if 0 <= column - first_column < 64 and 0 <= row - first_row < 64 {
        slot_cell(tiles[index], column - first_column, row - first_row)
      } else {
        stored_cell(area, before.tiles, column, row)
      }
  }

  claim every x in 0..64, y in 0..64 {
    slot_cell(before.tiles[index], x, y)
      == stored_cell(area, before.tiles, first_column + x, first_row + y)
  }
}

// The tile has the map's cells from (left, top) on.
spec fn FloorMap.has_copy(self, tile: Tile, left: Int, top: Int) -> Bool {
  every x in 0..64, y in 0..64 { @cell(left + x, top + y) == tile.cell(x, y) }
}

spec fn is_cut_from(tile: Tile, a: Tile, b: Tile, c: Tile, d: Tile, left: Lane, top: Lane) -> Bool {
  every x in 0..64, y in 0..64 {
    tile.cell(x, y) == match (left + x < 64, top + y < 64) {
      (true, true) => a.cell(left + x, top + y)
      (false, true) => b.cell(left + x - 64, top + y)
      (true, false) => c.cell(left + x, top + y - 64)
      (false, false) => d.cell(left + x - 64, top + y - 64)
    }
  }
}

spec fn has_known_cell(tile: Tile) -> Bool {
  any x in 0..64, y in 0..64 { tile.cell(x, y) != :unknown }
}

proof fn known_word_has_a_cell(word: Word) {
  claim (word.known() != 0) == any x in 0..64 { word.cell(x) != :unknown }
}

proof fn needed_tile_has_a_cell(tile: Tile) {
  require not every y in 0..64 { tile.row(y).known() == 0 }
  claim has_known_cell(tile)

  prove every y in 0..64 {
    if tile.row(y).known() != 0 { has_known_cell(tile) }
  } by {
    known_word_has_a_cell(tile.row(y))
  }
}

spec fn is_span_of_columns(tile: Tile, first: Int, last: Int) -> Bool {
  0 <= first <= last < 64
    and (any y in 0..64 { tile.cell(first, y) != :unknown })
    and (any y in 0..64 { tile.cell(last, y) != :unknown })
    and every x in 0..64, y in 0..64 { first <= x <= last or tile.cell(x, y) == :unknown }
}

spec fn is_span_of_rows(tile: Tile, first: Int, last: Int) -> Bool {
  0 <= first <= last < 64
    and (any x in 0..64 { tile.cell(x, first) != :unknown })
    and (any x in 0..64 { tile.cell(x, last) != :unknown })
    and every x in 0..64, y in 0..64 { first <= y <= last or tile.cell(x, y) == :unknown }
}

// `found` holds the known cells of the tiles before the one at (left, top), and is no larger than
// the known area.
spec fn FloorMap.is_known_so_far(self, found: Area?, left: Int, top: Int) -> Bool {
  (found is not some(area) or @is_known_on_each_side(area)) and every x: Int, y: Int {
    if is_in_earlier_tile(x, y, left, top) and @cell(x, y) != :unknown {
      found is some(area) and area.has(x, y)
    }
  }
}

proof fn known_part_is_added(
  map: FloorMap,
  tile: Tile,
  left: Int,
  top: Int,
  area: Area,
  found: Area?,
) {
  require map.has_copy(tile, left, top), map.is_known_so_far(found, left, top)
  require is_span_of_columns(tile, area.left - left, area.right - left)
  require is_span_of_rows(tile, area.top - top, area.bottom - top)
  claim map.is_known_so_far(area.union(found else area), left + 64, top)

  prove map.is_known_on_each_side(area)
}

// Two maps of one area are equal if their cells are.
pub proof fn same_cells_are_equal(a: FloorMap, b: FloorMap) {
  require a.area == b.area, every x: Coordinate, y: Coordinate { a.cell(x, y) == b.cell(x, y) }
  claim a == b

  spec across = tiles_across(a.area)
  prove every i in 0..a.tiles.size { a.tiles[i] == b.tiles[i] } by {
    spec (right, down) = (i % across, i / across)
    prove every x in 0..64, y in 0..64 {
      slot_cell(a.tiles[i], x, y) == slot_cell(b.tiles[i], x, y)
    } by {
      cell_is_stored(a, a.area.left + right * 64 + x, a.area.top + down * 64 + y)
      cell_is_stored(b, a.area.left + right * 64 + x, a.area.top + down * 64 + y)
    }

    same_slots_are_equal(a.tiles[i], b.tiles[i])
  }
}

proof fn same_slots_are_equal(a: Box<Tile>?, b: Box<Tile>?) {
  require is_needed(a), is_needed(b)
  require every x in 0..64, y in 0..64 { slot_cell(a, x, y) == slot_cell(b, x, y) }
  claim a == b

  if a is some(tile) { needed_tile_has_a_cell(tile.value) }
  if b is some(tile) { needed_tile_has_a_cell(tile.value) }
  if a is some(first) and b is some(second) {
    prove every y in 0..64 { first.value.row(y) == second.value.row(y) } by {
      same_words_are_equal(first.value.row(y), second.value.row(y))
    }
  }
}

proof fn same_words_are_equal(a: Word, b: Word) {
  require every x in 0..64 { a.cell(x) == b.cell(x) }
  claim a == b
}
