// A floor map, and how its cells are stored.

part moving, packing, pictures

import masks
import ./cells { Cell, Lane, Word, window }
import ./geometry { Area, BadArea, Coordinate, Turn }
import ./tiles { Plane, Tile }

// The tiles go row by row from the area's top left cell. One is stored exactly when it has a known
// cell, and its cells outside the area are unknown. `==` and every tile operation rely on both.
pub type FloorMap { pub readonly area: Area, tiles: List<Box<Tile>?> }

FloorMap is Equal

// A map on which every cell is unknown.
pub fn FloorMap.new(area: Area) -> FloorMap {
  FloorMap { area, tiles: List.filled_by(tiles_across(area) * tiles_down(area), _ => none) }
}

inline fn tiles_across(area: Area) -> Int { (area.width() + 63) / 64 }

inline fn tiles_down(area: Area) -> Int { (area.height() + 63) / 64 }

// Which tile has the cell (x, y).
inline fn FloorMap.index(self, x: Int, y: Int) -> Int {
  require @area.has(x, y)

  (y - @area.top) / 64 * tiles_across(@area) + (x - @area.left) / 64
}

// Everything outside the map's area is unknown.
pub fn FloorMap.get(self, x: Int, y: Int) -> Cell {
  if not @area.has(x, y) { return :unknown }
  tile = @tiles[@index(x, y)] else return :unknown
  tile.value.row((y - @area.top) % 64).cell((x - @area.left) % 64)
}

pub fn FloorMap.set(edit self, x: Int, y: Int, cell: Cell) {
  require @area.has(x, y)

  row = (y - @area.top) % 64
  paint(edit @tiles[@index(x, y)], u64(1) << ((x - @area.left) % 64), row, row, cell)
}

pub fn FloorMap.fill(edit self, area: Area, cell: Cell) {
  require @area.has(area.left, area.top), @area.has(area.right, area.bottom)

  for y in area.top - (area.top - @area.top) % 64..=area.bottom by 64 {
    for x in area.left - (area.left - @area.left) % 64..=area.right by 64 {
      mask = (u64.max_value() <<% max(area.left - x, 0))
        & (u64.max_value() >> max(x + 63 - area.right, 0))
      paint(edit @tiles[@index(x, y)], mask, max(area.top - y, 0), min(area.bottom - y, 63), cell)
    }
  }
}

// Puts `cell` in the columns of `mask`, in a tile's rows from `top` to `bottom`.
inline fn paint(edit slot: Box<Tile>?, mask: u64, top: Int, bottom: Int, cell: Cell) {
  if slot is none and cell != :unknown { slot = Box.of(Tile {}) }
  edit tile = slot else return
  for row in top..=bottom {
    tile.value.put_row(row, tile.value.row(row).painted(mask, cell))
  }

  if tile.value.row(top).known() == 0 and tile.value.is_blank() { slot = none }
}

// How many cells in the map's area are of this kind.
pub fn FloorMap.count(self, cell: Cell) -> Int {
  if cell == :unknown {
    return @area.width() * @area.height()
      - @count_known(:clear)
      - @count_known(:blocked)
      - @count_known(:forbidden)
  }

  @count_known(cell)
}

simd fn FloorMap.count_known(self, cell: Cell) -> Int {
  sought = Word { low: 0, high: 0 }.painted(u64.max_value(), cell)
  var total = 0
  for slot in @tiles {
    tile = slot else continue
    for y in 0..64 { total += tile.value.row(y).agreements(sought).count_ones() }
  }

  total
}

// The smallest area that holds every known cell, or none if there aren't any.
pub simd fn FloorMap.known_area(self) -> Area? {
  var found: Area? = none
  across = tiles_across(@area)
  for down in 0..tiles_down(@area) {
    for right, slot in @tiles[down * across..][..across] {
      tile = slot else continue
      rows = masks.bitmask_x64(y => tile.value.row(y).known() != 0)
      var columns: u64 = 0
      for y in 0..64 { columns |= tile.value.row(y).known() }
      (x, y) = (@area.left + right * 64, @area.top + down * 64)
      area = Area {
        left: x + columns.trailing_zeros(),
        top: y + rows.trailing_zeros(),
        right: x + 63 - columns.leading_zeros(),
        bottom: y + 63 - rows.leading_zeros(),
      }

      found = area.union(found else area)
    }
  }

  found
}
