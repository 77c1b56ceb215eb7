// A floor map, and how its cells are stored.

part moving, packing, pictures, proofs/storage

import masks
import ./cells { Cell, Lane, Word, lanes_between, window }
import ./geometry { Area, BadArea, Coordinate, Turn }
import ./tiles { Plane, Tile }

// The tiles go row by row from the area's top left cell.
pub type FloorMap { pub readonly area: Area, tiles: List<Box<Tile>?> }
  where tiles.size == tiles_across(area) * tiles_down(area)
  // So there's just one way to store a map, which `==` and `known_area` rely on.
  claim every slot in @tiles { is_needed(slot) }
  claim is_blank_outside(@area, @tiles)

FloorMap is Equal

// The cell that `get` returns. Claims about maps are written in terms of this.
pub spec fn FloorMap.cell(self, x: Int, y: Int) -> Cell {
  opaque

  claim if result != :unknown {
    @area.left <= x <= @area.right and @area.top <= y <= @area.bottom
  }

  if not (@area.left <= x <= @area.right and @area.top <= y <= @area.bottom) { return :unknown }
  stored_cell(@area, @tiles, x - @area.left, y - @area.top)
}

// A map on which every cell is unknown.
pub fn FloorMap.new(area: Area) -> FloorMap {
  claim result.area == area
  claim every x: Int, y: Int { result.cell(x, y) == :unknown }

  FloorMap { area, tiles: List.filled_by(tiles_across(area) * tiles_down(area), _ => none) }
}

inline fn tiles_across(area: Area) -> Int { (area.width() + 63) / 64 }

inline fn tiles_down(area: Area) -> Int { (area.height() + 63) / 64 }

// Which tile has the cell (x, y).
inline fn FloorMap.index(self, x: Int, y: Int) -> Int {
  require @area.has(x, y)

  (y - @area.top) / 64 * tiles_across(@area) + (x - @area.left) / 64
}

// Everything outside the map's area is unknown.
pub fn FloorMap.get(self, x: Int, y: Int) -> Cell {
  claim result == @cell(x, y)

  if not @area.has(x, y) { return :unknown }
  tile = @tiles[@index(x, y)] else return :unknown
  tile.value.row((y - @area.top) % 64).cell((x - @area.left) % 64)
}

pub fn FloorMap.set(edit self, x: Int, y: Int, cell: Cell) {
  require @area.has(x, y)
  claim @area == old @area
  claim every other_x: Int, other_y: Int {
    @cell(other_x, other_y)
      == if other_x == x and other_y == y { cell } else { (old self).cell(other_x, other_y) }
  }

  (column, row) = ((x - @area.left) % 64, (y - @area.top) % 64)
  @paint(x - column, y - row, u64(1) << column, row, row, cell)
}

pub fn FloorMap.fill(edit self, area: Area, cell: Cell) {
  require @area.has(area.left, area.top), @area.has(area.right, area.bottom)
  claim @area == old @area
  claim every x: Int, y: Int {
    @cell(x, y) == if area.has(x, y) { cell } else { (old self).cell(x, y) }
  }

  for top in area.top - (area.top - @area.top) % 64..area.bottom + 1 by 64 {
    invariant @area == old @area
    invariant every x: Int, y: Int {
      @cell(x, y) == if area.has(x, y) and y < top { cell } else { (old self).cell(x, y) }
    }

    for left in area.left - (area.left - @area.left) % 64..area.right + 1 by 64 {
      invariant @area == old @area
      invariant every x: Int, y: Int {
        @cell(x, y)
          == if area.has(x, y) and is_in_earlier_tile(x, y, left, top) {
            cell
          } else {
            (old self).cell(x, y)
          }
      }

      mask = lanes_between(max(area.left - left, 0), min(area.right - left, 63))
      @paint(left, top, mask, max(area.top - top, 0), min(area.bottom - top, 63), cell)
    }
  }
}

// Whether (x, y) comes before the tile at (left, top), going row by row.
pub spec fn is_in_earlier_tile(x: Int, y: Int, left: Int, top: Int) -> Bool {
  y < top or (y < top + 64 and x < left)
}

// Puts `cell` in the columns of `mask` and the rows from `first` to `last`, in the tile whose top
// left cell is (left, top).
inline fn FloorMap.paint(
  edit self,
  left: Int,
  top: Int,
  mask: u64,
  first: Lane,
  last: Lane,
  cell: Cell,
) {
  proved require @has_tile_at(left, top), first <= last, top + last <= @area.bottom, mask != 0
  proved require every lane in 0..64 {
    if has_bit(mask, lane) { left + lane <= @area.right }
  }

  claim @area == old @area
  claim every x: Int, y: Int {
    @cell(x, y)
      == if has_bit(mask, x - left) and first <= y - top <= last {
        cell
      } else {
        (old self).cell(x, y)
      }
  }

  index = @index(left, top)
  paint_slot(edit @tiles[index], mask, first, last, cell)
  proof slot_is_replaced(old self, @tiles, index, left, top)
}

inline fn paint_slot(edit slot: Box<Tile>?, mask: u64, first: Lane, last: Lane, cell: Cell) {
  claim is_needed(slot)
  claim every x in 0..64, y in 0..64 {
    slot_cell(slot, x, y)
      == if has_bit(mask, x) and first <= y <= last { cell } else { slot_cell(old slot, x, y) }
  }

  if slot is none and cell != :unknown { slot = Box.of(Tile {}) }
  edit tile = slot else return
  spec before = tile.value
  for row in first..last + 1 {
    invariant every y in 0..64 {
      tile.value.row(y)
        == if first <= y < row { before.row(y).painted(mask, cell) } else { before.row(y) }
    }

    tile.value.put_row(row, tile.value.row(row).painted(mask, cell))
  }

  if tile.value.row(first).known() == 0 and tile.value.is_blank() { slot = none }
}

// How many cells in the map's area are of this kind.
pub fn FloorMap.count(self, cell: Cell) -> Int {
  if cell == :unknown {
    return @area.width() * @area.height()
      - @count_known(:clear)
      - @count_known(:blocked)
      - @count_known(:forbidden)
  }

  @count_known(cell)
}

simd fn FloorMap.count_known(self, cell: Cell) -> Int {
  sought = Word { low: 0, high: 0 }.painted(u64.max_value(), cell)
  var total = 0
  for slot in @tiles {
    tile = slot else continue
    for y in 0..64 { total += tile.value.row(y).agreements(sought).count_ones() }
  }

  total
}

// The smallest area that holds every known cell, or none if there aren't any.
pub simd fn FloorMap.known_area(self) -> Area? {
  var found: Area? = none
  across = tiles_across(@area)
  for down in 0..tiles_down(@area) {
    for right, slot in @tiles[down * across..][..across] {
      tile = slot else continue
      rows = masks.bitmask_x64(y => tile.value.row(y).known() != 0)
      var columns: u64 = 0
      for y in 0..64 { columns |= tile.value.row(y).known() }
      (x, y) = (@area.left + right * 64, @area.top + down * 64)
      area = Area {
        left: x + columns.trailing_zeros(),
        top: y + rows.trailing_zeros(),
        right: x + 63 - columns.leading_zeros(),
        bottom: y + 63 - rows.leading_zeros(),
      }

      found = area.union(found else area)
    }
  }

  found
}
