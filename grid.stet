// A floor map, and how its cells are stored.

part moving, packing, pictures, proofs/storage, proofs/bytes, proofs/counts

import masks
import ./cells { Cell, Lane, Word, cell_of, lanes_between, window }
import ./geometry { Area, BadArea, Coordinate, Turn, max_coordinate }
import ./proofs/sums { Rect, rect, sum_over }
import ./proofs/tables { byte_at, index_is_inside, index_of, indexes_differ }
import ./tiles { Plane, Tile }

// The tiles go row by row from the area's top left cell.
pub type FloorMap { pub readonly area: Area, tiles: List<Box<Tile>?> }
  where tiles.size == tiles_across(area) * tiles_down(area)
  // So there's just one way to store a map, which `==` and `known_area` rely on.
  claim every slot in @tiles { is_needed(slot) }
  claim is_blank_outside(@area, @tiles)

FloorMap is Equal

// The cell that `get` returns. Claims about maps are written in terms of this.
pub spec fn FloorMap.cell(self, x: Int, y: Int) -> Cell {
  opaque

  claim if result != :unknown {
    @area.left <= x <= @area.right and @area.top <= y <= @area.bottom
  }

  if not (@area.left <= x <= @area.right and @area.top <= y <= @area.bottom) { return :unknown }
  stored_cell(@area, @tiles, x - @area.left, y - @area.top)
}

// A map on which every cell is unknown.
pub fn FloorMap.new(area: Area) -> FloorMap {
  claim result.area == area
  claim every x: Int, y: Int { result.cell(x, y) == :unknown }

  FloorMap { area, tiles: List.filled_by(tiles_across(area) * tiles_down(area), _ => none) }
}

inline fn tiles_across(area: Area) -> Int { (area.width() + 63) / 64 }

inline fn tiles_down(area: Area) -> Int { (area.height() + 63) / 64 }

// Which tile has the cell (x, y).
inline fn FloorMap.index(self, x: Int, y: Int) -> Int {
  require @area.has(x, y)

  (y - @area.top) / 64 * tiles_across(@area) + (x - @area.left) / 64
}

// Everything outside the map's area is unknown.
pub fn FloorMap.get(self, x: Int, y: Int) -> Cell {
  claim result == @cell(x, y)

  if not @area.has(x, y) { return :unknown }
  tile = @tiles[@index(x, y)] else return :unknown
  tile.value.row((y - @area.top) % 64).cell((x - @area.left) % 64)
}

pub fn FloorMap.set(edit self, x: Int, y: Int, cell: Cell) {
  require @area.has(x, y)
  claim @area == old @area
  claim every other_x: Int, other_y: Int {
    @cell(other_x, other_y)
      == if other_x == x and other_y == y { cell } else { (old self).cell(other_x, other_y) }
  }

  (column, row) = ((x - @area.left) % 64, (y - @area.top) % 64)
  @paint(x - column, y - row, u64(1) << column, row, row, cell)
}

pub fn FloorMap.fill(edit self, area: Area, cell: Cell) {
  require @area.has(area.left, area.top), @area.has(area.right, area.bottom)
  claim @area == old @area
  claim every x: Int, y: Int {
    @cell(x, y) == if area.has(x, y) { cell } else { (old self).cell(x, y) }
  }

  for top in area.top - (area.top - @area.top) % 64..area.bottom + 1 by 64 {
    for left in area.left - (area.left - @area.left) % 64..area.right + 1 by 64 {
      invariant every x: Int, y: Int {
        @cell(x, y)
          == if area.has(x, y) and is_in_earlier_tile(x, y, left, top) {
            cell
          } else {
            (old self).cell(x, y)
          }
      }

      mask = lanes_between(max(area.left - left, 0), min(area.right - left, 63))
      @paint(left, top, mask, max(area.top - top, 0), min(area.bottom - top, 63), cell)
    }
  }
}

// Whether (x, y) comes before the tile at (left, top), going row by row.
pub spec fn is_in_earlier_tile(x: Int, y: Int, left: Int, top: Int) -> Bool {
  y < top or (y < top + 64 and x < left)
}

// Puts `cell` in the columns of `mask` and the rows from `first` to `last`, in the tile whose top
// left cell is (left, top).
inline fn FloorMap.paint(
  edit self,
  left: Int,
  top: Int,
  mask: u64,
  first: Lane,
  last: Lane,
  cell: Cell,
) {
  proved require @has_tile_at(left, top), first <= last, top + last <= @area.bottom, mask != 0
  proved require every lane in 0..64 {
    if has_bit(mask, lane) { left + lane <= @area.right }
  }

  claim @area == old @area
  claim every x: Int, y: Int {
    @cell(x, y)
      == if has_bit(mask, x - left) and first <= y - top <= last {
        cell
      } else {
        (old self).cell(x, y)
      }
  }

  index = @index(left, top)
  paint_slot(edit @tiles[index], mask, first, last, cell)
  proof slot_is_replaced(old self, @tiles, index, left, top)
}

inline fn paint_slot(edit slot: Box<Tile>?, mask: u64, first: Lane, last: Lane, cell: Cell) {
  claim is_needed(slot)
  claim every x in 0..64, y in 0..64 {
    slot_cell(slot, x, y)
      == if has_bit(mask, x) and first <= y <= last { cell } else { slot_cell(old slot, x, y) }
  }

  if slot is none and cell != :unknown { slot = Box.of(Tile {}) }
  edit tile = slot else return
  spec before = tile.value
  for row in first..last + 1 {
    invariant every y in 0..64 {
      tile.value.row(y)
        == if first <= y < row { before.row(y).painted(mask, cell) } else { before.row(y) }
    }

    tile.value.put_row(row, tile.value.row(row).painted(mask, cell))
  }

  if tile.value.row(first).known() == 0 and tile.value.is_blank() { slot = none }
}

// How many cells in the map's area are of this kind.
pub fn FloorMap.count(self, cell: Cell) -> Int {
  claim result == @count_in(@cells(), cell)

  if cell == :unknown {
    proof counts_add_up(self)
    return @area.width() * @area.height()
      - @count_known(:clear)
      - @count_known(:blocked)
      - @count_known(:forbidden)
  }

  @count_known(cell)
}

pub spec fn FloorMap.cells(self) -> Rect {
  rect(@area.left, @area.top, @area.width(), @area.height())
}

pub spec fn FloorMap.count_in(self, part: Rect, cell: Cell) -> Int {
  opaque

  claim result >= 0 and (result == 0 or (part.left < part.right and part.top < part.bottom)) by {
    sums.is_bounded(part, (x, y) => Int(@cell(x, y) == cell), 0, 1)
  }

  sum_over(part, (x, y) => Int(@cell(x, y) == cell))
}

simd fn FloorMap.count_known(self, cell: Cell) -> Int {
  proved require cell != :unknown
  claim result == @count_in(@cells(), cell)

  spec (left, top, width) = (@area.left, @area.top, 64 * tiles_across(@area))
  var total = 0
  for down in 0..tiles_down(@area) {
    spec above = total
    for right in 0..tiles_across(@area) {
      invariant total == above + @count_in(rect(left, top + 64 * down, 64 * right, 64), cell)

      spec place = rect(left + 64 * right, top + 64 * down, 64, 64)
      proof count_is_split_at_column(self, Rect { ..place, left }, place.left, cell)
      if @tile_at(right, down) is some(tile) {
        total += count_in_tile(tile, cell)
        proof tile_is_counted(self, tile, place.left, place.top, cell, 64)
      } else {
        proof blank_is_counted(self, place, cell)
      }
    }

    proof count_is_split_at_row(self, rect(left, top, width, 64 * down + 64), top + 64 * down, cell)
  }

  proof area_is_counted(self, rect(left, top, width, 64 * tiles_down(@area)), cell)
  total
}

inline fn count_in_tile(tile: Tile, cell: Cell) -> Int {
  claim result == tile_count(tile, cell, 64)

  var total = 0
  for y in 0..64 { total += lanes_with(tile.row(y), cell).count_ones() }

  total
}

inline fn lanes_with(word: Word, cell: Cell) -> u64 {
  claim every x in 0..64 {
    has_bit(result, x) == (cell != :unknown and word.cell(x) == cell)
  }

  word.agreements(Word { low: 0, high: 0 }.painted(u64.max_value(), cell))
}

// The smallest area that holds every known cell, or none if there aren't any.
pub simd fn FloorMap.known_area(self) -> Area? {
  claim every x: Int, y: Int {
    if @cell(x, y) != :unknown { result is some(area) and area.has(x, y) }
  }

  claim if result is some(area) { @is_known_on_each_side(area) }

  var found: Area? = none
  across = tiles_across(@area)
  for down in 0..tiles_down(@area) {
    // `found` is the smallest area that holds the known cells in the rows of tiles above.
    invariant @is_known_so_far(found, @area.left, @area.top + down * 64)

    for right in 0..across {
      tile = @tile_at(right, down) else continue
      (x, y) = (@area.left + right * 64, @area.top + down * 64)
      (left, last_column) = known_columns(tile)
      (top, last_row) = known_rows(tile)
      area = Area { left: x + left, top: y + top, right: x + last_column, bottom: y + last_row }
      proof known_part_is_added(self, tile, x, y, area, found)
      found = area.union(found else area)
    }
  }

  found
}

// Each of the area's four sides is in line with a known cell.
pub spec fn FloorMap.is_known_on_each_side(self, area: Area) -> Bool {
  @is_known_in_column(area.left)
    and @is_known_in_column(area.right)
    and @is_known_in_row(area.top)
    and @is_known_in_row(area.bottom)
}

spec fn FloorMap.is_known_in_column(self, x: Int) -> Bool {
  any y in @area.top..@area.bottom + 1 { @cell(x, y) != :unknown }
}

spec fn FloorMap.is_known_in_row(self, y: Int) -> Bool {
  any x in @area.left..@area.right + 1 { @cell(x, y) != :unknown }
}

// The first and the last column that has a known cell.
inline fn known_columns(tile: Tile) -> (Int, Int) {
  proved require has_known_cell(tile)
  claim is_span_of_columns(tile, result.0, result.1)

  var columns: u64 = 0
  for y in 0..64 {
    invariant every x in 0..64 {
      has_bit(columns, x) == any above in 0..y { tile.cell(x, above) != :unknown }
    }

    columns |= tile.row(y).known()
  }

  outermost_bits(columns)
}

inline fn known_rows(tile: Tile) -> (Int, Int) {
  proved require has_known_cell(tile)
  claim is_span_of_rows(tile, result.0, result.1)

  prove every y in 0..64 {
    (tile.row(y).known() != 0) == any x in 0..64 { tile.cell(x, y) != :unknown }
  } by {
    known_word_has_a_cell(tile.row(y))
  }

  outermost_bits(masks.bitmask_x64(y => tile.row(y).known() != 0))
}

inline fn outermost_bits(bits: u64) -> (Int, Int) {
  claim every k in 0..64 {
    if has_bit(bits, k) {
      result.0 <= k <= result.1 and has_bit(bits, result.0) and has_bit(bits, result.1)
    }
  }

  (bits.trailing_zeros(), 63 - bits.leading_zeros())
}
