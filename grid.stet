// A floor map, and how its cells are stored.

part moving, packing, pictures

import ./cells { Cell, Word }
import ./geometry { Area, BadArea, Coordinate, Turn }
import ./strips { Layout }
import ./tiles { Tile }

// `low` and `high` are planes that hold the two bits of each cell. They're padded to whole tiles,
// and the padding is always unknown, which `==` and every tile operation rely on.
pub type FloorMap { pub readonly area: Area, low: List<u64>, high: List<u64> }

FloorMap is Equal

// A map on which every cell is unknown.
pub fn FloorMap.new(area: Area) -> FloorMap {
  FloorMap { area, low: layout_of(area).blank_plane(), high: layout_of(area).blank_plane() }
}

fn layout_of(area: Area) -> Layout {
  Layout.covering(area.left, area.top, area.width(), area.height())
}

fn FloorMap.index(self, x: Int, y: Int) -> Int { layout_of(@area).index(x, y) }

inline fn FloorMap.word(self, index: Int) -> Word { Word { low: @low[index], high: @high[index] } }

inline fn FloorMap.put_word(edit self, index: Int, word: Word) {
  @low[index] = word.low
  @high[index] = word.high
}

// Everything outside the map's area is unknown.
pub fn FloorMap.get(self, x: Int, y: Int) -> Cell {
  if not @area.has(x, y) { return :unknown }
  @word(@index(x, y)).cell((x - @area.left) % 64)
}

pub fn FloorMap.set(edit self, x: Int, y: Int, cell: Cell) {
  require @area.has(x, y)

  @fill(Area { left: x, top: y, right: x, bottom: y }, cell)
}

pub fn FloorMap.fill(edit self, area: Area, cell: Cell) {
  require @area.has(area.left, area.top), @area.has(area.right, area.bottom)

  first_strip_x = area.left - (area.left - @area.left) % 64
  for x in first_strip_x..=area.right by 64 {
    mask =
      (u64.max_value() <<% max(area.left - x, 0)) & (u64.max_value() >> max(x + 63 - area.right, 0))
    for index in @index(x, area.top)..=@index(x, area.bottom) {
      @put_word(index, @word(index).painted(mask, cell))
    }
  }
}

// How many cells in the map's area are of this kind.
pub simd fn FloorMap.count(self, cell: Cell) -> Int {
  var clear = 0, blocked = 0, forbidden = 0
  for index in 0..@low.size {
    word = @word(index)
    clear += word.clear().count_ones()
    blocked += word.blocked().count_ones()
    forbidden += word.forbidden().count_ones()
  }

  match cell {
    :unknown => @area.width() * @area.height() - clear - blocked - forbidden
    :clear => clear
    :blocked => blocked
    :forbidden => forbidden
  }
}

// The smallest area that holds every known cell, or none if there aren't any.
pub fn FloorMap.known_area(self) -> Area? {
  layout = layout_of(@area)
  var found: Area? = none
  for strip in 0..layout.strips {
    var columns: u64 = 0, first_row = layout.stride, last_row = 0
    for row in 0..layout.stride {
      known = @word(strip * layout.stride + row).known()
      if known == 0 { continue }
      columns |= known
      first_row = min(first_row, row)
      last_row = row
    }

    if columns == 0 { continue }
    x = @area.left + strip * 64
    area = Area {
      left: x + columns.trailing_zeros(),
      top: @area.top + first_row,
      right: x + 63 - columns.leading_zeros(),
      bottom: @area.top + last_row,
    }

    found = area.union(found else area)
  }

  found
}
