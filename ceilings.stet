// Works out a score that no placement in a square block of offsets can exceed, for about the cost
// of scoring one of them. Each of today's cells is given the best of the saved cells that it could
// land on.

import ./cells { Word }
import ./grid { FloorMap }
import ./scoring { Piece, batch }
import ./strips { Layout }
import ./tiles { Tile }

// The side of the largest block.
pub const max_side = 16

pub type Side = Int where 1 <= it <= max_side

// For each of 64 lanes, this sums up a group of saved cells. A cell is seen if it's clear or
// blocked.
data Group { any_clear: u64, any_blocked: u64, all_seen: u64 }

inline fn Group.of_one(word: Word) -> Group {
  claim result.includes(word)

  Group { any_clear: word.clear(), any_blocked: word.blocked(), all_seen: word.low ^ word.high }
}

inline fn Group.joined(self, other: Group) -> Group {
  claim every word: Word {
    if @includes(word) or other.includes(word) { result.includes(word) }
  }

  Group {
    any_clear: @any_clear | other.any_clear,
    any_blocked: @any_blocked | other.any_blocked,
    all_seen: @all_seen & other.all_seen,
  }
}

spec fn Group.includes(self, word: Word) -> Bool {
  (word.clear() & ~@any_clear) == 0
    and (word.blocked() & ~@any_blocked) == 0
    and (@all_seen & ~(word.clear() | word.blocked())) == 0
}

// Today's forbidden cells are few, so they're all counted, which saves keeping a fourth plane.
inline fn Group.possible_agreements(self, today: Word) -> u64 {
  claim every saved: Word {
    if @includes(saved) { (today.agreements(saved) & ~result) == 0 }
  }

  (today.low & @any_clear) | (today.high & @any_blocked) | today.forbidden()
}

inline fn Group.certain_conflicts(self, today: Word) -> u64 {
  claim every saved: Word {
    if @includes(saved) { (result & ~today.conflicts(saved)) == 0 }
  }

  today.known() & @all_seen & ~@possible_agreements(today)
}

// Groups, with a plane for each field.
type Planes { any_clear: List<u64>, any_blocked: List<u64>, all_seen: List<u64> }

fn Planes.new(size: Size) -> Planes {
  blank = List.filled(size, u64(0))
  Planes { any_clear: blank, any_blocked: blank, all_seen: blank }
}

inline fn Planes.group(self, at: Int) -> Group {
  Group { any_clear: @any_clear[at], any_blocked: @any_blocked[at], all_seen: @all_seen[at] }
}

inline fn Planes.put_group(edit self, at: Int, group: Group) {
  @any_clear[at] = group.any_clear
  @any_blocked[at] = group.any_blocked
  @all_seen[at] = group.all_seen
}

// A blurred copy of the saved map. At (x, y), it has the group of `side` by `side` cells whose top
// left one is (x, y).
pub type Blur { pub readonly side: Side, layout: Layout, planes: Planes }

// Starts with groups of one cell.
pub simd fn Blur.new(saved: FloorMap) -> Blur {
  // Groups that start above or left of the map will reach into it.
  (area, reach) = (saved.area, max_side - 1)
  layout = Layout.covering(
    area.left - reach,
    area.top - reach,
    area.width() + reach,
    area.height() + reach,
  )

  var planes = Planes.new(layout.strips * layout.stride)
  var low = List.filled(layout.stride, u64(0)), high = List.filled(layout.stride, u64(0))
  for strip in 0..layout.strips {
    saved.read_rows(layout.left + strip * 64, layout.top, edit low, edit high)
    for row in 0..layout.stride {
      planes.put_group(strip * layout.stride + row, Group.of_one(Word {
        low: low[row],
        high: high[row],
      }))
    }
  }

  Blur { side: 1, layout, planes }
}

pub fn Blur.widened(take self, side: Side) -> Blur {
  require side >= @side

  while @side < side {
    step = min(@side, side - @side)
    @join_with_neighbors(step, 0)
    @join_with_neighbors(0, step)
    @side += step
  }

  self
}

// Going from left to right, this only reads strips that it hasn't changed yet.
simd fn Blur.join_with_neighbors(edit self, right: Size, down: Size) {
  var neighbors = Planes.new(@layout.stride)
  for strip in 0..@layout.strips {
    @read_rows(@layout.left + strip * 64 + right, @layout.top + down, edit neighbors)
    for row in 0..@layout.stride {
      at = strip * @layout.stride + row
      @planes.put_group(at, @planes.group(at).joined(neighbors.group(row)))
    }
  }
}

fn Blur.read_rows(self, x: Int, y: Int, edit rows: Planes) {
  @layout.read(@planes.any_clear, x, y, edit rows.any_clear)
  @layout.read(@planes.any_blocked, x, y, edit rows.any_blocked)
  @layout.read(@planes.all_seen, x, y, edit rows.all_seen)
}

// Returns the ceilings of `count` blocks of offsets, one below the other, from (x, y) down.
pub simd fn Blur.ceilings(self, pieces: [Piece], x: Int, y: Int, count: Int) -> [Int; batch] {
  require 1 <= count <= batch

  var totals = [0; batch], rows = Planes.new(64 + ((count - 1) * @side).round_up(8))
  for piece in pieces {
    @read_rows(piece.x + x, piece.y + y, edit rows)
    for down in 0..count { totals[down] += tile_ceiling(piece.tile, rows, down * @side) }
  }

  totals
}

inline fn tile_ceiling(tile: Tile, rows: Planes, top: Size) -> Int {
  require top + 64 <= min(rows.any_clear.size, min(rows.any_blocked.size, rows.all_seen.size))

  var sums = [0; 8]
  for vector in 0..8 {
    for k in 0..8 {
      (today, group) = (tile.row(vector * 8 + k), rows.group(top + vector * 8 + k))
      sums[k] += group.possible_agreements(today).count_ones()
        - group.certain_conflicts(today).count_ones()
    }
  }

  var total = 0
  for k in 0..8 { total += sums[k] }
  total
}
