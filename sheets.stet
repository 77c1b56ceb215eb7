// The known part of a map, turned and laid out for the search, and the scores of one such sheet on
// another. A sheet's top left cell is (0, 0). It has a forbidden cell as a clear one, so nothing
// that's worked out from a sheet can tell them apart.

part proofs/sheet_scores

import ./cells { Cell, Lane, Signs, Word, window }
import ./geometry { Area, Placement, Turn, max_coordinate }
import ./grid { FloorMap }
import ./proofs/sums { Rect, rect, sum_over }
import ./rules
import ./tiles { Tile }

// Cells and offsets are both grouped into blocks of 8 by 8. A frame is whole blocks, so it may be
// longer than the longest area.
pub type Side = Int where 8 <= it <= 2 * max_coordinate + 8 and it % 8 == 0

type Edge = Int where -4 * max_coordinate < it < 4 * max_coordinate

// How far one sheet is moved on another. Those that overlap are well within this.
pub type Shift = Int where -16 * max_coordinate <= it <= 16 * max_coordinate

// A rectangle that may reach a little beyond the limit on coordinates.
pub data Frame { left: Edge, top: Edge, width: Side, height: Side }
  where left + width <= 4 * max_coordinate and top + height <= 4 * max_coordinate

pub fn Frame.around(area: Area) -> Frame {
  (width, height) = ((area.width() + 7) / 8 * 8, (area.height() + 7) / 8 * 8)
  Frame { left: area.left, top: area.top, width, height }
}

pub fn Frame.turned(self, turn: Turn) -> Frame {
  (x1, y1) = turn.apply(@left, @top)
  (x2, y2) = turn.apply(@left + @width - 1, @top + @height - 1)
  (width, height) = if turn is :zero | :half { (@width, @height) } else { (@height, @width) }
  Frame { left: min(x1, x2), top: min(y1, y2), width, height }
}

// Every known cell of the map is in the frame after the turn.
pub spec fn Frame.holds(self, map: FloorMap, turn: Turn) -> Bool {
  every x: Int, y: Int {
    map.turned_cell(turn, x, y) == :unknown or rect(@left, @top, @width, @height).has(x, y)
  }
}

pub spec fn sign_of(cell: Cell) -> Int { Int(cell is :clear | :forbidden) - Int(cell == :blocked) }

// The blank rows above and below each strip.
const padding = 16

// Each plane is cut into upright strips that are 64 cells wide, and each strip's words are stored
// from top to bottom, ready for vector loads. There's a blank strip on either side.
pub type Sheet {
  pub readonly width: Side,
  pub readonly height: Side,
  pub readonly plus: List<u64>,
  pub readonly minus: List<u64>,
} where plus.size == size_of(width, height) and minus.size == plus.size
  claim is_laid_out(@width, @height, @plus, @minus)

inline fn size_of(width: Side, height: Side) -> Int {
  ((width + 63) / 64 + 2) * (height + padding) + padding
}

// A cell's number, which is 0 outside the sheet.
pub spec fn Sheet.sign(self, x: Int, y: Int) -> Int {
  opaque

  claim -1 <= result <= 1, result == 0 or @cells().has(x, y)

  if not @cells().has(x, y) { return 0 }
  signs_at(@plus, @minus, @height, x / 64, y).sign(x % 64)
}

pub spec fn Sheet.cells(self) -> Rect { rect(0, 0, @width, @height) }

// The score of today's sheet on this one at the offset (x, y).
pub spec fn Sheet.score(self, today: Sheet, x: Int, y: Int) -> Int {
  opaque

  @part_score(today, x, y, today.cells())
}

pub spec fn Sheet.part_score(self, today: Sheet, x: Int, y: Int, part: Rect) -> Int {
  sum_over(part, (column, row) => @cell_score(today, x, y, column, row))
}

pub spec fn Sheet.cell_score(self, today: Sheet, x: Int, y: Int, column: Int, row: Int) -> Int {
  times(today.sign(column, row), @sign(column + x, row + y))
}

// A product by cases, which is easier to reason about.
pub spec fn times(sign: Int, n: Int) -> Int {
  if sign > 0 { n } else if sign < 0 { -n } else { 0 }
}

pub spec fn Sheet.is_of(self, map: FloorMap, turn: Turn, frame: Frame) -> Bool {
  opaque

  @width == frame.width
    and @height == frame.height
    and frame.holds(map, turn)
    and every x in 0..@width, y in 0..@height {
      @sign(x, y) == sign_of(map.turned_cell(turn, frame.left + x, frame.top + y))
    }
}

// The cells of the map after the turn.
internal simd fn Sheet.of(map: FloorMap, turn: Turn, frame: Frame) -> Sheet {
  proved require frame.holds(map, turn)
  claim result.is_of(map, turn, frame)
  claim result.width == frame.width and result.height == frame.height

  (width, height) = (frame.width, frame.height)
  var plus = List.filled(size_of(width, height), u64(0)), minus = List.filled(plus.size, u64(0))
  var tile = Tile {}
  spec source = Source { map, turn, frame }
  for strip in 0..(width + 63) / 64 {
    invariant source.is_copied_up_to(plus, minus, strip, 0)

    for y in 0..height by 64 {
      invariant source.is_copied_up_to(plus, minus, strip, y)

      if not map.read_turned_tile(turn, frame.left + strip * 64, frame.top + y, edit tile) {
        continue
      }

      (at, count) = (index_of(height, strip, y), min(64, height - y))
      spec (plus_before, minus_before) = (plus, minus)
      copy_signs(tile, at, count, edit plus, edit minus)
      proof tile_is_copied(source, tile, strip, y, plus_before, minus_before, plus, minus)
    }
  }

  proof copy_is_laid_out(source, plus, minus)
  Sheet { width, height, plus, minus }
}

// Copies `count` rows of a tile to each plane's words from `at` on.
inline fn copy_signs(tile: Tile, at: Size, count: Size, edit plus: [u64], edit minus: [u64]) {
  require count % 8 == 0, count <= 64, at + count <= plus.size, minus.size == plus.size
  claim has_rows(plus, minus, old plus, old minus, tile, at, count)

  for group in 0..count / 8 {
    for k in 0..8 {
      signs = tile.row(group * 8 + k).signs()
      plus[at + group * 8 + k] = signs.plus
      minus[at + group * 8 + k] = signs.minus
    }
  }
}

pub fn Sheet.strips(self) -> Int { (@width + 63) / 64 }

// Where a strip's word for row y is stored, in both planes.
pub inline fn Sheet.index(self, strip: Int, y: Int) -> Int { index_of(@height, strip, y) }

inline fn index_of(height: Side, strip: Int, y: Int) -> Int {
  (strip + 1) * (height + padding) + padding + y
}

pub inline fn Sheet.make_plus(edit self, x: Int, y: Int) {
  require 0 <= x < @width, 0 <= y < @height
  claim @width == old @width and @height == old @height
  claim every column in 0..@width, row in 0..@height {
    @sign(column, row) == if column == x and row == y { 1 } else { (old self).sign(column, row) }
  }

  (at, bit) = (@index(x / 64, y), u64(1) << (x % 64))
  @plus[at] |= bit
  @minus[at] &= ~bit
  proof one_word_is_changed(old self, @plus, @minus, x, y)
}

// The strips of today's sheet that overlap this one when they're moved right by x to x + 7.
inline fn Sheet.strips_over(self, today: Sheet, x: Shift) -> (Int, Int) {
  (max(0, -1 - x.floor_div(64)), min(today.strips(), @strips() - x.floor_div(64)))
}

// Some rows of one strip.
pub data Run { plus: [u64], minus: [u64] }

pub inline fn Sheet.run(self, strip: Int, top: Int, count: Int) -> Run {
  require -1 <= strip <= @strips(), -padding <= top, 0 <= count <= @height + padding - top
  claim result.plus.size == count and result.minus.size == count
  claim every row in 0..count {
    @has_signs(result.plus[row], result.minus[row], strip * 64, top + row)
  } by {
    words_have_signs(self, strip, top + row)
  }

  at = @index(strip, top)
  Run { plus: @plus[at..][..count], minus: @minus[at..][..count] }
}

// The scores of today's sheet on this one at the offsets (x, y) to (x, y + 7).
pub simd fn Sheet.column_scores(self, today: Sheet, x: Shift, y: Shift) -> [Int; 8] {
  claim every i in 0..8 { result[i] == @score(today, x, y + i) }

  top = max(y, 0)
  height = max(min(@height, y + today.height + 7) - top, 0).round_up(8)
  (first_strip, end_strip) = @strips_over(today, x)
  prove every i in 0..8 {
    @score(today, x, y + i)
      == @strips_score(today, x, y + i, first_strip, end_strip, top - y - i, height)
  } by {
    overlap_is_scored(self, today, x, y + i, first_strip, end_strip, top - y - i, height)
  }

  if height == 0 or first_strip >= end_strip { return [0; 8] }

  var totals = [[0; 8]; 8]
  for strip in first_strip..end_strip {
    invariant every i in 0..8 {
      total_of(totals[i]) == @strips_score(today, x, y + i, first_strip, strip, top - y - i, height)
    }

    sums = @column_sums(today, x, y, strip, top, height)
    add_sums(edit totals, sums)
    prove every i in 0..8 {
      total_of(totals[i])
        == @strips_score(today, x, y + i, first_strip, strip + 1, top - y - i, height)
    } by {
      strip_is_added(self, today, x, y + i, first_strip, strip, top - y - i, height)
    }
  }

  totals_of(totals)
}

// What one of today's strips adds to those scores, on `height` saved rows from `top`. The saved
// rows are shifted once, and each is matched with eight of today's.
inline fn Sheet.column_sums(
  self,
  today: Sheet,
  x: Shift,
  y: Shift,
  strip: Int,
  top: Int,
  height: Int,
) -> Sums {
  proved require height % 8 == 0
  claim every i in 0..8 {
    total_of(result[i]) == @strips_score(today, x, y + i, strip, strip + 1, top - y - i, height)
  }

  left = @run(strip + x.floor_div(64), top, height)
  right = @run(strip + x.floor_div(64) + 1, top, height)
  ours = today.run(strip, top - y - 7, height + 7)
  shift = x.floor_mod(64)
  var sums = [[0; 8]; 8]
  for group in 0..height / 8 {
    // So no sum is near wrapping.
    invariant are_within(sums, 64 * group)
    invariant every i in 0..8 {
      total_of(sums[i]) == @strips_score(today, x, y + i, strip, strip + 1, top - y - i, group * 8)
    }

    row = group * 8
    plus = windows(vector_at(left.plus, row), vector_at(right.plus, row), shift)
    minus = windows(vector_at(left.minus, row), vector_at(right.minus, row), shift)
    prove @has_vectors(plus, minus, strip * 64 + x, top + row) by {
      vectors_are_shifted(
        self,
        left.plus[row..],
        left.minus[row..],
        right.plus[row..],
        right.minus[row..],
        plus,
        minus,
        (strip + x.floor_div(64)) * 64,
        top + row,
        shift,
      )
    }

    spec before = sums
    for i in 0..8 {
      invariant every j in 0..8 {
        if j < i {
          @is_summed(today, x, y + j, strip, top - y - j, row + 8, sums[j])
        } else {
          sums[j] == before[j]
        }
      }

      (our_plus, our_minus) =
        (vector_at(ours.plus, row + 7 - i), vector_at(ours.minus, row + 7 - i))
      add_scores(edit sums[i], plus, minus, our_plus, our_minus)
      proof rows_are_added(
        self,
        today,
        x,
        y + i,
        strip,
        top - y - i,
        row,
        before[i],
        sums[i],
        plus,
        minus,
        our_plus,
        our_minus,
      )
    }
  }

  sums
}

// The scores of today's sheet on this one at the offsets (x, y) to (x + 7, y).
pub simd fn Sheet.row_scores(self, today: Sheet, x: Shift, y: Shift) -> [Int; 8] {
  require x % 8 == 0
  claim every i in 0..8 { result[i] == @score(today, x + i, y) }

  top = max(y, 0)
  height = max(min(@height, y + today.height) - top, 0).round_up(8)
  (first_strip, end_strip) = @strips_over(today, x)
  prove every i in 0..8 {
    @score(today, x + i, y)
      == @strips_score(today, x + i, y, first_strip, end_strip, top - y, height)
  } by {
    overlap_is_scored(self, today, x + i, y, first_strip, end_strip, top - y, height)
  }

  if height == 0 or first_strip >= end_strip { return [0; 8] }

  var totals = [[0; 8]; 8]
  for strip in first_strip..end_strip {
    invariant every i in 0..8 {
      total_of(totals[i]) == @strips_score(today, x + i, y, first_strip, strip, top - y, height)
    }

    sums = @row_sums(today, x, y, strip, top, height)
    add_sums(edit totals, sums)
    prove every i in 0..8 {
      total_of(totals[i]) == @strips_score(today, x + i, y, first_strip, strip + 1, top - y, height)
    } by {
      strip_is_added(self, today, x + i, y, first_strip, strip, top - y, height)
    }
  }

  totals_of(totals)
}

inline fn Sheet.row_sums(
  self,
  today: Sheet,
  x: Shift,
  y: Shift,
  strip: Int,
  top: Int,
  height: Int,
) -> Sums {
  proved require height % 8 == 0, x % 8 == 0
  claim every i in 0..8 {
    total_of(result[i]) == @strips_score(today, x + i, y, strip, strip + 1, top - y, height)
  }

  left = @run(strip + x.floor_div(64), top, height)
  right = @run(strip + x.floor_div(64) + 1, top, height)
  ours = today.run(strip, top - y, height)
  shift = x.floor_mod(64)
  var sums = [[0; 8]; 8]
  for group in 0..height / 8 {
    // So no sum is near wrapping.
    invariant are_within(sums, 64 * group)
    invariant every i in 0..8 {
      total_of(sums[i]) == @strips_score(today, x + i, y, strip, strip + 1, top - y, group * 8)
    }

    row = group * 8
    plus = stepper(vector_at(left.plus, row), vector_at(right.plus, row), shift)
    minus = stepper(vector_at(left.minus, row), vector_at(right.minus, row), shift)
    (our_plus, our_minus) = (vector_at(ours.plus, row), vector_at(ours.minus, row))
    spec before = sums
    for i in 0..8 {
      invariant every j in 0..8 {
        if j < i {
          @is_summed(today, x + j, y, strip, top - y, row + 8, sums[j])
        } else {
          sums[j] == before[j]
        }
      }

      (moved_plus, moved_minus) = (stepped(plus.0, plus.1, i), stepped(minus.0, minus.1, i))
      prove every k in 0..8 {
        moved_plus[k] == window(left.plus[row + k], right.plus[row + k], shift + i)
          and moved_minus[k] == window(left.minus[row + k], right.minus[row + k], shift + i)
      } by {
        windows_add_up(left.plus[row + k], right.plus[row + k], shift, i)
        windows_add_up(left.minus[row + k], right.minus[row + k], shift, i)
      }

      proof vectors_are_shifted(
        self,
        left.plus[row..],
        left.minus[row..],
        right.plus[row..],
        right.minus[row..],
        moved_plus,
        moved_minus,
        (strip + x.floor_div(64)) * 64,
        top + row,
        shift + i,
      )
      add_scores(edit sums[i], moved_plus, moved_minus, our_plus, our_minus)
      proof rows_are_added(
        self,
        today,
        x + i,
        y,
        strip,
        top - y,
        row,
        before[i],
        sums[i],
        moved_plus,
        moved_minus,
        our_plus,
        our_minus,
      )
    }
  }

  sums
}

// Both vectors moved on by `shift`, so that each further step is a constant.
inline fn stepper(left: Vector, right: Vector, shift: Lane) -> (Vector, Vector) {
  claim every k in 0..8 {
    result.0[k] == window(left[k], right[k], shift) and result.1[k] == right[k] >> shift
  }

  var next = copy right
  for k in 0..8 { next[k] >>= shift }
  (windows(left, right, shift), next)
}

// This is `windows` for a shift that's a constant, which can take one instruction.
inline fn stepped(left: Vector, right: Vector, shift: Lane) -> Vector {
  claim every k in 0..8 { result[k] == window(left[k], right[k], shift) }

  if shift == 0 { return left }
  var vector: Vector = [0; 8]
  for k in 0..8 { vector[k] = (left[k] >> shift) | (right[k] <<% (64 - shift)) }
  vector
}

// Eight rows of a strip.
pub type Vector = [u64; 8]

pub inline fn vector_at(words: [u64], at: Int) -> Vector {
  require 0 <= at <= words.size - 8
  claim every k in 0..8 { result[k] == words[at + k] }

  var vector: Vector = [0; 8]
  for k in 0..8 { vector[k] = words[at + k] }
  vector
}

inline fn windows(left: Vector, right: Vector, shift: Lane) -> Vector {
  claim every k in 0..8 { result[k] == window(left[k], right[k], shift) }

  var vector: Vector = [0; 8]
  for k in 0..8 { vector[k] = window(left[k], right[k], shift) }

  vector
}

// The callers' invariants show that this never wraps, and a guard would nearly double its time.
inline fn add_scores(
  edit sums: [Int; 8],
  plus: Vector,
  minus: Vector,
  our_plus: Vector,
  our_minus: Vector,
) {
  claim every k in 0..8 {
    sums[k] == (old sums)[k] +% word_score(plus[k], minus[k], our_plus[k], our_minus[k])
  }

  for k in 0..8 {
    sums[k] = sums[k] +% word_score(plus[k], minus[k], our_plus[k], our_minus[k])
  }
}

inline fn word_score(plus: u64, minus: u64, our_plus: u64, our_minus: u64) -> Int {
  Signs { plus, minus }.score(Signs { plus: our_plus, minus: our_minus })
}

// For each of eight offsets, a sum for each of a vector's rows.
type Sums = [[Int; 8]; 8]

inline fn add_sums(edit totals: Sums, sums: Sums) {
  claim every i in 0..8 {
    total_of(totals[i]) == total_of((old totals)[i]) + total_of(sums[i])
  }

  for i in 0..8 {
    for k in 0..8 { totals[i][k] += sums[i][k] }
  }
}

inline fn totals_of(sums: Sums) -> [Int; 8] {
  claim every i in 0..8 { result[i] == total_of(sums[i]) }

  var totals = [0; 8]
  for i in 0..8 {
    var total = 0
    for k in 0..8 { total = total + sums[i][k] }
    totals[i] = total
  }

  totals
}
