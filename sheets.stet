// The known part of a map, turned and laid out for the search, and the scores of one such sheet on
// another. A sheet's top left cell is (0, 0).

import ./cells { Signs, Word, window }
import ./geometry { Area, Turn }
import ./grid { FloorMap }
import ./tiles { Tile }

// The side of a block. Cells and offsets are both grouped into square blocks.
pub const block_side = 8

// A rectangle of whole blocks, which may reach a little beyond the limit on coordinates.
pub data Frame { left: Int, top: Int, width: Size, height: Size }

pub fn Frame.around(area: Area) -> Frame {
  (width, height) = (area.width().round_up(block_side), area.height().round_up(block_side))
  Frame { left: area.left, top: area.top, width, height }
}

pub fn Frame.turned(self, turn: Turn) -> Frame {
  (x1, y1) = turn.apply(@left, @top)
  (x2, y2) = turn.apply(@left + @width - 1, @top + @height - 1)
  Frame {
    left: min(x1, x2),
    top: min(y1, y2),
    width: (x2 - x1).abs() + 1,
    height: (y2 - y1).abs() + 1,
  }
}

// A placement's score is the sum of its scores on these two layers.
pub type Layer = floor | no_go

inline fn signs_on(layer: Layer, word: Word) -> Signs {
  if layer is :floor { word.floor_signs() } else { word.no_go_signs() }
}

// The blank rows above and below each strip.
const margin = 16

// Each plane is cut into upright strips that are 64 cells wide, and each strip's words are stored
// from top to bottom, ready for vector loads. There's a blank strip on either side.
pub type Sheet {
  pub readonly width: Size,
  pub readonly height: Size,
  pub readonly plus: List<u64>,
  pub readonly minus: List<u64>,
}

// The cells of the map that are in `frame` after the turn.
pub simd fn Sheet.of(map: FloorMap, turn: Turn, frame: Frame, layer: Layer) -> Sheet {
  size = (frame.width.ceil_div(64) + 2) * (frame.height + margin) + margin
  var sheet = Sheet {
    width: frame.width,
    height: frame.height,
    plus: List.filled(size, u64(0)),
    minus: List.filled(size, u64(0)),
  }

  var tile = Tile {}
  for strip in 0..sheet.strips() {
    for y in 0..frame.height by 64 {
      if not map.read_turned_tile(turn, frame.left + strip * 64, frame.top + y, edit tile) {
        continue
      }

      (at, count) = (sheet.index(strip, y), min(64, frame.height - y))
      edit plus = sheet.plus[at..at + count]
      edit minus = sheet.minus[at..at + count]
      for row in 0..count by 8 {
        for k in 0..8 {
          signs = signs_on(layer, tile.row(row + k))
          plus[row + k] = signs.plus
          minus[row + k] = signs.minus
        }
      }
    }
  }

  sheet
}

pub fn Sheet.strips(self) -> Int { @width.ceil_div(64) }

// Where a strip's word for row y is stored, in both planes.
pub inline fn Sheet.index(self, strip: Int, y: Int) -> Int {
  (strip + 1) * (@height + margin) + margin + y
}

pub inline fn Sheet.make_plus(edit self, x: Int, y: Int) {
  require 0 <= x < @width, 0 <= y < @height

  (at, bit) = (@index(x / 64, y), u64(1) << (x % 64))
  @plus[at] |= bit
  @minus[at] &= ~bit
}

// The strips of today's sheet that overlap this one when they're moved right by x to x + 7.
inline fn Sheet.strips_over(self, today: Sheet, x: Int) -> (Int, Int) {
  (max(0, -1 - x.floor_div(64)), min(today.strips(), @strips() - x.floor_div(64)))
}

// The scores of today's sheet on this one at the offsets (x, y) to (x, y + 7).
pub simd fn Sheet.column_scores(self, today: Sheet, x: Int, y: Int) -> [Int; 8] {
  var totals = [[0; 8]; 8]
  top = max(y, 0)
  height = (min(@height, y + today.height + 7) - top).round_up(8)
  if height <= 0 { return [0; 8] }

  // The saved rows are shifted once, and each is matched with eight of today's.
  (first_strip, end_strip) = @strips_over(today, x)
  shift = x.floor_mod(64)
  for strip in first_strip..end_strip {
    left = @index(strip + x.floor_div(64), top)
    right = @index(strip + x.floor_div(64) + 1, top)
    (left_plus, right_plus) = (@plus[left..][..height], @plus[right..][..height])
    (left_minus, right_minus) = (@minus[left..][..height], @minus[right..][..height])
    ours = today.index(strip, top - y - 7)
    (our_plus, our_minus) = (today.plus[ours..][..height + 7], today.minus[ours..][..height + 7])
    var sums = [[0; 8]; 8]
    for row in 0..height - 7 by 8 {
      // So no sum is near wrapping.
      invariant every i in 0..8, k in 0..8 { -8 * row <= sums[i][k] <= 8 * row }

      plus = windows(vector_at(left_plus, row), vector_at(right_plus, row), shift)
      minus = windows(vector_at(left_minus, row), vector_at(right_minus, row), shift)
      for down in 0..8 {
        at = row + 7 - down
        add_scores(edit sums[down], plus, minus, vector_at(our_plus, at), vector_at(our_minus, at))
      }
    }

    for i in 0..8 {
      for k in 0..8 { totals[i][k] += sums[i][k] }
    }
  }

  totals_of(totals)
}

// The scores of today's sheet on this one at the offsets (x, y) to (x + 7, y).
pub simd fn Sheet.row_scores(self, today: Sheet, x: Int, y: Int) -> [Int; 8] {
  require x % 8 == 0

  var totals = [[0; 8]; 8]
  top = max(y, 0)
  height = (min(@height, y + today.height) - top).round_up(8)
  if height <= 0 { return [0; 8] }

  (first_strip, end_strip) = @strips_over(today, x)
  shift = x.floor_mod(64)
  for strip in first_strip..end_strip {
    left = @index(strip + x.floor_div(64), top)
    right = @index(strip + x.floor_div(64) + 1, top)
    (left_plus, right_plus) = (@plus[left..][..height], @plus[right..][..height])
    (left_minus, right_minus) = (@minus[left..][..height], @minus[right..][..height])
    ours = today.index(strip, top - y)
    (our_plus, our_minus) = (today.plus[ours..][..height], today.minus[ours..][..height])
    var sums = [[0; 8]; 8]
    for row in 0..height - 7 by 8 {
      // So no sum is near wrapping.
      invariant every i in 0..8, k in 0..8 { -8 * row <= sums[i][k] <= 8 * row }

      var next_plus = vector_at(right_plus, row), next_minus = vector_at(right_minus, row)
      plus = windows(vector_at(left_plus, row), next_plus, shift)
      minus = windows(vector_at(left_minus, row), next_minus, shift)
      for k in 0..8 { next_plus[k] >>= shift }
      for k in 0..8 { next_minus[k] >>= shift }
      for step in 0..8 {
        add_scores(
          edit sums[step],
          stepped(plus, next_plus, step),
          stepped(minus, next_minus, step),
          vector_at(our_plus, row),
          vector_at(our_minus, row),
        )
      }
    }

    for i in 0..8 {
      for k in 0..8 { totals[i][k] += sums[i][k] }
    }
  }

  totals_of(totals)
}

// This is `windows` for a shift that's a constant, which can take one instruction.
inline fn stepped(left: Vector, right: Vector, shift: Int) -> Vector {
  require 0 <= shift < 64

  if shift == 0 { return left }
  var vector: Vector = [0; 8]
  for k in 0..8 { vector[k] = (left[k] >> shift) | (right[k] <<% (64 - shift)) }
  vector
}

// Eight rows of a strip.
pub type Vector = [u64; 8]

pub inline fn vector_at(words: [u64], at: Int) -> Vector {
  require 0 <= at <= words.size - 8

  var vector: Vector = [0; 8]
  for k in 0..8 { vector[k] = words[at + k] }
  vector
}

inline fn windows(left: Vector, right: Vector, shift: Int) -> Vector {
  require 0 <= shift < 64

  var vector: Vector = [0; 8]
  for k in 0..8 { vector[k] = window(left[k], right[k], shift) }

  vector
}

// The callers' invariants show that this never wraps, and a guard would nearly double its time.
inline fn add_scores(
  edit sums: [Int; 8],
  plus: Vector,
  minus: Vector,
  our_plus: Vector,
  our_minus: Vector,
) {
  for k in 0..8 {
    saved = Signs { plus: plus[k], minus: minus[k] }
    sums[k] = sums[k] +% saved.score(Signs { plus: our_plus[k], minus: our_minus[k] })
  }
}

inline fn totals_of(sums: [[Int; 8]; 8]) -> [Int; 8] {
  var totals = [0; 8]
  for i in 0..8 {
    var total = 0
    for k in 0..8 { total = total + sums[i][k] }
    totals[i] = total
  }

  totals
}
