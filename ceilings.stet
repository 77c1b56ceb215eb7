// Works out scores that no placement in a square of offsets can exceed, for 8 by 8 squares at once.
//
// Each of today's cells that's clear or blocked scores at most 1. Call a saved cell's weight 0 if
// it's clear, 2 if it's blocked, and otherwise 1. Then a clear cell loses the weight that it lands
// on, and a blocked one loses 2 less that weight. So wherever in the square the offset is:
// - A saved square costs its weight, less 2 for each of today's cells on it that isn't clear.
// - One of today's squares costs 2 for each blocked cell, less the weight that it lands on.
// Summaries' peaks give the most that either could be let off. No cost is below 0, so any may be
// left out or rounded down, and the ceiling is still a ceiling.

part proofs/reliefs

import masks
import ./geometry { Turn }
import ./ground { place, store }
import ./proofs/tables { byte_at, index_of }
import ./summaries { Grain, Summary }

// The ceilings of 8 by 8 squares of offsets, column by column.
pub type Patch = [[Int; 8]; 8]

// Costs are left out beyond this many squares, so that places and indexes fit their lanes.
const max_squares = 8192

type Squares = Int where 0 <= it <= max_squares

// Coarse costs are halved, so that a few of them add up within a byte.
inline fn unit_shift(grain: Grain) -> Int { Int(grain == :coarse) }

inline fn cells_in(grain: Grain) -> u8 {
  if grain == :coarse { 64 } else { 16 }
}

// The blank squares before each row, and above the first.
const border = 12

// The saved map's side of the costs. In each table, every square starts a run of 8 bytes that has
// it and the seven below it, and those are stored from left to right. So a patch is one vector.
pub type Relief {
  pub readonly saved: ProofOnly<Summary>,
  grain: Grain,
  width: Squares,
  height: Squares,
  weights: List<u8>,

  // The weight of the 2 by 2 squares from here on.
  weights_of_four: List<u8>,

  // How far the most weight that one of today's squares could land on is from a blocked square's.
  openness: List<u8>,
}
  claim @grain == @saved.grain and @width == width_of(@saved) and @height == height_of(@saved)
  claim is_table(@weights, @saved, :weights) and is_table(@openness, @saved, :openness)
  claim is_table(@weights_of_four, @saved, :weights_of_four)

// The bytes in a row of a table.
inline fn pitch_of(width: Squares) -> Size { (width + border) * 8 }

pub simd fn Relief.of(saved: Summary) -> Relief {
  claim result.saved == saved

  (width, height) = (min(saved.blocked.width, max_squares), min(saved.blocked.height, max_squares))
  pitch = pitch_of(width)
  var weights = List.filled(pitch * (height + border + 2), u8(0))
  var openness = List.filled(weights.size, u8(0))
  var row = List.filled((width + 1).round_up(64), u8(0))
  for y in reverse -8..height {
    invariant row.size == (width + 1).round_up(64)
    invariant is_table(weights, saved, :weights) and is_table(openness, saved, :openness)

    spec (weights_before, openness_before) = (weights, openness)
    at = (y + border) * pitch + border * 8
    find_weights(saved, width, y, edit row)
    stack(row, (width + 7) / 8, at, pitch, edit weights)
    proof row_is_stacked(weights, weights_before, saved, :weights, row, (width + 7) / 8, 0, y)
    find_openness(saved, width, y, edit row)
    stack(row, width / 8 + 1, at - 8, pitch, edit openness)
    proof row_is_stacked(openness, openness_before, saved, :openness, row, width / 8 + 1, -1, y)
  }

  weights_of_four = sums_of_four(weights, pitch)
  proof fours_are_a_table(weights_of_four, weights, saved)
  Relief {
    saved: proof_only(saved),
    grain: saved.grain,
    width,
    height,
    weights,
    weights_of_four,
    openness,
  }
}

inline fn find_weights(saved: Summary, width: Squares, y: Int, edit row: [u8]) {
  proved require width == width_of(saved), y < height_of(saved)
  claim every x in 0..row.size { row[x] <= entry(saved, :weights, x, y) }

  for x in 0..if y >= 0 { width } else { 0 } by 64 {
    invariant every i in 0..min(x, width) { row[i] <= entry(saved, :weights, i, y) }

    (not_clear, blocked) = (saved.not_clear.vector(x, y), saved.blocked.vector(x, y))
    var weights = [u8(0); 64]
    for k in 0..64 {
      weights[k] = not_clear[k].saturating_add(blocked[k]) >> unit_shift(saved.grain)
    }

    store(weights, x, edit row)
  }

  row[if y >= 0 { width } else { 0 }..].fill(0)
}

// The row starts one square to the left of the sheet.
inline fn find_openness(saved: Summary, width: Squares, y: Int, edit row: [u8]) {
  proved require width == width_of(saved), y < height_of(saved)
  claim every x in 0..row.size { row[x] <= entry(saved, :openness, x - 1, y) }

  full = 2 * cells_in(saved.grain)
  for x in 0..if y >= -1 { width + 1 } else { 0 } by 64 {
    invariant every i in 0..min(x, width + 1) { row[i] <= entry(saved, :openness, i - 1, y) }

    peaks = saved.peaks.vector(x, y + 1)
    var open = [u8(0); 64]
    for k in 0..64 {
      open[k] = full.saturating_sub(peaks[k]) >> unit_shift(saved.grain)
    }

    store(open, x, edit row)
  }

  row[if y >= -1 { width + 1 } else { 0 }..].fill(0)
}

// Starts runs from `at` on. Each has a byte of `row`, on top of the first seven of the run below
// it.
inline fn stack(row: [u8], groups: Squares, at: Size, pitch: Size, edit table: [u8]) {
  require groups * 8 <= row.size, groups * 64 <= pitch, at + pitch + groups * 64 <= table.size
  claim is_stacked(table, old table, row, at, pitch, groups * 8)

  for group in 0..groups {
    invariant is_stacked(table, old table, row, at, pitch, group * 8)

    spec before = table
    (tops, rest) = (row[group * 8..][..8], table[at + pitch + group * 64..][..64])
    var stacked = [u64(0); 8]
    for k in 0..8 { stacked[k] = (rest.load_le64(k * 8) <<% 8) | u64(tops[k]) }
    prove every i in 0..64 {
      byte_in(stacked[i / 8], i % 8) == if i % 8 == 0 { tops[i / 8] } else { rest[i - 1] }
    } by {
      run_is_stacked(rest, i / 8 * 8, tops[i / 8], i % 8)
    }

    store_words(stacked, at + group * 64, edit table)
  }
}

inline fn store_words(words: [u64; 8], at: Size, edit table: [u8]) {
  require at + 64 <= table.size
  claim has_words(table, old table, words, at, 8)

  for k in 0..8 {
    invariant has_words(table, old table, words, at, k)

    store_word(words[k], at + k * 8, edit table)
  }
}

inline fn store_word(word: u64, at: Size, edit table: [u8]) {
  require at + 8 <= table.size
  claim every i in 0..table.size {
    table[i] == if at <= i < at + 8 { byte_in(word, i - at) } else { (old table)[i] }
  }

  table.store_le64(at, word)
}

inline fn sums_of_four(weights: [u8], pitch: Size) -> List<u8> {
  claim are_fours(result, weights, pitch)

  var sums = List.filled(weights.size, u8(0))
  for at in 0..weights.size - pitch - 71 by 64 {
    invariant are_fours(sums, weights, pitch)

    (upper, lower) = (weights[at..][..72], weights[at + pitch..][..72])
    var fours = [u8(0); 64]
    for k in 0..64 {
      fours[k] =
        upper[k].saturating_add(upper[k + 8]).saturating_add(lower[k].saturating_add(lower[k + 8]))
    }

    store(fours, at, edit sums)
  }

  sums
}

// Places in one of a relief's tables, and how much of what's there each is let off. A turn mirrors
// a place between 0 and `right`, or 0 and `bottom`.
type Probes { right: Int, bottom: Int, places: List<u32> = [], allowances: List<u8> = [] }

const group_size = 16

// Adds a probe for each bit of `chosen`, whose lowest is for the place (x, y).
inline fn Probes.add(edit self, chosen: u64, x: Int, y: Int, allowances: [u8; 64]) {
  (first, start, count) = (place(x, y), @places.size, chosen.count_ones())
  @places.grow_by(count, 0)
  @allowances.grow_by(count, 0)
  edit new_places = @places[start..][..count]
  edit new_allowances = @allowances[start..][..count]
  var left = chosen
  for i in 0..count {
    k = left.trailing_zeros() & 63
    (new_places[i], new_allowances[i]) = (first + u32(k), allowances[k])
    left = masks.clear_first_set_bit(left)
  }
}

fn Probes.fill_last_group(edit self) {
  size = @places.size.round_up(group_size)
  @places.grow_to(size, 0)
  @allowances.grow_to(size, u8.max_value())
}

// Today's side of the costs. It leaves out the squares that would seldom cost anything.
pub type Stencil { weights: Probes, weights_of_four: Probes, openness: Probes }

pub simd fn Stencil.of(today: Summary) -> Stencil {
  (width, height, side) = (today.blocked.width, today.blocked.height, today.grain.side)
  (cells, scale) = (u8(side * side), u8(2) >> unit_shift(today.grain))

  // With `few` cells that aren't clear, a window is open floor. With `many`, it isn't worth a
  // probe.
  (few, many) = if today.grain == :coarse { (u8(4), u8(40)) } else { (u8(2), u8(6)) }
  var weights = Probes { right: width, bottom: height }
  var weights_of_four = Probes { right: width - 1, bottom: height - 1 }
  var openness = Probes { right: width - 1, bottom: height - 1 }
  for y in 0..min(height, max_squares) by 2 {
    for x in 0..min(width, max_squares) by 64 {
      inside = u64.max_value() >> max(x + 64 - width, 0)
      (upper, lower) = (today.peaks.vector(x, y), today.peaks.vector(x, y + 1))

      // Four squares of open floor take one probe.
      pairs = first_of_pairs(masks.bitmask_x64(k => max(upper[k], lower[k]) <= few) & inside)
      var columns = [u8(0); 64], allowances = [u8(0); 64]
      for k in 0..64 { columns[k] = (upper[k] + lower[k]) * scale }
      for k in 0..64 {
        allowances[k] = columns[k].saturating_add(columns[(k + 1) % 64])
      }

      weights_of_four.add(pairs, x, y, allowances)

      for row in y..min(y + 2, height) {
        (not_clear, blocked) = (today.peaks.vector(x, row), today.blocked.vector(x, row))
        for k in 0..64 { allowances[k] = not_clear[k] * scale }
        singles = masks.bitmask_x64(k => not_clear[k] < many) & inside & ~(pairs | (pairs <<% 1))
        weights.add(singles, x, row, allowances)
        for k in 0..64 { allowances[k] = (cells - blocked[k]) * scale }
        openness.add(masks.bitmask_x64(k => blocked[k] > 0) & inside, x, row, allowances)
      }
    }
  }

  weights.fill_last_group()
  weights_of_four.fill_last_group()
  openness.fill_last_group()
  Stencil { weights, weights_of_four, openness }
}

// Splits each run of set bits into pairs, from its lowest bit on, and returns the pairs' lower
// bits.
inline fn first_of_pairs(bits: u64) -> u64 {
  even: u64 = 0x5555_5555_5555_5555
  starts = bits & ~(bits <<% 1)
  in_even_runs = bits & ~(bits +% (starts & even))
  ((in_even_runs & even) | (bits & ~in_even_runs & ~even)) & (bits >> 1)
}

// Takes the costs off the ceilings of the patch whose top left square of offsets is (x, y). It
// stops and returns false as soon as none is above `floor`.
pub fn Relief.lower(
  self,
  today: Stencil,
  turn: Turn,
  x: Int,
  y: Int,
  floor: Int,
  edit patch: Patch,
) -> Bool {
  @lower_by(@weights_of_four, today.weights_of_four, turn, x, y, floor, edit patch)
    and @lower_by(@openness, today.openness, turn, x, y, floor, edit patch)
    and @lower_by(@weights, today.weights, turn, x, y, floor, edit patch)
}

// Works out one of a probe's coordinates in a table, from its place.
data Aim { shift: Int where 0 <= it <= 16, flip: Flip, start: Start, last: Last }

type Flip = i32 where -1 <= it <= 0
type Start = i32 where -3 * max_squares <= it <= 3 * max_squares
type Last = i32 where 0 <= it <= max_squares + border

// The coordinate comes from the place's y if `is_y`, and is mirrored if there's a `mirror`.
inline fn Aim.new(is_y: Bool, mirror: Int?, offset: Int, length: Size) -> Aim {
  start = offset + border + if mirror is some(far) { far + 1 } else { 0 }
  Aim {
    shift: if is_y { 16 } else { 0 },
    flip: if mirror is none { 0 } else { -1 },

    // From any farther, every probe would be off the table too.
    start: i32(start.clamp(-3 * max_squares, 3 * max_squares)),
    last: i32(length + border),
  }
}

// A probe that's off the table reads its blank border.
inline fn Aim.apply(self, place: u32) -> Last {
  min(max((i32((place >> @shift) & 0xffff) ^ @flip) + @start, 0), @last)
}

// After this many probes, the patch may already be ruled out.
const chunk_size = 256

simd fn Relief.lower_by(
  self,
  table: [u8],
  probes: Probes,
  turn: Turn,
  x: Int,
  y: Int,
  floor: Int,
  edit patch: Patch,
) -> Bool {
  is_swapped = turn is :quarter | :three_quarters
  (right, bottom) = if is_swapped {
    (probes.bottom, probes.right)
  } else {
    (probes.right, probes.bottom)
  }

  across = Aim.new(is_swapped, if turn is :quarter | :half { right } else { none }, x, @width)
  down =
    Aim.new(not is_swapped, if turn is :half | :three_quarters { bottom } else { none }, y, @height)
  (shift, pitch) = (unit_shift(@grain), i32(pitch_of(@width)))
  var starts = [u32(0); chunk_size]
  for first in 0..probes.places.size by chunk_size {
    end = min(first + chunk_size, probes.places.size)
    places = probes.places[first..end]
    for group in 0..places.size / group_size {
      for k in 0..group_size {
        at = places[group * group_size + k]
        starts[group * group_size + k] = u32(down.apply(at) * pitch + across.apply(at) * 8)
      }
    }

    costs = costs_at(table, starts[..places.size], probes.allowances[first..end])
    for column in 0..8 {
      for k in 0..8 {
        patch[column][k] = patch[column][k] - (Int(costs[column * 8 + k]) << shift)
      }
    }

    if highest(patch) <= floor { return false }
  }

  true
}

simd fn costs_at(table: [u8], starts: [u32], allowances: [u8]) -> [u16; 64] {
  require table.size >= 64, allowances.size == starts.size

  var costs = [u16(0); 64]
  for group in 0..starts.size / 8 {
    var sums = [u8(0); 64]
    for step in 0..8 {
      excess = excess_at(table, starts[group * 8 + step], allowances[group * 8 + step])
      for k in 0..64 { sums[k] = sums[k].saturating_add(excess[k]) }
    }

    for k in 0..64 { costs[k] = costs[k].saturating_add(u16(sums[k])) }
  }

  costs
}

inline fn excess_at(table: [u8], start: u32, allowance: u8) -> [u8; 64] {
  require start <= table.size - 64

  var excess = [u8(0); 64]
  for k in 0..64 { excess[k] = table[start + k].saturating_sub(allowance) }
  excess
}

pub inline fn highest(patch: Patch) -> Int {
  var most = patch[0]
  for column in 1..8 {
    for k in 0..8 { most[k] = max(most[k], patch[column][k]) }
  }

  var top = most[0]
  for k in 0..8 { top = max(top, most[k]) }
  top
}
