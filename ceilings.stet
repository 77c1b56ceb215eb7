// Works out scores that no placement in a square of offsets can exceed, for 8 by 8 squares at once.
//
// Each of today's cells that's clear or blocked scores at most 1. Call a saved cell's weight 0 if
// it's clear, 2 if it's blocked, and otherwise 1. Then a clear cell loses the weight that it lands
// on, and a blocked one loses 2 less that weight. So wherever in the square the offset is:
// - A saved square costs its weight, less 2 for each of today's cells on it that isn't clear.
// - One of today's squares costs 2 for each blocked cell, less the weight that it lands on.
// Summaries' peaks give the most that either could be let off. No cost is below 0, so any may be
// left out or rounded down, and the ceiling is still a ceiling.

part proofs/reliefs, proofs/probes, proofs/losses

import masks
import ./cells { lanes_between }
import ./geometry { Turn }
import ./places { Dimension, count_at, place, unpack, x_of, y_of }
import ./proofs/sums { Rect, sum_over }
import ./proofs/views { View, motion_of }
import ./sheets { times }
import ./proofs/tables { byte_at, index_of }
import ./summaries { Grain, Summary, marked, marks_in, square, weight_in }
import ./vectors { store }

// The ceilings of 8 by 8 squares of offsets, column by column.
pub type Ceilings = [[Int; 8]; 8]

// Costs are left out beyond this many squares, so that places and indexes fit their lanes.
const max_squares = 8192

type Squares = Int where 0 <= it <= max_squares

// Coarse costs are halved, so that a few of them add up within a byte.
inline fn unit_shift(grain: Grain) -> Int { Int(grain == :coarse) }

inline fn cells_in(grain: Grain) -> u8 {
  if grain == :coarse { 64 } else { 16 }
}

// The blank squares before each row, and above the first.
const border = 12

// The saved map's side of the costs. In each table, every square starts a run of 8 bytes that has
// it and the seven below it, and those are stored from left to right. So a patch is one vector.
pub type Relief {
  pub readonly saved: ProofOnly<Summary>,
  grain: Grain,
  width: Squares,
  height: Squares,
  weights: List<u8>,

  // The weight of the 2 by 2 squares from here on.
  weights_of_four: List<u8>,

  // How far the most weight that one of today's squares could land on is from a blocked square's.
  openness: List<u8>,
}
  claim @grain == @saved.grain and @width == width_of(@saved) and @height == height_of(@saved)
  claim is_table(@weights, @saved, :weights) and is_table(@openness, @saved, :openness)
  claim is_table(@weights_of_four, @saved, :weights_of_four)

// The bytes in a row of a table.
inline fn pitch_of(width: Squares) -> Size { (width + border) * 8 }

pub simd fn Relief.of(saved: Summary) -> Relief {
  claim result.saved == saved

  (width, height) = (min(saved.blocked.width, max_squares), min(saved.blocked.height, max_squares))
  pitch = pitch_of(width)
  var weights = List.filled(pitch * (height + border + 2), u8(0))
  var openness = List.filled(weights.size, u8(0))
  var row = List.filled((width + 1).round_up(64), u8(0))
  for y in reverse -8..height {
    spec (weights_before, openness_before) = (weights, openness)
    at = (y + border) * pitch + border * 8
    find_weights(saved, width, y, edit row)
    stack(row, (width + 7) / 8, at, pitch, edit weights)
    proof row_is_stacked(weights, weights_before, saved, :weights, row, (width + 7) / 8, 0, y)
    find_openness(saved, width, y, edit row)
    stack(row, width / 8 + 1, at - 8, pitch, edit openness)
    proof row_is_stacked(openness, openness_before, saved, :openness, row, width / 8 + 1, -1, y)
  }

  weights_of_four = sums_of_four(weights, pitch)
  proof fours_are_a_table(weights_of_four, weights, saved)
  Relief {
    saved: proof_only(saved),
    grain: saved.grain,
    width,
    height,
    weights,
    weights_of_four,
    openness,
  }
}

inline fn find_weights(saved: Summary, width: Squares, y: Int, edit row: [u8]) {
  proved require width == width_of(saved), y < height_of(saved)
  claim every x in 0..row.size { row[x] <= entry(saved, :weights, x, y) }

  for x in 0..if y >= 0 { width } else { 0 } by 64 {
    invariant every i in 0..min(x, width) { row[i] <= entry(saved, :weights, i, y) }

    (not_clear, blocked) = (saved.not_clear.vector(x, y), saved.blocked.vector(x, y))
    var weights = [u8(0); 64]
    for k in 0..64 {
      weights[k] = not_clear[k].saturating_add(blocked[k]) >> unit_shift(saved.grain)
    }

    store(weights, x, edit row)
  }

  row[if y >= 0 { width } else { 0 }..].fill(0)
}

// The row starts one square to the left of the sheet.
inline fn find_openness(saved: Summary, width: Squares, y: Int, edit row: [u8]) {
  proved require width == width_of(saved), y < height_of(saved)
  claim every x in 0..row.size { row[x] <= entry(saved, :openness, x - 1, y) }

  full = 2 * cells_in(saved.grain)
  for x in 0..if y >= -1 { width + 1 } else { 0 } by 64 {
    invariant every i in 0..min(x, width + 1) { row[i] <= entry(saved, :openness, i - 1, y) }

    peaks = saved.peaks.vector(x, y + 1)
    var open = [u8(0); 64]
    for k in 0..64 {
      open[k] = full.saturating_sub(peaks[k]) >> unit_shift(saved.grain)
    }

    store(open, x, edit row)
  }

  row[if y >= -1 { width + 1 } else { 0 }..].fill(0)
}

// Starts runs from `at` on. Each has a byte of `row`, on top of the first seven of the run below
// it.
inline fn stack(row: [u8], groups: Squares, at: Size, pitch: Size, edit table: [u8]) {
  require groups * 8 <= row.size, groups * 64 <= pitch, at + pitch + groups * 64 <= table.size
  claim is_stacked(table, old table, row, at, pitch, groups * 8)

  for group in 0..groups {
    spec before = table
    (tops, rest) = (row[group * 8..][..8], table[at + pitch + group * 64..][..64])
    var stacked = [u64(0); 8]
    for k in 0..8 { stacked[k] = (rest.load_le64(k * 8) <<% 8) | u64(tops[k]) }
    prove every i in 0..64 {
      byte_in(stacked[i / 8], i % 8) == if i % 8 == 0 { tops[i / 8] } else { rest[i - 1] }
    } by {
      run_is_stacked(rest, i / 8 * 8, tops[i / 8], i % 8)
    }

    store_words(stacked, at + group * 64, edit table)
  }
}

inline fn store_words(words: [u64; 8], at: Size, edit table: [u8]) {
  require at + 64 <= table.size
  claim has_words(table, old table, words, at, 8)

  for k in 0..8 { store_word(words[k], at + k * 8, edit table) }
}

inline fn store_word(word: u64, at: Size, edit table: [u8]) {
  require at + 8 <= table.size
  claim every i in 0..table.size {
    table[i] == if at <= i < at + 8 { byte_in(word, i - at) } else { (old table)[i] }
  }

  table.store_le64(at, word)
}

inline fn sums_of_four(weights: [u8], pitch: Size) -> List<u8> {
  claim are_fours(result, weights, pitch)

  var sums = List.filled(weights.size, u8(0))
  for at in 0..weights.size - pitch - 71 by 64 {
    (upper, lower) = (weights[at..][..72], weights[at + pitch..][..72])
    var fours = [u8(0); 64]
    for k in 0..64 {
      fours[k] =
        upper[k].saturating_add(upper[k + 8]).saturating_add(lower[k].saturating_add(lower[k + 8]))
    }

    store(fours, at, edit sums)
  }

  sums
}

// Places in one of a relief's tables, and how much of what's there each is let off. A turn mirrors
// a place between 0 and `right`, or 0 and `bottom`.
type Probes {
  right: Mirror,
  bottom: Mirror,
  places: List<u32> = [],
  allowances: List<u8> = [],

  // The rest only fill the last group.
  real_count: ProofOnly<Size> = proof_only(0),
}

type Mirror = Int where -1 <= it <= 600_000_000

const group_size = 16

// Adds a probe for each bit of `chosen`, whose lowest is for the place (x, y).
inline fn Probes.add(edit self, chosen: u64, x: Squares, y: Squares, allowances: [u8; 64]) {
  proved require @allowances.size == @places.size
  claim @right == old @right and @bottom == old @bottom
  claim @extends(old self, @places.size, chosen, x, y, allowances) and @real_count == @places.size
  claim every i: Int, j: Int {
    count_at(@places, i, j) == count_at(old @places, i, j) + Int(j == y and has_bit(chosen, i - x))
  }

  (start, count) = (@places.size, chosen.count_ones())
  @places.grow_by(count, 0)
  @allowances.grow_by(count, 0)
  var left = chosen
  for at in start..start + count {
    invariant @right == old @right and @bottom == old @bottom and @places.size == start + count
    invariant left.count_ones() == start + count - at
      and every k in 0..64 { has_bit(chosen, k) or not has_bit(left, k) }
    invariant @extends(old self, at, chosen, x, y, allowances)
    invariant every i: Int, j: Int {
      count_at(@places[..at], i, j)
        == count_at(old @places, i, j)
          + Int(j == y and has_bit(chosen, i - x) and not has_bit(left, i - x))
    }

    proof places.lowest_bit_is_cleared(left)
    k = left.trailing_zeros() & 63
    spec before = @places[..at]
    (@places[at], @allowances[at]) = (place(x + k, y), allowances[k])
    prove @places[..at + 1] == before + [place(x + k, y)]
    left = masks.clear_first_set_bit(left)
  }

  proof places.lowest_bit_is_cleared(left)
  @real_count = proof_only(@places.size)
}

fn Probes.fill_last_group(edit self) {
  proved require @allowances.size == @places.size, @real_count == @places.size
  claim @real_count == old @real_count and @places.size % group_size == 0 and @real() == old @places
  claim every today: Summary, kind: Kind {
    if (old self).are_valid(today, kind) { @are_valid(today, kind) }
  }

  size = @places.size.round_up(group_size)
  @places.grow_to(size, 0)
  @allowances.grow_to(size, u8.max_value())
}

// Today's side of the costs. It leaves out the squares that would seldom cost anything.
pub type Stencil { pub readonly today: ProofOnly<Summary>, sets: ProbeSets }
  claim @sets.are_valid(@today) and every i: Size, j: Size { @sets.are_at_most(i, j, 1, 0) }

type ProbeSets { weights: Probes, weights_of_four: Probes, openness: Probes }

pub simd fn Stencil.of(today: Summary) -> Stencil {
  claim result.today == today

  (width, height) = (today.blocked.width, today.blocked.height)
  var sets = ProbeSets {
    weights: Probes { right: width, bottom: height },
    weights_of_four: Probes { right: width - 1, bottom: height - 1 },
    openness: Probes { right: width - 1, bottom: height - 1 },
  }

  for y in 0..min(height, max_squares) by 2 {
    for x in 0..min(width, max_squares) by 64 {
      invariant x % 64 == 0 and sets.are_valid(today) and sets.are_unpadded()
      invariant every i: Size, j: Size {
        sets.are_at_most(i, j, Int(j < y or (j < y + 2 and i < x)), 0)
      }

      pairs = sets.weights_of_four.add_fours(today, x, y)
      for row in y..min(y + 2, height) {
        invariant every i: Size, j: Size {
          is_done = j < y or (j < y + 2 and i < x) or (j < row and i < x + 64)
          sets.are_at_most(
            i,
            j,
            Int(is_done),
            Int(not is_done and row <= j < y + 2 and has_bit(with_partners(pairs), i - x)),
          )
        }

        sets.weights.add_weights(today, x, row, with_partners(pairs))
        sets.openness.add_openness(today, x, row)
      }
    }
  }

  sets.weights.fill_last_group()
  sets.weights_of_four.fill_last_group()
  sets.openness.fill_last_group()
  Stencil { today: proof_only(today), sets }
}

// Each of these adds probes for 64 squares from (x, y) on. Four squares of open floor take one
// probe, and this returns their left columns.
inline fn Probes.add_fours(edit self, today: Summary, x: Squares, y: Squares) -> u64 {
  require x < today.blocked.width, y < today.blocked.height
  proved require @are_valid(today, :weights_of_four),
    @real_count == @places.size,
    x <= max_squares - 64,
    y < max_squares
  claim @are_valid(today, :weights_of_four) and @real_count == @places.size
  claim not has_bit(result, 63)
    and every k in 0..63 { not (has_bit(result, k) and has_bit(result, k + 1)) }
  claim every i: Int, j: Int {
    count_at(@real(), i, j)
      == count_at((old self).real(), i, j) + Int(j == y and has_bit(result, i - x))
  }

  // With this few cells that aren't clear, a window is open floor.
  few: u8 = if today.grain == :coarse { 4 } else { 2 }
  (upper, lower) = (today.peaks.vector(x, y), today.peaks.vector(x, y + 1))
  pairs = first_of_pairs(masks.bitmask_x64(k => max(upper[k], lower[k]) <= few) & inside(today, x))
  var columns = [u8(0); 64], allowances = [u8(0); 64]
  for k in 0..64 {
    columns[k] = allowance(today.grain, upper[k].saturating_add(lower[k]))
  }

  for k in 0..64 {
    allowances[k] = columns[k].saturating_add(columns[(k + 1) % 64])
  }

  prove every k in 0..64 {
    if has_bit(pairs, k) { is_enough(today, :weights_of_four, x + k, y, allowances[k]) }
  }

  @add(pairs, x, y, allowances)
  pairs
}

inline fn Probes.add_weights(edit self, today: Summary, x: Squares, y: Squares, taken: u64) {
  require x < today.blocked.width, y < today.blocked.height
  proved require @are_valid(today, :weights),
    @real_count == @places.size,
    x <= max_squares - 64,
    y < max_squares
  claim @are_valid(today, :weights) and @real_count == @places.size
  claim every i: Int, j: Int {
    count_at(@real(), i, j)
      <= count_at((old self).real(), i, j)
        + Int(j == y and 0 <= i - x < 64 and not has_bit(taken, i - x))
  }

  // With this many cells that aren't clear, a window isn't worth a probe.
  many: u8 = if today.grain == :coarse { 40 } else { 6 }
  not_clear = today.peaks.vector(x, y)
  var allowances = [u8(0); 64]
  for k in 0..64 { allowances[k] = allowance(today.grain, not_clear[k]) }
  chosen = masks.bitmask_x64(k => not_clear[k] < many) & inside(today, x) & ~taken

  @add(chosen, x, y, allowances)
}

inline fn Probes.add_openness(edit self, today: Summary, x: Squares, y: Squares) {
  require x < today.blocked.width, y < today.blocked.height
  proved require @are_valid(today, :openness),
    @real_count == @places.size,
    x <= max_squares - 64,
    y < max_squares
  claim @are_valid(today, :openness) and @real_count == @places.size
  claim every i: Int, j: Int {
    count_at(@real(), i, j) <= count_at((old self).real(), i, j) + Int(j == y and 0 <= i - x < 64)
  }

  blocked = today.blocked.vector(x, y)
  var allowances = [u8(0); 64]
  for k in 0..64 {
    allowances[k] = allowance(today.grain, cells_in(today.grain).saturating_sub(blocked[k]))
  }

  chosen = masks.bitmask_x64(k => blocked[k] > 0) & inside(today, x)

  @add(chosen, x, y, allowances)
}

// Two points for each cell, in a table's units. At 255, a probe is let off everything.
inline fn allowance(grain: Grain, cells: u8) -> u8 {
  cells.saturating_add(if grain == :coarse { 0 } else { cells })
}

// Which of the 64 squares from x on are on the sheet.
inline fn inside(today: Summary, x: Squares) -> u64 {
  require x < today.blocked.width
  claim every k in 0..64 { has_bit(result, k) == (x + k < today.blocked.width) }

  lanes_between(0, min(today.blocked.width - x - 1, 63))
}

inline fn with_partners(pairs: u64) -> u64 {
  claim every k in 0..64 {
    has_bit(result, k) == (has_bit(pairs, k) or has_bit(pairs, k - 1))
  }

  pairs | (pairs <<% 1)
}

// Splits each run of set bits into pairs, from its lowest bit on, and returns the pairs' lower
// bits.
inline fn first_of_pairs(bits: u64) -> u64 {
  claim every k in 0..64 {
    if has_bit(result, k) {
      has_bit(bits, k) and has_bit(bits, k + 1) and not has_bit(result, k + 1)
    }
  }

  even: u64 = 0x5555_5555_5555_5555
  starts = bits & ~(bits <<% 1)
  in_even_runs = bits & ~(bits +% (starts & even))
  ((in_even_runs & even) | (bits & ~in_even_runs & ~even)) & (bits >> 1)
}

// Takes the costs off the ceilings of the patch whose top left square of offsets is (x, y). It
// stops and returns false as soon as none is above `threshold`.
pub fn Relief.lower(
  self,
  today: Stencil,
  turn: Turn,
  x: Square,
  y: Square,
  threshold: Int,
  edit ceilings: Ceilings,
) -> Bool {
  claim every column in 0..8, row in 0..8 {
    ceilings[column][row]
        >= (old ceilings)[column][row] - today.cost(@saved, turn, x + column, y + row)
      and (result or ceilings[column][row] <= threshold)
  }

  sets = today.sets
  @lower_by(
    @weights_of_four,
    sets.weights_of_four,
    proof_only(:weights_of_four),
    turn,
    x,
    y,
    threshold,
    edit ceilings,
  )
    and @lower_by(
      @openness,
      sets.openness,
      proof_only(:openness),
      turn,
      x,
      y,
      threshold,
      edit ceilings,
    )
    and @lower_by(
      @weights,
      sets.weights,
      proof_only(:weights),
      turn,
      x,
      y,
      threshold,
      edit ceilings,
    )
}

// A column or a row of squares of offsets.
pub type Square = Int where -3_000_000_000 <= it <= 3_000_000_000

// Works out one of a probe's coordinates in a table, from its place.
//
// A turn may mirror the place's `own` coordinate to `far - own`. Flipping all of a number's bits
// gives `-own - 1`, so that's `(own ^ -1) + far + 1`, while `own ^ 0` is just `own`. So every turn
// takes the same exclusive or and one addition, and the loop over the probes needs no branch.
data Aim { dimension: Dimension, flip: Flip, start: Start, last: Last }

type Flip = i32 where -1 <= it <= 0
type Start = i32 where -3 * max_squares <= it <= 3 * max_squares
type Last = i32 where 0 <= it <= max_squares + border

// The coordinate comes from this dimension of the place, and is mirrored if there's a `mirror`.
inline fn Aim.new(dimension: Dimension, mirror: Mirror?, offset: Square, length: Squares) -> Aim {
  claim every at: u32 {
    own = if dimension == :x { x_of(at) } else { y_of(at) }
    coordinate = offset + if mirror is some(far) { far - own } else { own }
    own >= max_squares or result.apply(at) == (coordinate + border).clamp(0, length + border)
  }

  start = offset + border + if mirror is some(far) { far + 1 } else { 0 }
  Aim {
    dimension,
    flip: if mirror is none { 0 } else { -1 },

    // From any farther, every probe would be off the table too.
    start: i32(start.clamp(-3 * max_squares, 3 * max_squares)),
    last: i32(length + border),
  }
}

// A probe that's off the table reads its blank border.
inline fn Aim.apply(self, at: u32) -> Last {
  min(max((unpack(at, @dimension) ^ @flip) + @start, 0), @last)
}

// After this many probes, the patch may already be ruled out.
const chunk_size = 256

simd fn Relief.lower_by(
  self,
  table: [u8],
  probes: Probes,
  kind: ProofOnly<Kind>,
  turn: Turn,
  x: Square,
  y: Square,
  threshold: Int,
  edit ceilings: Ceilings,
) -> Bool {
  proved require is_table(table, @saved, kind), probes.fit_their_lanes()
  claim every column in 0..8, row in 0..8 {
    ceilings[column][row]
        >= (old ceilings)[column][row]
          - probes.cost(@saved, kind, probes.places.size, turn, x + column, y + row)
      and (result or ceilings[column][row] <= threshold)
  }

  is_swapped = turn is :quarter | :three_quarters
  (right, bottom) = if is_swapped {
    (probes.bottom, probes.right)
  } else {
    (probes.right, probes.bottom)
  }

  (new_x, new_y) = if is_swapped { (Dimension.y, Dimension.x) } else { (Dimension.x, Dimension.y) }
  across = Aim.new(new_x, if turn is :quarter | :half { right } else { none }, x, @width)
  down = Aim.new(new_y, if turn is :half | :three_quarters { bottom } else { none }, y, @height)
  pitch = i32(pitch_of(@width))
  prove every i in 0..probes.places.size {
    start_of(probes.places[i], across, down, pitch) == probes.start(@saved, i, turn, x, y)
  }

  var starts = [u32(0); chunk_size], done = 0
  while done < probes.places.size {
    // No more has been taken off than the probes so far cost.
    invariant every column in 0..8, row in 0..8 {
      ceilings[column][row]
        >= (old ceilings)[column][row] - probes.cost(@saved, kind, done, turn, x + column, y + row)
    }

    end = min(done + chunk_size, probes.places.size)
    find_starts(probes.places[done..end], across, down, pitch, edit starts)
    costs = costs_at(table, starts[..end - done], probes.allowances[done..end])
    take_off(costs, @grain, edit ceilings)
    prove every column in 0..8, row in 0..8 {
      ceilings[column][row]
        >= (old ceilings)[column][row] - probes.cost(@saved, kind, end, turn, x + column, y + row)
    } by {
      excess_is_cost(
        table,
        starts[..end - done],
        probes,
        @saved,
        kind,
        done,
        end - done,
        turn,
        x,
        y,
        column,
        row,
      )
    }

    if highest(ceilings) <= threshold {
      prove every column in 0..8, row in 0..8 {
        probes.cost(@saved, kind, end, turn, x + column, y + row)
          <= probes.cost(@saved, kind, probes.places.size, turn, x + column, y + row)
      } by {
        cost_grows(probes, @saved, kind, end, probes.places.size, turn, x + column, y + row)
      }

      return false
    }

    done = end
  }

  true
}

type Pitch = i32 where 0 <= it <= (max_squares + border) * 8

inline fn start_of(at: u32, across: Aim, down: Aim, pitch: Pitch) -> u32 {
  u32(down.apply(at) * pitch + across.apply(at) * 8)
}

inline fn find_starts(
  probes: [u32],
  across: Aim,
  down: Aim,
  pitch: Pitch,
  edit starts: [u32; chunk_size],
) {
  require probes.size <= chunk_size, probes.size % group_size == 0
  claim every i in 0..probes.size { starts[i] == start_of(probes[i], across, down, pitch) }

  for group in 0..probes.size / group_size {
    for k in 0..group_size {
      starts[group * group_size + k] = start_of(probes[group * group_size + k], across, down, pitch)
    }
  }
}

inline fn take_off(costs: [u16; 64], grain: Grain, edit ceilings: Ceilings) {
  claim every column in 0..8, row in 0..8 {
    ceilings[column][row] == (old ceilings)[column][row] - in_points(grain, costs[column * 8 + row])
  }

  for column in 0..8 {
    for k in 0..8 {
      ceilings[column][k] = ceilings[column][k] - (Int(costs[column * 8 + k]) << unit_shift(grain))
    }
  }
}

simd fn costs_at(table: [u8], starts: [u32], allowances: [u8]) -> [u16; 64] {
  require table.size >= 64, allowances.size == starts.size
  claim every k in 0..64 {
    result[k] <= total_excess(table, starts, allowances, starts.size / 8 * 8, k)
  }

  var costs = [u16(0); 64]
  for group in 0..starts.size / 8 {
    var sums = [u8(0); 64]
    for step in 0..8 {
      invariant every k in 0..64 {
        Int(costs[k]) + sums[k] <= total_excess(table, starts, allowances, group * 8 + step, k)
      }

      excess = excess_at(table, starts[group * 8 + step], allowances[group * 8 + step])
      for k in 0..64 { sums[k] = sums[k].saturating_add(excess[k]) }
    }

    for k in 0..64 { costs[k] = costs[k].saturating_add(u16(sums[k])) }
  }

  costs
}

inline fn excess_at(table: [u8], start: u32, allowed: u8) -> [u8; 64] {
  require start <= table.size - 64
  claim every k in 0..64 {
    result[k] == max(byte_or_zero(table, start + k) - allowed, 0)
  }

  var excess = [u8(0); 64]
  for k in 0..64 { excess[k] = table[start + k].saturating_sub(allowed) }
  excess
}

pub inline fn highest(ceilings: Ceilings) -> Int {
  claim every column in 0..8, row in 0..8 { ceilings[column][row] <= result }

  var most = ceilings[0]
  for column in 1..8 {
    invariant every done in 0..column, k in 0..8 { ceilings[done][k] <= most[k] }

    for k in 0..8 { most[k] = max(most[k], ceilings[column][k]) }
  }

  var top = most[0]
  for k in 0..8 { top = max(top, most[k]) }
  top
}
