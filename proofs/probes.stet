// What a stencil's probes are, and how much they take off a ceiling.

part of ceilings

spec fn Probes.real(self) -> [u32] { @places[..min(@real_count, @places.size)] }

// The probe is let off at least two points for each of today's cells that could spare it them.
spec fn is_enough(today: Summary, kind: Kind, x: Int, y: Int, allowed: u8) -> Bool {
  peaks = today.peaks
  cells = match kind {
    :weights => Int(peaks.at(x, y))
    :weights_of_four =>
      Int(peaks.at(x, y)) + peaks.at(x + 1, y) + peaks.at(x, y + 1) + peaks.at(x + 1, y + 1)
    :openness => Int(cells_in(today.grain)) - today.blocked.at(x, y)
  }

  0 <= x < min(today.blocked.width, max_squares)
    and 0 <= y < min(today.blocked.height, max_squares)
    and (allowed == 255 or in_points(today.grain, allowed) >= 2 * cells)
}

spec fn Probes.are_valid(self, today: Summary, kind: Kind) -> Bool {
  @right == today.blocked.width - Int(kind != :weights)
    and @bottom == today.blocked.height - Int(kind != :weights)
    and @real_count <= @places.size
    and @allowances.size == @places.size
    and every i in 0..@places.size {
      if i < @real_count {
        is_enough(today, kind, x_of(@places[i]), y_of(@places[i]), @allowances[i])
      } else {
        @places[i] == 0 and @allowances[i] == 255
      }
    }
}

spec fn Probes.fit_their_lanes(self) -> Bool {
  @allowances.size == @places.size
    and every at in @places { x_of(at) < max_squares and y_of(at) < max_squares }
}

// The probes up to `end` are the earlier ones, and then some of those that were chosen.
spec fn Probes.extends(
  self,
  before: Probes,
  end: Int,
  chosen: u64,
  x: Int,
  y: Int,
  allowances: [u8; 64],
) -> Bool {
  before.allowances.size == before.places.size <= end <= @places.size
    and @allowances.size == @places.size
    and every i in 0..end {
      if i < before.places.size {
        @places[i] == before.places[i] and @allowances[i] == before.allowances[i]
      } else {
        k = x_of(@places[i]) - x
        y_of(@places[i]) == y and has_bit(chosen, k) and @allowances[i] == allowances[k]
      }
    }
}

spec fn ProbeSets.are_valid(self, today: Summary) -> Bool {
  @weights.are_valid(today, :weights)
    and @weights_of_four.are_valid(today, :weights_of_four)
    and @openness.are_valid(today, :openness)
}

spec fn ProbeSets.are_unpadded(self) -> Bool {
  @weights.real_count == @weights.places.size
    and @weights_of_four.real_count == @weights_of_four.places.size
    and @openness.real_count == @openness.places.size
}

// How many probes charge for the square (i, j).
spec fn covering(probes: [u32], kind: Kind, i: Int, j: Int) -> Int {
  count_at(probes, i, j)
    + if kind is :weights_of_four {
      count_at(probes, i - 1, j) + count_at(probes, i, j - 1) + count_at(probes, i - 1, j - 1)
    } else {
      0
    }
}

// At most this many probes charge for the square's clear cells, and as many for its blocked ones.
// There may be some `more` of the first.
spec fn ProbeSets.are_at_most(self, i: Int, j: Int, most: Int, more: Int) -> Bool {
  covering(@weights.real(), :weights, i, j)
        + covering(@weights_of_four.real(), :weights_of_four, i, j)
      <= most + more
    and covering(@openness.real(), :openness, i, j) <= most
}

// The saved square that probe i reads, at the square of offsets (x, y).
spec fn Probes.target(self, i: Int, turn: Turn, x: Int, y: Int) -> (Int, Int) {
  at = if 0 <= i < @places.size { @places[i] } else { u32(0) }
  motion = motion_of(turn, @right, @bottom, x, y)
  (motion.x(x_of(at), y_of(at)), motion.y(x_of(at), y_of(at)))
}

// What the first `count` probes cost, in points.
spec fn Probes.cost(
  self,
  saved: Summary,
  kind: Kind,
  count: Int,
  turn: Turn,
  x: Int,
  y: Int,
) -> Int {
  decreases count
  claim result >= 0

  if not 0 < count <= @allowances.size { return 0 }
  (column, row) = @target(count - 1, turn, x, y)
  @cost(saved, kind, count - 1, turn, x, y)
    + in_points(saved.grain, max(entry(saved, kind, column, row) - @allowances[count - 1], 0))
}

// The most that's taken off the ceiling of the square of offsets (x, y).
pub spec fn Stencil.cost(self, saved: Summary, turn: Turn, x: Int, y: Int) -> Int {
  opaque

  @sets.weights.cost(saved, :weights, @sets.weights.places.size, turn, x, y)
    + @sets.weights_of_four.cost(
      saved, :weights_of_four, @sets.weights_of_four.places.size, turn, x, y,
    )
    + @sets.openness.cost(saved, :openness, @sets.openness.places.size, turn, x, y)
}

proof fn cost_grows(
  probes: Probes,
  saved: Summary,
  kind: Kind,
  fewer: Int,
  more: Int,
  turn: Turn,
  x: Int,
  y: Int,
) {
  decreases more
  require 0 <= fewer <= more <= probes.allowances.size
  claim probes.cost(saved, kind, fewer, turn, x, y) <= probes.cost(saved, kind, more, turn, x, y)

  if fewer < more { cost_grows(probes, saved, kind, fewer, more - 1, turn, x, y) }
}

// Where probe i reads its table.
spec fn Probes.start(self, saved: Summary, i: Int, turn: Turn, x: Int, y: Int) -> Int {
  (column, row) = @target(i, turn, x, y)
  (row + border).clamp(0, height_of(saved) + border) * ((width_of(saved) + border) * 8)
    + (column + border).clamp(0, width_of(saved) + border) * 8
}

spec fn total_excess(table: [u8], starts: [u32], allowances: [u8], count: Int, k: Int) -> Int {
  decreases count

  if not (0 < count <= starts.size and count <= allowances.size) { return 0 }
  total_excess(table, starts, allowances, count - 1, k)
    + max(byte_or_zero(table, starts[count - 1] + k) - allowances[count - 1], 0)
}

proof fn probe_reads_its_entry(
  table: [u8],
  probes: Probes,
  saved: Summary,
  kind: Kind,
  i: Int,
  turn: Turn,
  x: Int,
  y: Int,
  column: Int,
  row: Int,
) {
  require is_table(table, saved, kind), table.size <= 1 << 48, 0 <= column < 8, 0 <= row < 8

  spec target = probes.target(i, turn, x + column, y + row)
  claim byte_or_zero(table, probes.start(saved, i, turn, x, y) + column * 8 + row)
    <= entry(saved, kind, target.0, target.1)

  spec (left, top) = probes.target(i, turn, x, y)
  spec at = ((left + border).clamp(0, width_of(saved) + border) + column) * 8 + row
  byte_is_an_entry(table, saved, kind, at, (top + border).clamp(0, height_of(saved) + border))
}

proof fn excess_is_cost(
  table: [u8],
  starts: [u32],
  probes: Probes,
  saved: Summary,
  kind: Kind,
  done: Int,
  count: Int,
  turn: Turn,
  x: Int,
  y: Int,
  column: Int,
  row: Int,
) {
  decreases count
  require is_table(table, saved, kind), table.size <= 1 << 48, 0 <= column < 8, 0 <= row < 8
  require 0 <= count <= starts.size, 0 <= done <= probes.allowances.size - starts.size
  require every i in 0..starts.size { starts[i] == probes.start(saved, done + i, turn, x, y) }

  spec allowances = probes.allowances[done..done + starts.size]
  claim in_points(saved.grain, total_excess(table, starts, allowances, count, column * 8 + row))
    <= probes.cost(saved, kind, done + count, turn, x + column, y + row)
      - probes.cost(saved, kind, done, turn, x + column, y + row)

  if count > 0 {
    excess_is_cost(table, starts, probes, saved, kind, done, count - 1, turn, x, y, column, row)
    probe_reads_its_entry(table, probes, saved, kind, done + count - 1, turn, x, y, column, row)
  }
}
