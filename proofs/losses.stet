// Why the costs never bring a ceiling below a score. Each probe's cost is at most what today's
// cells lose in its own squares, and no two probes charge for the same cell.

part of ceilings

// An offset, and both sheets' summaries.
pub spec data Gauging { view: View, saved: Summary, today: Summary }

pub spec fn Gauging.is_valid(self) -> Bool {
  @saved.sheet == @view.saved
    and @saved.role == :saved
    and @today.sheet == @view.today
    and @today.role == :today
    and @saved.grain == @today.grain
}

// Which square has this column or row of cells.
pub spec fn square_of(grain: Grain, n: Int) -> Int {
  if grain == :coarse { n.floor_div(8) } else { n.floor_div(4) }
}

spec fn within_square(grain: Grain, n: Int) -> Int {
  if grain == :coarse { n.floor_mod(8) } else { n.floor_mod(4) }
}

// How much less than 1 a near cell scores, if it's of the sort that this kind of probe charges for.
spec fn loss(view: View, kind: Kind, x: Int, y: Int) -> Int {
  opaque

  claim result >= 0, result == 0 or view.today.cells().has(x, y)

  sign = if kind is :openness { -1 } else { 1 }
  if view.today.sign(x, y) == sign and view.is_near(x, y) {
    1 - times(sign, view.under(x, y))
  } else {
    0
  }
}

spec fn loss_in(view: View, kind: Kind, area: Rect) -> Int {
  opaque

  claim result >= 0 by {
    sums.is_at_most(
      Rect { ..area, right: area.left },
      (_, _) => 0,
      area,
      (x, y) => loss(view, kind, x, y),
      0,
      0,
    )
    sums.is_bounded(Rect { ..area, right: area.left }, (_, _) => 0, 0, 0)
  }

  sum_over(area, (x, y) => loss(view, kind, x, y))
}

spec fn weight_under(view: View, area: Rect) -> Int {
  opaque

  sum_over(area, (x, y) => 1 - view.under(x, y))
}

proof fn weight_is_moved(view: View, area: Rect) {
  spec moved = view.motion().moved(area)
  claim weight_under(view, area) == weight_in(view.saved, :saved, moved)

  views.sum_is_moved(
    view.motion(),
    area,
    (x, y) => 1 - view.under(x, y),
    (x, y) => 1 - view.saved.sign(x, y),
  )
  summaries.marks_are_a_sum(
    view.saved,
    :not_clear,
    moved,
    (x, y) => marked(view.saved, :not_clear, x, y),
  )
  summaries.marks_are_a_sum(
    view.saved,
    :blocked,
    moved,
    (x, y) => marked(view.saved, :blocked, x, y),
  )
  sums.add_up(
    moved,
    (x, y) => 1 - view.saved.sign(x, y),
    (x, y) => marked(view.saved, :not_clear, x, y),
    1,
    (x, y) => marked(view.saved, :blocked, x, y),
  )
}

spec fn is_all_near(view: View, area: Rect) -> Bool {
  every x in area.left..area.right, y in area.top..area.bottom { view.is_near(x, y) }
}

proof fn clear_cells_lose(view: View, kind: Kind, area: Rect) {
  require is_all_near(view, area), kind is not :openness
  claim loss_in(view, kind, area)
    >= weight_under(view, area) - 2 * marks_in(view.today, :not_clear, area)

  sums.is_at_least(
    area,
    (x, y) => loss(view, kind, x, y),
    1,
    (x, y) => 1 - view.under(x, y),
    -2,
    (x, y) => marked(view.today, :not_clear, x, y),
  )
}

proof fn blocked_cells_lose(view: View, area: Rect) {
  require is_all_near(view, area)
  claim loss_in(view, :openness, area)
    >= 2 * marks_in(view.today, :blocked, area) - weight_under(view, area)

  prove loss_in(view, :openness, area) == sum_over(area, (x, y) => loss(view, :openness, x, y))

  summaries.marks_are_a_sum(
    view.today,
    :blocked,
    area,
    (x, y) => marked(view.today, :blocked, x, y),
  )

  sums.is_at_least(
    area,
    (x, y) => loss(view, :openness, x, y),
    -1,
    (x, y) => 1 - view.under(x, y),
    2,
    (x, y) => marked(view.today, :blocked, x, y),
  )
}

// How far the windows of today's cells that land on saved squares are from today's own squares.
spec fn Gauging.slide(self) -> (Int, Int) {
  (side, right, down) =
    (@today.grain.side, within_square(@today.grain, @view.x), within_square(@today.grain, @view.y))
  match @view.turn {
    :zero => (side - right, side - down)
    :quarter => (side - down, right)
    :half => (right, down)
    :three_quarters => (down, side - right)
  }
}

spec fn Gauging.window(self, i: Int, j: Int) -> Rect {
  square(@today.grain.side, i - 1, j - 1, @slide().0, @slide().1)
}

// The cells that a probe at (i, j) charges for.
spec fn Gauging.cells_of(self, kind: Kind, i: Int, j: Int) -> Rect {
  match kind {
    :weights => @window(i, j)
    :weights_of_four => Rect {
      ..@window(i, j),
      right: @window(i + 1, j + 1).right,
      bottom: @window(i + 1, j + 1).bottom,
    }
    :openness => square(@today.grain.side, i, j, 0, 0)
  }
}

// The saved square that such a probe reads.
spec fn Gauging.target(self, kind: Kind, i: Int, j: Int) -> (Int, Int) {
  (grain, less) = (@today.grain, Int(kind != :weights))
  motion = motion_of(
    @view.turn,
    @today.blocked.width - less,
    @today.blocked.height - less,
    square_of(grain, @view.x),
    square_of(grain, @view.y),
  )
  (motion.x(i, j), motion.y(i, j))
}

proof fn window_is_charged(gauging: Gauging, kind: Kind, i: Int, j: Int) {
  spec today = gauging.today
  spec target = gauging.target(:weights, i, j)

  require gauging.is_valid(),
    kind is not :openness,
    0 <= i <= today.blocked.width,
    0 <= j <= today.blocked.height

  claim in_points(today.grain, entry(gauging.saved, :weights, target.0, target.1))
      - 2 * Int(today.peaks.at(i, j))
    <= loss_in(gauging.view, kind, gauging.window(i, j))

  spec (view, side, window) = (gauging.view, today.grain.side, gauging.window(i, j))
  if 0 <= target.0 < width_of(gauging.saved) and 0 <= target.1 < height_of(gauging.saved) {
    prove view.motion().moved(window) == square(side, target.0, target.1, 0, 0) by {
      cases view.turn, today.grain
    }

    prove is_all_near(view, window) by { cases view.turn, today.grain }
    weight_is_moved(view, window)
    clear_cells_lose(view, kind, window)
    prove summaries.is_peak(today.peaks.at(i, j), view.today, :today, side, i, j, gauging.slide().0)
    prove marks_in(view.today, :not_clear, window) <= today.peaks.at(i, j)
    prove in_points(today.grain, entry(gauging.saved, :weights, target.0, target.1))
      <= weight_under(view, window)
  }
}

proof fn square_is_charged(gauging: Gauging, i: Int, j: Int) {
  spec today = gauging.today
  spec target = gauging.target(:openness, i, j)

  require gauging.is_valid(), 0 <= i < today.blocked.width, 0 <= j < today.blocked.height

  claim in_points(today.grain, entry(gauging.saved, :openness, target.0, target.1))
      - 2 * max(Int(cells_in(today.grain)) - today.blocked.at(i, j), 0)
    <= loss_in(gauging.view, :openness, gauging.cells_of(:openness, i, j))

  spec (view, side, own) = (gauging.view, today.grain.side, gauging.cells_of(:openness, i, j))
  spec (right, down) = (within_square(today.grain, view.x), within_square(today.grain, view.y))
  if entry(gauging.saved, :openness, target.0, target.1) > 0 {
    spec peak = gauging.saved.peaks.at(target.0 + 1, target.1 + 1)
    prove view.motion().moved(own) == square(side, target.0, target.1, right, down) by {
      cases view.turn, today.grain
    }

    prove is_all_near(view, own) by { cases view.turn, today.grain }
    weight_is_moved(view, own)
    blocked_cells_lose(view, own)
    prove summaries.is_peak(peak, view.saved, :saved, side, target.0 + 1, target.1 + 1, right)
    prove weight_under(view, own) <= peak
    prove marks_in(view.today, :blocked, own) == today.blocked.at(i, j)
  }
}

proof fn loss_is_split(view: View, kind: Kind, area: Rect, column: Int, row: Int) {
  require area.left <= column <= area.right, area.top <= row <= area.bottom
  claim loss_in(view, kind, area)
    == loss_in(view, kind, Rect { ..area, right: column, bottom: row })
      + loss_in(view, kind, Rect { ..area, left: column, bottom: row })
      + loss_in(view, kind, Rect { ..area, right: column, top: row })
      + loss_in(view, kind, Rect { ..area, left: column, top: row })

  sums.split_at_column(Rect { ..area, bottom: row }, column, (x, y) => loss(view, kind, x, y))
  sums.split_at_column(Rect { ..area, top: row }, column, (x, y) => loss(view, kind, x, y))
}

proof fn probe_is_charged(gauging: Gauging, kind: Kind, i: Int, j: Int, allowed: u8) {
  spec target = gauging.target(kind, i, j)

  require gauging.is_valid(), is_enough(gauging.today, kind, i, j, allowed)

  claim in_points(
    gauging.saved.grain,
    max(entry(gauging.saved, kind, target.0, target.1) - allowed, 0),
  ) <= loss_in(gauging.view, kind, gauging.cells_of(kind, i, j))

  if kind is :weights { window_is_charged(gauging, kind, i, j) }
  if kind is :openness { square_is_charged(gauging, i, j) }
  if kind is :weights_of_four { four_are_charged(gauging, i, j) }
}

spec fn Gauging.weight_at(self, i: Int, j: Int) -> Int {
  entry(@saved, :weights, @target(:weights, i, j).0, @target(:weights, i, j).1)
}

proof fn four_are_charged(gauging: Gauging, i: Int, j: Int) {
  spec today = gauging.today
  spec target = gauging.target(:weights_of_four, i, j)

  require gauging.is_valid(), 0 <= i < today.blocked.width, 0 <= j < today.blocked.height

  claim in_points(today.grain, entry(gauging.saved, :weights_of_four, target.0, target.1)) - 2 * (
    Int(today.peaks.at(i, j)) + today.peaks.at(i + 1, j) + today.peaks.at(i, j + 1)
      + today.peaks.at(i + 1, j + 1)
  ) <= loss_in(gauging.view, :weights_of_four, gauging.cells_of(:weights_of_four, i, j))

  prove entry(gauging.saved, :weights_of_four, target.0, target.1)
    <= gauging.weight_at(i, j)
      + gauging.weight_at(i + 1, j)
      + gauging.weight_at(i, j + 1)
      + gauging.weight_at(i + 1, j + 1)

  spec first = gauging.window(i, j)
  loss_is_split(
    gauging.view,
    :weights_of_four,
    gauging.cells_of(:weights_of_four, i, j),
    first.right,
    first.bottom,
  )
  window_is_charged(gauging, :weights_of_four, i, j)
  window_is_charged(gauging, :weights_of_four, i + 1, j)
  window_is_charged(gauging, :weights_of_four, i, j + 1)
  window_is_charged(gauging, :weights_of_four, i + 1, j + 1)
}

// The window that has the cell (x, y), or for openness the square.
spec fn Gauging.owner(self, kind: Kind, x: Int, y: Int) -> (Int, Int) {
  grain = @today.grain
  if kind is :openness { return (square_of(grain, x), square_of(grain, y)) }
  (square_of(grain, x - @slide().0) + 1, square_of(grain, y - @slide().1) + 1)
}

// A cell's loss, if one of the probes charges for it.
spec fn Gauging.charged(self, probes: [u32], kind: Kind, x: Int, y: Int) -> Int {
  opaque

  claim 0 <= result <= loss(@view, kind, x, y)

  if covering(probes, kind, @owner(kind, x, y).0, @owner(kind, x, y).1) > 0 {
    loss(@view, kind, x, y)
  } else {
    0
  }
}

spec fn Gauging.all_charged(self, probes: [u32], kind: Kind) -> Int {
  opaque

  sum_over(@view.today.cells(), (x, y) => @charged(probes, kind, x, y))
}

spec fn are_apart(probes: [u32], kind: Kind) -> Bool {
  every i: Size, j: Size { covering(probes, kind, i, j) <= 1 }
}

proof fn cell_is_charged_once(
  gauging: Gauging,
  probes: [u32],
  at: u32,
  kind: Kind,
  x: Int,
  y: Int,
) {
  require are_apart(probes + [at], kind), gauging.view.today.cells().has(x, y)

  spec is_new = gauging.cells_of(kind, x_of(at), y_of(at)).has(x, y)
  claim gauging.charged(probes + [at], kind, x, y)
    == gauging.charged(probes, kind, x, y) + if is_new { loss(gauging.view, kind, x, y) } else { 0 }

  spec (i, j) = gauging.owner(kind, x, y)
  spec reach = Int(kind is :weights_of_four)
  prove is_new == (0 <= i - x_of(at) <= reach and 0 <= j - y_of(at) <= reach)

  prove covering(probes + [at], kind, i, j) == covering(probes, kind, i, j) + Int(is_new)
}

proof fn probe_is_added(gauging: Gauging, probes: [u32], at: u32, kind: Kind) {
  require are_apart(probes + [at], kind)

  spec area = gauging.cells_of(kind, x_of(at), y_of(at))
  claim gauging.all_charged(probes + [at], kind)
    == gauging.all_charged(probes, kind) + loss_in(gauging.view, kind, area)
  claim are_apart(probes, kind)

  spec (view, more) = (gauging.view, probes + [at])
  prove every i: Size, j: Size { covering(probes, kind, i, j) <= covering(more, kind, i, j) }
  prove every x in 0..view.today.width, y in 0..view.today.height {
    gauging.charged(more, kind, x, y)
      == gauging.charged(probes, kind, x, y) + loss_within(view, kind, area, x, y)
  } by {
    cell_is_charged_once(gauging, probes, at, kind, x, y)
  }

  sums.are_equal(
    view.today.cells(),
    (x, y) => loss_within(view, kind, area, x, y),
    area,
    (x, y) => loss(view, kind, x, y),
    0,
    0,
  )
  sums.add_up(
    view.today.cells(),
    (x, y) => gauging.charged(more, kind, x, y),
    (x, y) => gauging.charged(probes, kind, x, y),
    1,
    (x, y) => loss_within(view, kind, area, x, y),
  )
}

spec fn loss_within(view: View, kind: Kind, area: Rect, x: Int, y: Int) -> Int {
  if area.has(x, y) { loss(view, kind, x, y) } else { 0 }
}

proof fn nothing_is_charged(gauging: Gauging, probes: [u32], kind: Kind) {
  require probes.is_empty()
  claim gauging.all_charged(probes, kind) == 0

  sums.is_bounded(gauging.view.today.cells(), (x, y) => gauging.charged(probes, kind, x, y), 0, 0)
}

proof fn probes_are_charged(gauging: Gauging, probes: Probes, kind: Kind, count: Int) {
  decreases count
  require gauging.is_valid(),
    probes.are_valid(gauging.today, kind),
    0 <= count <= probes.places.size

  spec real = probes.places[..min(count, probes.real_count)]

  require are_apart(real, kind)

  spec grain = gauging.today.grain
  spec view = gauging.view
  claim probes.cost(
    gauging.saved,
    kind,
    count,
    view.turn,
    square_of(grain, view.x),
    square_of(grain, view.y),
  ) <= gauging.all_charged(real, kind)

  if count == 0 {
    nothing_is_charged(gauging, real, kind)
  } else {
    spec at = probes.places[count - 1]
    if count <= probes.real_count {
      probe_is_added(gauging, probes.places[..count - 1], at, kind)
      probe_is_charged(gauging, kind, x_of(at), y_of(at), probes.allowances[count - 1])
    }

    probes_are_charged(gauging, probes, kind, count - 1)
  }
}

spec fn Gauging.clear_charged(self, sets: ProbeSets, x: Int, y: Int) -> Int {
  @charged(sets.weights.real(), :weights, x, y)
    + @charged(sets.weights_of_four.real(), :weights_of_four, x, y)
}

spec fn Gauging.any_charged(self, sets: ProbeSets, x: Int, y: Int) -> Int {
  @clear_charged(sets, x, y) + @charged(sets.openness.real(), :openness, x, y)
}

proof fn cell_scores_less(gauging: Gauging, stencil: Stencil, x: Int, y: Int) {
  spec view = gauging.view

  require view.today.cells().has(x, y)

  claim Int(view.today.sign(x, y) != 0 and view.is_near(x, y))
    >= times(view.today.sign(x, y), view.under(x, y)) + gauging.any_charged(stencil.sets, x, y)

  spec (i, j) = gauging.owner(:weights, x, y)
  prove stencil.sets.are_at_most(i, j, 1, 0)
}

proof fn charges_add_up(gauging: Gauging, sets: ProbeSets) {
  spec all = gauging.view.today.cells()
  claim sum_over(all, (x, y) => gauging.any_charged(sets, x, y))
    == gauging.all_charged(sets.weights.real(), :weights)
      + gauging.all_charged(sets.weights_of_four.real(), :weights_of_four)
      + gauging.all_charged(sets.openness.real(), :openness)

  spec (singles, fours, open) =
    (sets.weights.real(), sets.weights_of_four.real(), sets.openness.real())
  prove gauging.all_charged(singles, :weights)
    == sum_over(all, (x, y) => gauging.charged(singles, :weights, x, y))
  prove gauging.all_charged(fours, :weights_of_four)
    == sum_over(all, (x, y) => gauging.charged(fours, :weights_of_four, x, y))
  prove gauging.all_charged(open, :openness)
    == sum_over(all, (x, y) => gauging.charged(open, :openness, x, y))
  sums.differ_by(
    all,
    (x, y) => gauging.any_charged(sets, x, y),
    (x, y) => gauging.charged(open, :openness, x, y),
    (x, y) => gauging.charged(singles, :weights, x, y),
    1,
    (x, y) => gauging.charged(fours, :weights_of_four, x, y),
  )
}

// No score is above its near cells less the costs of its square of offsets.
pub proof fn costs_leave_a_ceiling(gauging: Gauging, stencil: Stencil) {
  spec view = gauging.view
  spec grain = gauging.today.grain

  require gauging.is_valid(), stencil.today == gauging.today

  claim view.score()
    <= view.near_count()
      - stencil.cost(gauging.saved, view.turn, square_of(grain, view.x), square_of(grain, view.y))
  claim view.score() <= view.near_count()

  spec sets = stencil.sets
  probes_are_charged(gauging, sets.weights, :weights, sets.weights.places.size)
  probes_are_charged(
    gauging, sets.weights_of_four, :weights_of_four, sets.weights_of_four.places.size,
  )
  probes_are_charged(gauging, sets.openness, :openness, sets.openness.places.size)
  charges_add_up(gauging, sets)
  prove every x in 0..view.today.width, y in 0..view.today.height {
    Int(view.today.sign(x, y) != 0 and view.is_near(x, y))
      >= times(view.today.sign(x, y), view.under(x, y)) + gauging.any_charged(sets, x, y)
  } by {
    cell_scores_less(gauging, stencil, x, y)
  }

  sums.is_at_least(
    view.today.cells(),
    (x, y) => Int(view.today.sign(x, y) != 0 and view.is_near(x, y)),
    1,
    (x, y) => times(view.today.sign(x, y), view.under(x, y)),
    1,
    (x, y) => gauging.any_charged(sets, x, y),
  )
}
