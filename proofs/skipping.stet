// Why a placement that could matter is always under some patch's ceiling.

part of search

spec fn Scene.search(self) -> Search { Search { saved: @saved, today: @today, range: @range } }

spec fn Scene.score(self, placement: Placement) -> Int { rules.score(@saved, @today, placement) }

spec fn Gauge.is_for(self, saved: Sheet, today: Sheet, grain: Grain) -> Bool {
  (below, above) = (@relief.saved, @stencil.today)
  below.sheet == saved
    and below.role == :saved
    and below.grain == grain
    and above.sheet == today
    and above.role == :today
    and above.grain == grain
}

spec fn Gauge.cost(self, turn: Turn, x: Int, y: Int) -> Int {
  @stencil.cost(@relief.saved, turn, x, y)
}

spec fn Stance.is_in(self, scene: Scene) -> Bool {
  opaque

  @frame == scene.today_frame.turned(@turn)
    and @origin.0 == scene.saved_frame.left - @frame.left
    and @origin.1 == scene.saved_frame.top - @frame.top
    and overlaps.are_axes_of(@across, @down, scene.surface.sheet, scene.today_sheet, @turn)
}

// A placement's offset, its block and its two spans.
spec fn Stance.x_of(self, placement: Placement) -> Int { placement.x - @origin.0 }

spec fn Stance.y_of(self, placement: Placement) -> Int { placement.y - @origin.1 }

spec fn Stance.column_of(self, placement: Placement) -> Int { @x_of(placement).floor_div(8) }

spec fn Stance.row_of(self, placement: Placement) -> Int { @y_of(placement).floor_div(8) }

spec fn Stance.patch_of(self, placement: Placement) -> (Int, Int) {
  (span_index(@across.first, @column_of(placement)), span_index(@down.first, @row_of(placement)))
}

spec fn Stance.has(self, placement: Placement) -> Bool {
  placement.turn == @turn
    and @across.first <= @x_of(placement) <= @across.last
    and @down.first <= @y_of(placement) <= @down.last
}

spec fn Stance.patch_overlap(self, placement: Placement) -> Int {
  if not @has(placement) { return 0 }
  (i, j) = @patch_of(placement)
  overlap(@across.spans[i].reach, @down.spans[j].reach, @across.total)
}

spec fn Stance.block_overlap(self, placement: Placement) -> Int {
  if not @has(placement) { return 0 }
  (across, down) = (@across.spans[@patch_of(placement).0], @down.spans[@patch_of(placement).1])
  overlap(
    across.reach_of(@column_of(placement) - across.start),
    down.reach_of(@row_of(placement) - down.start),
    @across.total,
  )
}

spec fn Stance.view_of(self, scene: Scene, placement: Placement) -> View {
  View {
    saved: scene.surface.sheet,
    today: scene.today_sheet,
    turn: @turn,
    x: @x_of(placement),
    y: @y_of(placement),
  }
}

// Takes a cell of today's sheet to its place on the saved map.
spec fn Scene.motion(self, placement: Placement) -> Motion {
  frame = @today_frame.turned(placement.turn)
  views.motion_of(
    placement.turn,
    @today_frame.width - 1,
    @today_frame.height - 1,
    placement.x + frame.left,
    placement.y + frame.top,
  )
}

proof fn cell_is_viewed(scene: Scene, stance: Stance, placement: Placement, x: Size, y: Size) {
  spec view = stance.view_of(scene, placement)
  spec motion = scene.motion(placement)

  require stance.is_in(scene), placement.turn == stance.turn

  claim sheets.times(view.today.sign(x, y), view.under(x, y))
    == points_at(scene.saved, scene.today, placement, motion.x(x, y), motion.y(x, y))

  prove view.today.width == scene.today_frame.width
    and view.today.height == scene.today_frame.height
  sheets.has_sign(view.today, scene.today, :zero, scene.today_frame, x, y)
  sheets.has_sign(
    view.saved,
    scene.saved,
    :zero,
    scene.saved_frame,
    view.motion().x(x, y),
    view.motion().y(x, y),
  )
  prove rules.placed_cell(scene.today, placement, motion.x(x, y), motion.y(x, y))
    == scene.today.cell(scene.today_frame.left + x, scene.today_frame.top + y)
}

proof fn view_scores_as_maps_do(scene: Scene, stance: Stance, placement: Placement) {
  spec view = stance.view_of(scene, placement)

  require stance.is_in(scene), placement.turn == stance.turn

  claim view.score() == scene.score(placement)

  spec (saved, today, motion) = (scene.saved, scene.today, scene.motion(placement))
  spec (moved, all) = (motion.moved(view.today.cells()), saved.cells())
  prove every x in 0..view.today.width, y in 0..view.today.height {
    sheets.times(view.today.sign(x, y), view.under(x, y))
      == points_at(saved, today, placement, motion.x(x, y), motion.y(x, y))
  } by {
    cell_is_viewed(scene, stance, placement, x, y)
  }

  views.sum_is_moved(
    motion,
    view.today.cells(),
    (x, y) => sheets.times(view.today.sign(x, y), view.under(x, y)),
    (x, y) => points_at(saved, today, placement, x, y),
  )
  prove view.score() == sum_over(moved, (x, y) => points_at(saved, today, placement, x, y))
  turned_frame_holds(scene.today_frame, today, placement.turn)
  spec frame = scene.today_frame.turned(placement.turn)
  prove view.today.width == scene.today_frame.width
    and view.today.height == scene.today_frame.height
  prove moved == sums.rect(
    placement.x + frame.left,
    placement.y + frame.top,
    frame.width,
    frame.height,
  ) by {
    cases placement.turn
  }

  prove every x in all.left..all.right, y in all.top..all.bottom {
    moved.has(x, y) or rules.placed_cell(today, placement, x, y) == :unknown
  }

  sheets.score_is_a_sum(saved, today, placement, (x, y) => points_at(saved, today, placement, x, y))
  sums.are_equal(
    moved,
    (x, y) => points_at(saved, today, placement, x, y),
    all,
    (x, y) => points_at(saved, today, placement, x, y),
    0,
    0,
  )
}

// All that the search has to know about the ceilings.
proof fn score_is_bounded(
  scene: Scene,
  stance: Stance,
  gauge: Gauge,
  grain: Grain,
  placement: Placement,
) {
  require stance.is_in(scene),
    stance.has(placement),
    gauge.is_for(scene.surface.sheet, scene.today_sheet, grain)

  spec cost = gauge.cost(
    stance.turn,
    square_of(grain, stance.x_of(placement)),
    square_of(grain, stance.y_of(placement)),
  )
  claim scene.score(placement) <= stance.patch_overlap(placement)
  claim scene.score(placement) <= stance.block_overlap(placement)
  claim scene.score(placement) <= stance.block_overlap(placement) - cost

  spec view = stance.view_of(scene, placement)
  view_scores_as_maps_do(scene, stance, placement)
  ceilings.costs_leave_a_ceiling(
    Gauging { view, saved: gauge.relief.saved, today: gauge.stencil.today },
    gauge.stencil,
  )
  overlaps.overlap_is_a_ceiling(
    view,
    stance.across,
    stance.down,
    stance.patch_of(placement).0,
    stance.patch_of(placement).1,
  )
}

// The placement is in this patch, and the ceiling of its block is at least its score.
spec fn Stance.holds(self, scene: Scene, patch: Patch, placement: Placement) -> Bool {
  (i, j) = @patch_of(placement)
  patch.x == overlaps.first_start(@across.first) + 8 * i
    and patch.y == overlaps.first_start(@down.first) + 8 * j
    and patch.ceilings[@column_of(placement) - patch.x][@row_of(placement) - patch.y]
      >= scene.score(placement)
}

spec fn Stance.is_pending(self, scene: Scene, patches: [Patch], placement: Placement) -> Bool {
  any i in 0..patches.size { @holds(scene, patches[i], placement) }
}

// The rows of patches before j are added, and so is that one before i.
spec fn Stance.are_added_up_to(
  self,
  scene: Scene,
  patches: [Patch],
  least: Int,
  most: Int,
  threshold: Int,
  i: Int,
  j: Int,
) -> Bool {
  every placement: Placement {
    (across, down) = @patch_of(placement)
    is_done = down < j or (down == j and across < i)
    if @has(placement)
        and is_done
        and least < @patch_overlap(placement) <= most
        and scene.score(placement) > threshold {
      @is_pending(scene, patches, placement)
    }
  }
}

proof fn patch_is_added(scene: Scene, stance: Stance, patches: [Patch], patch: Patch) {
  spec more = patches + [patch]
  claim every placement: Placement {
    if stance.is_pending(scene, patches, placement) or stance.holds(scene, patch, placement) {
      stance.is_pending(scene, more, placement)
    }
  }
}

spec fn Stance.still_holds(
  self,
  scene: Scene,
  after: Patch,
  before: Patch,
  threshold: Int,
) -> Bool {
  every placement: Placement {
    if @has(placement) and @holds(scene, before, placement) and scene.score(placement) > threshold {
      @holds(scene, after, placement)
    }
  }
}

spec fn Stance.are_still_held(
  self,
  scene: Scene,
  after: [Patch],
  before: [Patch],
  threshold: Int,
) -> Bool {
  after.size == before.size
    and every i in 0..after.size { @still_holds(scene, after[i], before[i], threshold) }
}

// In the first few of the four columns from `left` on, a block's ceiling is now no lower than it
// was, or than any of its quarters'.
spec fn are_lowered(
  after: Ceilings,
  before: Ceilings,
  quarters: Ceilings,
  left: Corner,
  top: Corner,
  columns: Int,
) -> Bool {
  (every i in 0..8, j in 0..8 {
    (left <= i < left + columns and top <= j < top + 4) or after[i][j] == before[i][j]
  })
    and every i in 0..8, j in 0..8 {
      after[left + i / 2][top + j / 2] >= min(before[left + i / 2][top + j / 2], quarters[i][j])
    }
}
