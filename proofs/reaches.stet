// Why no more of today's cells are near the saved map than the overlap says.

part of overlaps

// A direction on today's sheet, which a turn takes to the right or downward.
pub spec data Bearing { sheet: Sheet, is_y: Bool, is_mirrored: Bool }

pub spec fn across_of(sheet: Sheet, turn: Turn) -> Bearing {
  Bearing { sheet, is_y: turn is :quarter | :three_quarters, is_mirrored: turn is :quarter | :half }
}

pub spec fn down_of(sheet: Sheet, turn: Turn) -> Bearing {
  Bearing { sheet, is_y: turn is :zero | :half, is_mirrored: turn is :half | :three_quarters }
}

pub spec fn Bearing.reversed(self) -> Bearing { Bearing { ..self, is_mirrored: not @is_mirrored } }

spec fn Bearing.blocks(self) -> Int {
  (if @is_y { @sheet.height } else { @sheet.width }) / 8
}

// The cells of the blocks from `start` up to `end` in this direction.
spec fn Bearing.band(self, start: Int, end: Int) -> Rect {
  (from, to) = if @is_mirrored { (@blocks() - end, @blocks() - start) } else { (start, end) }
  if @is_y {
    Rect { ..@sheet.cells(), top: 8 * from, bottom: 8 * to }
  } else {
    Rect { ..@sheet.cells(), left: 8 * from, right: 8 * to }
  }
}

spec fn Bearing.seen_between(self, start: Int, end: Int) -> Int {
  seen_in(@sheet, @band(start, end))
}

spec fn seen_at(sheet: Sheet, x: Int, y: Int) -> Int { Int(sheet.sign(x, y) != 0) }

spec fn seen_in(sheet: Sheet, area: Rect) -> Int {
  opaque

  claim if area.left >= area.right or area.top >= area.bottom { result == 0 } by {
    sums.is_bounded(area, (x, y) => seen_at(sheet, x, y), 0, 1)
  }

  sum_over(area, (x, y) => seen_at(sheet, x, y))
}

proof fn split_at_column(sheet: Sheet, area: Rect, at: Int) {
  require area.left <= at <= area.right
  claim seen_in(sheet, area)
    == seen_in(sheet, Rect { ..area, right: at }) + seen_in(sheet, Rect { ..area, left: at })

  sums.split_at_column(area, at, (x, y) => seen_at(sheet, x, y))
}

proof fn split_at_row(sheet: Sheet, area: Rect, at: Int) {
  require area.top <= at <= area.bottom
  claim seen_in(sheet, area)
    == seen_in(sheet, Rect { ..area, bottom: at }) + seen_in(sheet, Rect { ..area, top: at })

  sums.split_at_row(area, at, (x, y) => seen_at(sheet, x, y))
}

proof fn seen_is_unmarked(sheet: Sheet, block: Rect) {
  require block == rect(block.left, block.top, 8, 8)
  claim seen_in(sheet, block)
    == 64 - marks_in(sheet, :not_clear, block) + marks_in(sheet, :blocked, block)

  sums.is_bounded(block, (_, _) => 1, 1, 1)
  summaries.marks_are_a_sum(sheet, :not_clear, block, (x, y) => marked(sheet, :not_clear, x, y))
  summaries.marks_are_a_sum(sheet, :blocked, block, (x, y) => marked(sheet, :blocked, x, y))
  sums.differ_by(
    block,
    (x, y) => seen_at(sheet, x, y),
    (x, y) => marked(sheet, :blocked, x, y),
    (_, _) => 1,
    -1,
    (x, y) => marked(sheet, :not_clear, x, y),
  )
}

// What a block adds to its row's total, and to its column's.
proof fn block_is_seen(sheet: Sheet, x: Size, y: Size) {
  spec block = rect(8 * x, 8 * y, 8, 8)
  spec seen = 64 - marks_in(sheet, :not_clear, block) + marks_in(sheet, :blocked, block)
  claim seen_in(sheet, rect(0, 8 * y, 8 * x + 8, 8))
    == seen_in(sheet, rect(0, 8 * y, 8 * x, 8)) + seen
  claim seen_in(sheet, rect(8 * x, 0, 8, 8 * y + 8))
    == seen_in(sheet, rect(8 * x, 0, 8, 8 * y)) + seen

  seen_is_unmarked(sheet, block)
  split_at_column(sheet, rect(0, 8 * y, 8 * x + 8, 8), 8 * x)
  split_at_row(sheet, rect(8 * x, 0, 8, 8 * y + 8), 8 * y)
}

proof fn bands_join(bearing: Bearing, start: Int, middle: Int, end: Int) {
  require start <= middle <= end
  claim bearing.seen_between(start, end)
    == bearing.seen_between(start, middle) + bearing.seen_between(middle, end)

  spec at = 8 * if bearing.is_mirrored { bearing.blocks() - middle } else { middle }
  if bearing.is_y {
    split_at_row(bearing.sheet, bearing.band(start, end), at)
  } else {
    split_at_column(bearing.sheet, bearing.band(start, end), at)
  }
}

// The cells that may touch a saved map of `length` blocks, at the blocks of offsets from `first` to
// `last`.
spec fn Bearing.in_reach(self, length: Int, first: Int, last: Int) -> Rect {
  start = min(max(-1 - last, 0), @blocks())
  @band(start, min(max(length - first, start), @blocks()))
}

// The part of the sheet goes right across it, or right down it.
spec fn Reach.is_of(self, sheet: Sheet, part: Rect, is_y: Bool) -> Bool {
  0 <= part.left <= part.right <= sheet.width
    and 0 <= part.top <= part.bottom <= sheet.height
    and @count == seen_in(sheet, part)
    and if is_y {
      part.left == 0
        and part.right == sheet.width
        and @overhang == sheet.height - (part.bottom - part.top)
    } else {
      part.top == 0
        and part.bottom == sheet.height
        and @overhang == sheet.width - (part.right - part.left)
    }
}

pub spec fn Reach.is_for(self, bearing: Bearing, length: Int, first: Int, last: Int) -> Bool {
  opaque

  @is_of(bearing.sheet, bearing.in_reach(length, first, last), bearing.is_y)
}

pub spec fn Span.is_for(self, bearing: Bearing, saved_length: Int, first: Int, last: Int) -> Bool {
  (from, to) = (max(@start, first.floor_div(8)), min(@start + 7, last.floor_div(8)))
  @reach.is_for(bearing, saved_length / 8, from, to) and every block in from..to + 1 {
    @reach_of(block - @start).is_for(bearing, saved_length / 8, block, block)
  }
}

proof fn is_at_most_its_area(sheet: Sheet, area: Rect) {
  require area.left <= area.right, area.top <= area.bottom
  claim 0 <= seen_in(sheet, area) <= (area.right - area.left) * (area.bottom - area.top)

  sums.is_bounded(area, (x, y) => seen_at(sheet, x, y), 0, 1)
}

// The cells above and below the rows from `top` up to `bottom`.
proof fn ends_are_bounded(sheet: Sheet, area: Rect, top: Int, bottom: Int) {
  require area.left <= area.right, area.top <= top <= bottom <= area.bottom
  claim 0
    <= seen_in(sheet, area) - seen_in(sheet, Rect { ..area, top, bottom })
    <= (area.right - area.left) * (area.bottom - area.top - (bottom - top))
  claim seen_in(sheet, Rect { ..area, top, bottom }) >= 0

  split_at_row(sheet, area, top)
  split_at_row(sheet, Rect { ..area, top }, bottom)
  is_at_most_its_area(sheet, Rect { ..area, bottom: top })
  is_at_most_its_area(sheet, Rect { ..area, top: bottom })
}

proof fn crossing_is_bounded(
  sheet: Sheet,
  across: Reach,
  columns: Rect,
  down: Reach,
  rows: Rect,
  total: Size,
) {
  require across.is_of(sheet, columns, false),
    down.is_of(sheet, rows, true),
    total == seen_in(sheet, sheet.cells())
  claim seen_in(sheet, Rect { ..columns, top: rows.top, bottom: rows.bottom })
    <= overlap(across, down, total)

  spec all = sheet.cells()
  split_at_column(sheet, all, columns.left)
  split_at_column(sheet, Rect { ..all, left: columns.left }, columns.right)
  split_at_column(sheet, rows, columns.left)
  split_at_column(sheet, Rect { ..rows, left: columns.left }, columns.right)
  ends_are_bounded(sheet, Rect { ..all, right: columns.left }, rows.top, rows.bottom)
  ends_are_bounded(sheet, columns, rows.top, rows.bottom)
  ends_are_bounded(sheet, Rect { ..all, left: columns.right }, rows.top, rows.bottom)
  prove across.overhang * down.overhang
    == columns.left * down.overhang + (sheet.width - columns.right) * down.overhang
}

proof fn near_cells_are_within(view: View, part: Rect) {
  require every x in 0..view.today.width, y in 0..view.today.height {
    part.has(x, y) or not view.is_near(x, y)
  }

  claim view.near_count() <= seen_in(view.today, part)

  sums.is_at_most(
    view.today.cells(),
    (x, y) => Int(view.today.sign(x, y) != 0 and view.is_near(x, y)),
    part,
    (x, y) => seen_at(view.today, x, y),
    0,
    0,
  )
}

proof fn reaches_are_a_ceiling(
  view: View,
  across: Reach,
  left: Int,
  right: Int,
  down: Reach,
  top: Int,
  bottom: Int,
  total: Size,
) {
  spec sheet = view.today

  require across.is_for(across_of(sheet, view.turn), view.saved.width / 8, left, right),
    left <= view.x.floor_div(8) <= right
  require down.is_for(down_of(sheet, view.turn), view.saved.height / 8, top, bottom),
    top <= view.y.floor_div(8) <= bottom
  require total == seen_in(sheet, sheet.cells())

  claim view.near_count() <= overlap(across, down, total)

  spec first = across_of(sheet, view.turn).in_reach(view.saved.width / 8, left, right)
  spec second = down_of(sheet, view.turn).in_reach(view.saved.height / 8, top, bottom)

  if view.turn is :zero | :half {
    crossing_is_bounded(sheet, across, first, down, second, total)
    near_cells_are_within(view, Rect { ..first, top: second.top, bottom: second.bottom })
  } else {
    crossing_is_bounded(sheet, down, second, across, first, total)
    near_cells_are_within(view, Rect { ..second, top: first.top, bottom: first.bottom })
  }
}

pub spec fn are_axes_of(across: Axis, down: Axis, saved: Sheet, today: Sheet, turn: Turn) -> Bool {
  across.bearing == across_of(today, turn)
    and across.saved_length == saved.width
    and down.bearing == down_of(today, turn)
    and down.saved_length == saved.height
}

// The overlap of an offset's spans is at least its near cells, and so is that of its block.
pub proof fn overlap_is_a_ceiling(view: View, across: Axis, down: Axis, i: Int, j: Int) {
  spec column = view.x.floor_div(8)
  spec row = view.y.floor_div(8)

  require are_axes_of(across, down, view.saved, view.today, view.turn)
  require across.first <= view.x <= across.last, down.first <= view.y <= down.last
  require i == span_index(across.first, column), j == span_index(down.first, row)

  claim view.near_count() <= overlap(across.spans[i].reach, down.spans[j].reach, across.total)
  claim view.near_count() <= overlap(
    across.spans[i].reach_of(column - across.spans[i].start),
    down.spans[j].reach_of(row - down.spans[j].start),
    across.total,
  )

  spec (a, b) = (across.spans[i], down.spans[j])
  reaches_are_a_ceiling(
    view,
    a.reach_of(column - a.start),
    column,
    column,
    b.reach_of(row - b.start),
    row,
    row,
    across.total,
  )
  reaches_are_a_ceiling(
    view,
    a.reach,
    max(a.start, across.first.floor_div(8)),
    min(a.start + 7, across.last.floor_div(8)),
    b.reach,
    max(b.start, down.first.floor_div(8)),
    min(b.start + 7, down.last.floor_div(8)),
    across.total,
  )
}
