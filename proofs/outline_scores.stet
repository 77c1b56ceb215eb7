// How a sheet's scores follow from its outline.

part of outlines

// A saved cell, times the weight of the place that's over it among the first `count`.
spec fn weighed(
  saved: Sheet,
  cells: [u32],
  count: Int,
  alternates: Bool,
  x: Int,
  y: Int,
  column: Int,
  row: Int,
) -> Int {
  times(saved.sign(column + x, row + y), weight_at(cells, count, alternates, column, row))
}

proof fn total_is_a_sum(
  saved: Sheet,
  cells: [u32],
  count: Int,
  alternates: Bool,
  x: Int,
  y: Int,
  f: fn(Int, Int) -> Int,
) {
  decreases count
  require 0 <= count <= cells.size
  require every column: Half, row: Half {
    f(column, row) == weighed(saved, cells, count, alternates, x, y, column, row)
  }

  claim total_under(saved, cells, count, alternates, x, y) == sum_over(every_place(), f)

  if count == 0 {
    sums.is_bounded(every_place(), f, 0, 0)
  } else {
    total_is_a_sum(
      saved,
      cells,
      count - 1,
      alternates,
      x,
      y,
      (column, row) => weighed(saved, cells, count - 1, alternates, x, y, column, row),
    )
    sums.differ_at(
      every_place(),
      f,
      (column, row) => weighed(saved, cells, count - 1, alternates, x, y, column, row),
      x_of(cells[count - 1]),
      y_of(cells[count - 1]),
    )
  }
}

proof fn cell_scores_add_up(saved: Sheet, today: Sheet, x: Int, y: Int, f: fn(Int, Int) -> Int) {
  require every column in 0..today.width, row in 0..today.height {
    f(column, row) == saved.cell_score(today, x, y, column, row)
  }

  claim saved.score(today, x, y) == sum_over(today.cells(), f)

  sums.are_same(today.cells(), f, (column, row) => saved.cell_score(today, x, y, column, row))
}

// The score at (x + right, y + down), as a sum over the saved cells from (x, y) on.
proof fn score_is_a_sum(
  saved: Sheet,
  today: Sheet,
  x: Int,
  y: Int,
  right: Int,
  down: Int,
  f: fn(Int, Int) -> Int,
) {
  require 0 <= right <= 1, 0 <= down <= 1, today.width <= max_side, today.height <= max_side
  require every column: Half, row: Half {
    f(column, row) == moved(saved, today, x, y, right, down, column, row)
  }

  claim saved.score(today, x + right, y + down) == sum_over(every_place(), f)

  cell_scores_add_up(
    saved,
    today,
    x + right,
    y + down,
    (column, row) => saved.cell_score(today, x + right, y + down, column, row),
  )
  sums.are_equal(
    today.cells(),
    (column, row) => saved.cell_score(today, x + right, y + down, column, row),
    every_place(),
    f,
    right,
    down,
  )
}

spec fn moved(
  saved: Sheet,
  today: Sheet,
  x: Int,
  y: Int,
  right: Int,
  down: Int,
  column: Int,
  row: Int,
) -> Int {
  times(saved.sign(column + x, row + y), today.sign(column - right, row - down))
}

pub proof fn strays_are_added(outline: Outline, saved: Sheet, x: Int, y: Int) {
  spec (specks, holes) = (outline.specks, outline.holes)
  claim saved.score(outline.sheet, x, y)
    == saved.score(outline.tidied, x, y)
      - 2 * total_under(saved, specks, specks.size, false, x, y)
      - total_under(saved, holes, holes.size, false, x, y)

  score_is_a_sum(
    saved,
    outline.sheet,
    x,
    y,
    0,
    0,
    (column, row) => moved(saved, outline.sheet, x, y, 0, 0, column, row),
  )
  score_is_a_sum(
    saved,
    outline.tidied,
    x,
    y,
    0,
    0,
    (column, row) => moved(saved, outline.tidied, x, y, 0, 0, column, row),
  )
  total_is_a_sum(
    saved,
    specks,
    specks.size,
    false,
    x,
    y,
    (column, row) => weighed(saved, specks, specks.size, false, x, y, column, row),
  )
  total_is_a_sum(
    saved,
    holes,
    holes.size,
    false,
    x,
    y,
    (column, row) => weighed(saved, holes, holes.size, false, x, y, column, row),
  )
  sums.differ_by(
    every_place(),
    (column, row) => moved(saved, outline.tidied, x, y, 0, 0, column, row),
    (column, row) => moved(saved, outline.sheet, x, y, 0, 0, column, row),
    (column, row) => weighed(saved, holes, holes.size, false, x, y, column, row),
    2,
    (column, row) => weighed(saved, specks, specks.size, false, x, y, column, row),
  )
}

// The difference from left to right, of the scores' differences from top to bottom.
pub proof fn corners_give_differences(outline: Outline, saved: Sheet, x: Int, y: Int) {
  spec (tidied, seen, blocked) = (outline.tidied, outline.seen_corners, outline.blocked_corners)
  claim saved.score(tidied, x + 1, y + 1)
      - saved.score(tidied, x + 1, y)
      - saved.score(tidied, x, y + 1)
      + saved.score(tidied, x, y)
    == total_under(saved, seen, seen.size, true, x, y)
      - 2 * total_under(saved, blocked, blocked.size, true, x, y)

  total_is_a_sum(
    saved,
    seen,
    seen.size,
    true,
    x,
    y,
    (column, row) => weighed(saved, seen, seen.size, true, x, y, column, row),
  )
  total_is_a_sum(
    saved,
    blocked,
    blocked.size,
    true,
    x,
    y,
    (column, row) => weighed(saved, blocked, blocked.size, true, x, y, column, row),
  )
  prove every column: Half, row: Half {
    rise(saved, tidied, x, y, 1, column, row) - rise(saved, tidied, x, y, 0, column, row)
      == weighed(saved, seen, seen.size, true, x, y, column, row)
        - 2 * weighed(saved, blocked, blocked.size, true, x, y, column, row)
  } by {
    unfold corner_at(tidied, :seen, column, row)
    unfold corner_at(tidied, :blocked, column, row)
  }

  rise_is_a_sum(saved, tidied, x, y, 0, (column, row) => rise(saved, tidied, x, y, 0, column, row))
  rise_is_a_sum(saved, tidied, x, y, 1, (column, row) => rise(saved, tidied, x, y, 1, column, row))
  sums.differ_by(
    every_place(),
    (column, row) => rise(saved, tidied, x, y, 1, column, row),
    (column, row) => rise(saved, tidied, x, y, 0, column, row),
    (column, row) => weighed(saved, seen, seen.size, true, x, y, column, row),
    -2,
    (column, row) => weighed(saved, blocked, blocked.size, true, x, y, column, row),
  )
}

spec fn rise(saved: Sheet, today: Sheet, x: Int, y: Int, right: Int, column: Int, row: Int) -> Int {
  moved(saved, today, x, y, right, 1, column, row)
    - moved(saved, today, x, y, right, 0, column, row)
}

proof fn rise_is_a_sum(
  saved: Sheet,
  today: Sheet,
  x: Int,
  y: Int,
  right: Int,
  f: fn(Int, Int) -> Int,
) {
  require 0 <= right <= 1, today.width <= max_side, today.height <= max_side
  require every column: Half, row: Half {
    f(column, row) == rise(saved, today, x, y, right, column, row)
  }

  claim saved.score(today, x + right, y + 1) - saved.score(today, x + right, y)
    == sum_over(every_place(), f)

  score_is_a_sum(
    saved,
    today,
    x,
    y,
    right,
    0,
    (column, row) => moved(saved, today, x, y, right, 0, column, row),
  )
  score_is_a_sum(
    saved,
    today,
    x,
    y,
    right,
    1,
    (column, row) => moved(saved, today, x, y, right, 1, column, row),
  )
  sums.add_up(
    every_place(),
    f,
    (column, row) => moved(saved, today, x, y, right, 1, column, row),
    -1,
    (column, row) => moved(saved, today, x, y, right, 0, column, row),
  )
}

// So every score fits in an i32, with room for the strays.
pub proof fn score_is_small(saved: Sheet, today: Sheet, x: Int, y: Int) {
  require today.width <= max_side, today.height <= max_side
  claim saved.score(today, x, y).abs() <= max_side * max_side

  sums.is_bounded(today.cells(), (column, row) => saved.cell_score(today, x, y, column, row), -1, 1)
}
