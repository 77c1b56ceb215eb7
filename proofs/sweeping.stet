// Why a sweep's scores are the ones that it would get cell by cell.

part of sweeps

// The tidied sheet's scores at every offset.
spec data Scores { saved: Sheet, today: Sheet }

spec fn scores_on(saved: Sheet, outline: Outline) -> Scores {
  Scores { saved, today: outline.tidied }
}

spec fn Scores.at(self, x: Int, y: Int) -> Int { @saved.score(@today, x, y) }

spec fn Scores.rise(self, x: Int, y: Int) -> Int { @at(x, y) - @at(x, y - 1) }

spec fn Scores.difference(self, x: Int, y: Int) -> Int { @rise(x, y) - @rise(x - 1, y) }

spec fn Scores.has_rises(self, rises: [i32; 8], x: Int, top: Int) -> Bool {
  every row in 0..8 { is_wrapped(rises[row], @rise(x, top + row)) }
}

spec fn Scores.has_differences(self, row: [i32; 64], left: Int, y: Int) -> Bool {
  every k in 0..64 { is_wrapped(row[k], @difference(left + k, y)) }
}

// If there's a `row` of blocks, the column has its block's last scores.
spec fn Scores.has_bottom(self, bottoms: Bottoms, first: Int, column: Int, row: Int?) -> Bool {
  row is not some(y) or @has_line(bottoms, first, column, y * 8 + 7)
}

spec fn Scores.has_line(self, bottoms: Bottoms, first: Int, column: Int, y: Int) -> Bool {
  0 <= column < bottoms.rows.size and every i in column * 8..column * 8 + 8 {
    is_wrapped(bottoms.scores[i], @at(first * 8 + i, y))
  }
}

// The first `blocks` of the run at (x, y) have the scores above them, if they're marked as in that
// row.
spec fn Scores.are_started(
  self,
  bottoms: Bottoms,
  first: Int,
  x: Int,
  y: Int,
  needed: u8,
  blocks: Int,
) -> Bool {
  every column in 0..bottoms.rows.size {
    block = first + column - x
    if not 0 <= block < min(blocks, 8) {
      @has_bottom(bottoms, first, column, bottoms.rows[column])
    } else if bottoms.rows[column] is some(row) {
      row == y and @has_line(bottoms, first, column, y * 8 - 1)
    } else {
      not has_block(needed, block)
    }
  }
}

// The first `rows` rows have their scores, in each column that had the score above it.
spec fn Scores.are_integrated(
  self,
  band: Band,
  bottoms: [i32],
  above: [i32],
  left: Int,
  top: Int,
  rows: Int,
) -> Bool {
  bottoms.size == 64 and above.size == 64 and every k in 0..64 {
    if is_wrapped(above[k], @at(left + k, top - 1)) {
      is_wrapped(bottoms[k], @at(left + k, top + rows - 1))
        and every row in 0..min(rows, 8) { is_wrapped(band[row][k], @at(left + k, top + row)) }
    }
  }
}

proof fn differences_add_up(
  scores: Scores,
  row: [i32; 64],
  rise: i32,
  left: Int,
  y: Int,
  count: Int,
) {
  decreases count
  require scores.has_differences(row, left, y),
    is_wrapped(rise, scores.rise(left - 1, y)),
    0 <= count <= 64
  claim (Int(rise) + row[..count].sum() - scores.rise(left + count - 1, y)) % (1 << 32) == 0

  if count > 0 { differences_add_up(scores, row, rise, left, y, count - 1) }
}

// Each sum is of the `length` items of the row that end at its own, but of none before `first`.
spec fn are_windows(sums: [i32; 16], row: [i32; 64], first: Int, length: Int) -> Bool {
  0 <= first <= 48 and length > 0 and every k in 0..16 {
    is_wrapped(sums[k], row[..first + k + 1].sum() - row[..first + max(k + 1 - length, 0)].sum())
  }
}

spec data Run { saved: Sheet, outline: Outline, left: Int, top: Int, wanted: u8 }

// The score of the tidied sheet with its first few holes and specks put back.
spec fn Run.score(self, holes: Int, specks: Int, column: Int, row: Int) -> Int {
  (x, y) = (@left + column, @top + row)
  @saved.score(@outline.tidied, x, y)
    - total_under(@saved, @outline.holes, holes, false, x, y)
    - 2 * total_under(@saved, @outline.specks, specks, false, x, y)
}

spec fn Run.has_strays(self, band: Band, holes: Int, specks: Int) -> Bool {
  every column in 0..64, row in 0..8 {
    if has_block(@wanted, column / 8) {
      is_wrapped(band[row][column], @score(holes, specks, column, row))
    }
  }
}

proof fn specks_are_added(run: Run, after: Band, before: Band, start: Int, end: Int) {
  spec (specks, holes) = (run.outline.specks, run.outline.holes.size)

  require 0 <= start <= end <= specks.size, run.has_strays(before, holes, start)
  require every row in 0..8, k in 0..64 {
    is_wrapped(
      after[row][k],
      before[row][k]
        - 2 * total_under(
          run.saved,
          specks[start..end],
          end - start,
          false,
          run.left + k,
          run.top + row,
        ),
    )
  }

  claim run.has_strays(after, holes, end)

  prove every k in 0..64, row in 0..8 {
    if has_block(run.wanted, k / 8) { is_wrapped(after[row][k], run.score(holes, end, k, row)) }
  } by {
    ground.totals_join(run.saved, specks, start, end, end - start, run.left + k, run.top + row)
  }
}

// The strays that are left can only change a score by so much.
proof fn strays_are_bounded(run: Run, band: Band, holes: Int, specks: Int) {
  spec outline = run.outline

  require 0 <= holes <= outline.holes.size,
    0 <= specks <= outline.specks.size,
    run.has_strays(band, holes, specks)

  spec most = outline.holes.size - holes + 2 * (outline.specks.size - specks)
  claim every column in 0..64, row in 0..8 {
    if has_block(run.wanted, column / 8) {
      band[row][column] > i32.min_value()
        and -most
          <= run.saved.score(outline.sheet, run.left + column, run.top + row) - band[row][column]
          <= most
    }
  } by {
    spec (x, y) = (run.left + column, run.top + row)
    outlines.strays_are_added(outline, run.saved, x, y)
    outlines.score_is_small(run.saved, outline.tidied, x, y)
    ground.totals_join(run.saved, outline.holes, 0, holes, holes, x, y)
    ground.totals_join(run.saved, outline.specks, 0, specks, specks, x, y)
    ground.totals_join(
      run.saved,
      outline.holes,
      holes,
      outline.holes.size,
      outline.holes.size - holes,
      x,
      y,
    )
    ground.totals_join(
      run.saved,
      outline.specks,
      specks,
      outline.specks.size,
      outline.specks.size - specks,
      x,
      y,
    )
    prove band[row][column] == run.score(holes, specks, column, row)
  }
}
