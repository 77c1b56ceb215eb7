// Why a sheet has its map's cells, and why counting bits gives its scores.

part of sheets

spec fn position_of(height: Int, strip: Int, y: Int) -> Int {
  opaque

  (strip + 1) * (height + padding) + padding + y
}

spec fn signs_at(plus: [u64], minus: [u64], height: Int, strip: Int, y: Int) -> Signs {
  at = position_of(height, strip, y)
  if 0 <= at < plus.size and at < minus.size {
    Signs { plus: plus[at], minus: minus[at] }
  } else {
    Signs { plus: 0, minus: 0 }
  }
}

// No cell has both of its bits set, and those around the sheet have neither.
spec fn is_laid_out(width: Int, height: Int, plus: [u64], minus: [u64]) -> Bool {
  opaque

  every strip in -1..(width + 63) / 64 + 1, y in -padding..height + padding, k in 0..64 {
    signs = signs_at(plus, minus, height, strip, y)
    Int(has_bit(signs.plus, k)) + Int(has_bit(signs.minus, k))
      <= Int(rect(0, 0, width, height).has(strip * 64 + k, y))
  }
}

// The words have the 64 cells from (x, y) to the right.
pub spec fn Sheet.has_signs(self, plus: u64, minus: u64, x: Int, y: Int) -> Bool {
  every k in 0..64 {
    has_bit(plus, k) == (@sign(x + k, y) == 1) and has_bit(minus, k) == (@sign(x + k, y) == -1)
  }
}

spec fn Sheet.has_vectors(self, plus: Vector, minus: Vector, x: Int, y: Int) -> Bool {
  every k in 0..8 { @has_signs(plus[k], minus[k], x, y + k) }
}

proof fn position_is_inside(width: Side, height: Side, strip: Int, y: Int) {
  require -1 <= strip <= (width + 63) / 64, -padding <= y < height + padding
  claim 0 <= position_of(height, strip, y) < size_of(width, height)
}

proof fn words_have_signs(sheet: Sheet, strip: Int, y: Int) {
  require -1 <= strip <= sheet.strips(), -padding <= y < sheet.height + padding

  spec at = (strip + 1) * (sheet.height + padding) + padding + y
  claim 0 <= at < sheet.plus.size
    and sheet.has_signs(sheet.plus[at], sheet.minus[at], strip * 64, y)

  position_is_inside(sheet.width, sheet.height, strip, y)
}

proof fn one_word_is_changed(before: Sheet, plus: [u64], minus: [u64], x: Size, y: Size) {
  spec (at, bit) = ((x / 64 + 1) * (before.height + padding) + padding + y, u64(1) << (x % 64))

  require x < before.width, y < before.height, at < before.plus.size
  require plus == before.plus.with_item_at(at, before.plus[at] | bit)
  require minus == before.minus.with_item_at(at, before.minus[at] & ~bit)

  claim every strip in -1..before.strips() + 1, row in -padding
    ..before.height + padding, k in 0..64 {
      now = signs_at(plus, minus, before.height, strip, row)
      was = signs_at(before.plus, before.minus, before.height, strip, row)
      is_changed = strip * 64 + k == x and row == y
      has_bit(now.plus, k) == (is_changed or has_bit(was.plus, k))
        and has_bit(now.minus, k) == (not is_changed and has_bit(was.minus, k))
    }
}

spec data Source { map: FloorMap, turn: Turn, frame: Frame }

spec fn Source.sign(self, x: Int, y: Int) -> Int {
  sign_of(@map.turned_cell(@turn, @frame.left + x, @frame.top + y))
}

// The planes have the strips before `next`, and that one's rows above `top`. The rest is blank.
spec fn Source.is_copied_up_to(self, plus: [u64], minus: [u64], next: Int, top: Int) -> Bool {
  plus.size == size_of(@frame.width, @frame.height)
    and minus.size == plus.size
    and every strip in -1..(@frame.width + 63) / 64 + 1, y in -padding
      ..@frame.height + padding, k in 0..64 {
        signs = signs_at(plus, minus, @frame.height, strip, y)
        is_copied =
          strip >= 0 and 0 <= y < @frame.height and (strip < next or (strip == next and y < top))
        has_bit(signs.plus, k) == (is_copied and @sign(strip * 64 + k, y) == 1)
          and has_bit(signs.minus, k) == (is_copied and @sign(strip * 64 + k, y) == -1)
      }
}

spec fn has_rows(
  plus: [u64],
  minus: [u64],
  plus_before: [u64],
  minus_before: [u64],
  tile: Tile,
  at: Int,
  count: Int,
) -> Bool {
  count <= 64
    and minus.size == plus.size
    and plus_before.size == plus.size
    and minus_before.size == plus.size
    and every i in 0..plus.size {
      if at <= i < at + count {
        plus[i] == tile.row(i - at).signs().plus and minus[i] == tile.row(i - at).signs().minus
      } else {
        plus[i] == plus_before[i] and minus[i] == minus_before[i]
      }
    }
}

proof fn word_has_signs(word: Word, k: Lane) {
  claim has_bit(word.signs().plus, k) == (sign_of(word.cell(k)) == 1)
  claim has_bit(word.signs().minus, k) == (sign_of(word.cell(k)) == -1)
}

proof fn tile_is_copied(
  source: Source,
  tile: Tile,
  next: Size,
  top: Size,
  plus_before: [u64],
  minus_before: [u64],
  plus: [u64],
  minus: [u64],
) {
  spec (width, height) = (source.frame.width, source.frame.height)

  require source.is_copied_up_to(plus_before, minus_before, next, top), top < height
  require has_rows(
    plus,
    minus,
    plus_before,
    minus_before,
    tile,
    (next + 1) * (height + padding) + padding + top,
    min(64, height - top),
  )
  require every x in 0..64, y in 0..64 {
    source.sign(next * 64 + x, top + y) == sign_of(tile.cell(x, y))
  }

  claim source.is_copied_up_to(plus, minus, next, top + 64)

  prove every strip in -1..(width + 63) / 64 + 1, y in -padding..height + padding {
    signs_at(plus, minus, height, strip, y)
      == if strip == next and top <= y < min(top + 64, height) {
        tile.row(y - top).signs()
      } else {
        signs_at(plus_before, minus_before, height, strip, y)
      }
  }

  prove every y in top..top + 64, k in 0..64 {
    signs = tile.row(y - top).signs()
    has_bit(signs.plus, k) == (source.sign(next * 64 + k, y) == 1)
      and has_bit(signs.minus, k) == (source.sign(next * 64 + k, y) == -1)
  } by {
    word_has_signs(tile.row(y - top), k)
  }
}

proof fn copy_is_laid_out(source: Source, plus: [u64], minus: [u64]) {
  spec (width, height) = (source.frame.width, source.frame.height)

  require source.is_copied_up_to(plus, minus, (width + 63) / 64, 0),
    source.frame.holds(source.map, source.turn)

  claim is_laid_out(width, height, plus, minus)
  claim every x in 0..width, y in 0..height {
    signs_at(plus, minus, height, x / 64, y).sign(x % 64) == source.sign(x, y)
  }
}

spec fn total_of(sums: [Int; 8]) -> Int {
  sums[0] + sums[1] + sums[2] + sums[3] + sums[4] + sums[5] + sums[6] + sums[7]
}

spec fn are_within(sums: Sums, most: Int) -> Bool {
  every i in 0..8, k in 0..8 { -most <= sums[i][k] <= most }
}

// The score of `height` rows from `top`, in today's strips from `first` up to `end`.
spec fn Sheet.strips_score(
  self,
  today: Sheet,
  x: Int,
  y: Int,
  first: Int,
  end: Int,
  top: Int,
  height: Int,
) -> Int {
  opaque

  claim if height <= 0 or end <= first { result == 0 } by {
    sums.is_bounded(
      Rect { left: first * 64, top, right: end * 64, bottom: top + height },
      (column, row) => @cell_score(today, x, y, column, row),
      -1,
      1,
    )
  }

  @part_score(today, x, y, Rect { left: first * 64, top, right: end * 64, bottom: top + height })
}

spec fn Sheet.is_summed(
  self,
  today: Sheet,
  x: Int,
  y: Int,
  strip: Int,
  top: Int,
  height: Int,
  lanes: [Int; 8],
) -> Bool {
  total_of(lanes) == @strips_score(today, x, y, strip, strip + 1, top, height)
    and every k in 0..8 { -8 * height <= lanes[k] <= 8 * height }
}

proof fn overlap_is_scored(
  saved: Sheet,
  today: Sheet,
  x: Int,
  y: Int,
  first: Int,
  end: Int,
  top: Int,
  height: Int,
) {
  require first <= max(0, -1 - x.floor_div(64)),
    end >= min(today.strips(), saved.strips() - x.floor_div(64))
  require top <= max(0, -y), top + height >= min(today.height, saved.height - y)
  claim saved.score(today, x, y) == saved.strips_score(today, x, y, first, end, top, height)

  sums.are_equal(
    today.cells(),
    (column, row) => saved.cell_score(today, x, y, column, row),
    Rect { left: first * 64, top, right: end * 64, bottom: top + height },
    (column, row) => saved.cell_score(today, x, y, column, row),
    0,
    0,
  )
}

proof fn strip_is_added(
  saved: Sheet,
  today: Sheet,
  x: Int,
  y: Int,
  first: Int,
  strip: Int,
  top: Int,
  height: Int,
) {
  require first <= strip
  claim saved.strips_score(today, x, y, first, strip + 1, top, height)
    == saved.strips_score(today, x, y, first, strip, top, height)
      + saved.strips_score(today, x, y, strip, strip + 1, top, height)

  sums.split_at_column(
    Rect { left: first * 64, top, right: (strip + 1) * 64, bottom: top + height },
    strip * 64,
    (column, row) => saved.cell_score(today, x, y, column, row),
  )
}

proof fn row_is_added(
  saved: Sheet,
  today: Sheet,
  x: Int,
  y: Int,
  strip: Int,
  top: Int,
  height: Int,
  theirs: Signs,
  ours: Signs,
) {
  require height >= 0, today.has_signs(ours.plus, ours.minus, strip * 64, top + height)
  require saved.has_signs(theirs.plus, theirs.minus, strip * 64 + x, top + height + y)
  claim saved.strips_score(today, x, y, strip, strip + 1, top, height + 1)
    == saved.strips_score(today, x, y, strip, strip + 1, top, height) + theirs.score(ours)

  sums.split_at_row(
    rect(strip * 64, top, 64, height + 1),
    top + height,
    (column, row) => saved.cell_score(today, x, y, column, row),
  )
  sums.row_is_counted(
    strip * 64,
    top + height,
    (column, row) => saved.cell_score(today, x, y, column, row),
    ours.picked_by(theirs.plus),
    ours.picked_by(theirs.minus),
  )
}

proof fn rows_are_added(
  saved: Sheet,
  today: Sheet,
  x: Int,
  y: Int,
  strip: Int,
  top: Int,
  height: Size,
  before: [Int; 8],
  after: [Int; 8],
  plus: Vector,
  minus: Vector,
  our_plus: Vector,
  our_minus: Vector,
) {
  require saved.is_summed(today, x, y, strip, top, height, before)
  require today.has_vectors(our_plus, our_minus, strip * 64, top + height)
  require saved.has_vectors(plus, minus, strip * 64 + x, top + height + y)
  require every k in 0..8 {
    after[k] == before[k] +% word_score(plus[k], minus[k], our_plus[k], our_minus[k])
  }

  claim saved.is_summed(today, x, y, strip, top, height + 8, after)

  prove every k in 0..8 {
    -64 <= after[k] - before[k] <= 64
      and after[k] - before[k]
        == saved.strips_score(today, x, y, strip, strip + 1, top, height + k + 1)
          - saved.strips_score(today, x, y, strip, strip + 1, top, height + k)
  } by {
    row_is_added(
      saved,
      today,
      x,
      y,
      strip,
      top,
      height + k,
      Signs { plus: plus[k], minus: minus[k] },
      Signs { plus: our_plus[k], minus: our_minus[k] },
    )
  }
}

proof fn vectors_are_shifted(
  sheet: Sheet,
  left_plus: [u64],
  left_minus: [u64],
  right_plus: [u64],
  right_minus: [u64],
  plus: Vector,
  minus: Vector,
  x: Int,
  y: Int,
  shift: Lane,
) {
  require left_plus.size >= 8, left_minus.size >= 8, right_plus.size >= 8, right_minus.size >= 8
  require every k in 0..8 {
    sheet.has_signs(left_plus[k], left_minus[k], x, y + k)
      and sheet.has_signs(right_plus[k], right_minus[k], x + 64, y + k)
      and plus[k] == window(left_plus[k], right_plus[k], shift)
      and minus[k] == window(left_minus[k], right_minus[k], shift)
  }

  claim sheet.has_vectors(plus, minus, x + shift, y)
}

proof fn windows_add_up(left: u64, right: u64, first: Lane, second: Lane) {
  require first + second < 64
  claim window(window(left, right, first), right >> first, second)
    == window(left, right, first + second)
}

// What the saved map's cell (x, y) adds to a placement's score.
pub spec fn points_at(
  saved: FloorMap,
  today: FloorMap,
  placement: Placement,
  x: Int,
  y: Int,
) -> Int {
  times(sign_of(rules.placed_cell(today, placement, x, y)), sign_of(saved.cell(x, y)))
}

pub proof fn score_is_a_sum(
  saved: FloorMap,
  today: FloorMap,
  placement: Placement,
  f: fn(Int, Int) -> Int,
) {
  require every x: Int, y: Int { f(x, y) == points_at(saved, today, placement, x, y) }
  claim rules.score(saved, today, placement) == sum_over(saved.cells(), f)

  sums.are_same(
    saved.cells(),
    f,
    (x, y) => rules.points(saved.cell(x, y), rules.placed_cell(today, placement, x, y)),
  )
}

pub proof fn has_sign(sheet: Sheet, map: FloorMap, turn: Turn, frame: Frame, x: Int, y: Int) {
  require sheet.is_of(map, turn, frame), x.abs() < 1 << 60, y.abs() < 1 << 60
  claim sheet.sign(x, y) == sign_of(map.turned_cell(turn, frame.left + x, frame.top + y))
}

pub proof fn score_as_maps_do(
  saved: FloorMap,
  saved_frame: Frame,
  below: Sheet,
  today: FloorMap,
  frame: Frame,
  above: Sheet,
  placement: Placement,
) {
  require below.is_of(saved, :zero, saved_frame), above.is_of(today, placement.turn, frame)

  spec (left, top) = (placement.x + frame.left, placement.y + frame.top)
  spec (x, y) = (left - saved_frame.left, top - saved_frame.top)
  claim below.score(above, x, y) == rules.score(saved, today, placement)

  score_is_a_sum(
    saved,
    today,
    placement,
    (column, row) => points_at(saved, today, placement, column, row),
  )
  spec (cells, area) = (above.cells(), saved.cells())
  prove every column in 0..above.width, row in 0..above.height {
    below.cell_score(above, x, y, column, row)
      == points_at(saved, today, placement, column + left, row + top)
  } by {
    has_sign(above, today, placement.turn, frame, column, row)
    has_sign(below, saved, :zero, saved_frame, column + x, row + y)
  }

  prove every column in area.left..area.right, row in area.top..area.bottom {
    cells.has(column - left, row - top) or points_at(saved, today, placement, column, row) == 0
  } by {
    has_sign(above, today, placement.turn, frame, column - left, row - top)
  }

  sums.are_equal(
    cells,
    (column, row) => below.cell_score(above, x, y, column, row),
    area,
    (column, row) => points_at(saved, today, placement, column, row),
    left,
    top,
  )
}
