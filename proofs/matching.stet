// Why counting bits square by square gives a wall match.

part of walls

spec data Pair { saved: FloorMap, today: FloorMap, placement: Placement }

spec fn Pair.at(self, tally: Tally, x: Int, y: Int) -> Int {
  walls_at(@saved, @today, @placement, tally, x, y)
}

spec fn Pair.count(self, tally: Tally, part: Rect) -> Int {
  opaque

  claim result == 0 or (part.left < part.right and part.top < part.bottom) by {
    sums.is_bounded(part, (x, y) => @at(tally, x, y), 0, 2)
  }

  sum_over(part, (x, y) => @at(tally, x, y))
}

spec fn WallMatch.number(self, tally: Tally) -> Int {
  if tally == :matched { @matched } else { @counted }
}

// Both maps know the spot.
spec fn Pair.meets_at(self, x: Int, y: Int) -> Bool {
  @saved.cell(x, y) != :unknown and placed_cell(@today, @placement, x, y) != :unknown
}

spec fn Pair.meets_within(self, part: Rect) -> Bool {
  every x: Int, y: Int {
    if @meets_at(x, y) { part.has(x, y) }
  }
}

proof fn split_at_column(pair: Pair, part: Rect, at: Int) {
  require part.left <= at <= part.right
  claim every tally: Tally {
    pair.count(tally, part)
      == pair.count(tally, Rect { ..part, right: at })
        + pair.count(tally, Rect { ..part, left: at })
  } by {
    sums.split_at_column(part, at, (x, y) => pair.at(tally, x, y))
  }
}

proof fn split_at_row(pair: Pair, part: Rect, at: Int) {
  require part.top <= at <= part.bottom
  claim every tally: Tally {
    pair.count(tally, part)
      == pair.count(tally, Rect { ..part, bottom: at })
        + pair.count(tally, Rect { ..part, top: at })
  } by {
    sums.split_at_row(part, at, (x, y) => pair.at(tally, x, y))
  }
}

proof fn nothing_is_counted(pair: Pair, part: Rect) {
  require every x in part.left..part.right, y in part.top..part.bottom { not pair.meets_at(x, y) }
  claim every tally: Tally { pair.count(tally, part) == 0 } by {
    sums.is_bounded(part, (x, y) => pair.at(tally, x, y), 0, 0)
  }
}

proof fn all_is_counted(pair: Pair, part: Rect) {
  require pair.meets_within(part)
  claim every tally: Tally {
    pair.count(tally, part) == rules.walls(pair.saved, pair.today, pair.placement, tally)
  } by {
    spec (saved, today, placement) = (pair.saved, pair.today, pair.placement)
    sums.are_equal(
      part,
      (x, y) => pair.at(tally, x, y),
      saved.cells(),
      (x, y) => walls_at(saved, today, placement, tally, x, y),
      0,
      0,
    )
  }
}

spec fn lanes(own: Tile, other: Tile, tally: Tally, y: Row) -> u64 {
  if tally == :matched { matched_lanes(own, other, y) } else { counted_lanes(own, other, y) }
}

spec fn tile_count(own: Tile, other: Tile, tally: Tally, rows: Int) -> Int {
  decreases rows

  if not 0 < rows <= side { return 0 }
  tile_count(own, other, tally, rows - 1) + lanes(own, other, tally, rows - 1).count_ones()
}

spec fn is_wall_in_row(tile: Tile, x: Row, y: Lane) -> Bool {
  tile.cell(x, y) == :blocked or tile.cell(x + 1, y) == :blocked or tile.cell(x + 2, y) == :blocked
}

// The square's cell (x, y) is one of `own`'s walls that adds to the tally.
spec fn is_tallied(own: Tile, other: Tile, tally: Tally, x: Row, y: Row) -> Bool {
  own.cell(x + 1, y + 1) == :blocked
    and other.cell(x + 1, y + 1) != :unknown
    and (tally == :counted
      or is_wall_in_row(other, x, y)
      or is_wall_in_row(other, x, y + 1)
      or is_wall_in_row(other, x, y + 2))
}

proof fn lanes_are_tallied(own: Tile, other: Tile, tally: Tally, y: Row) {
  claim every x in 0..64 {
    has_bit(lanes(own, other, tally, y), x) == (x < side and is_tallied(own, other, tally, x, y))
  }
}

// The tiles have the square from (left, top), and the cells around it.
spec fn Pair.has_copies(self, below: Tile, above: Tile, left: Int, top: Int) -> Bool {
  every x in 0..64, y in 0..64 {
    @saved.cell(left - 1 + x, top - 1 + y) == below.cell(x, y)
      and placed_cell(@today, @placement, left - 1 + x, top - 1 + y) == above.cell(x, y)
  }
}

proof fn row_is_counted(
  pair: Pair,
  below: Tile,
  above: Tile,
  left: Int,
  top: Int,
  tally: Tally,
  y: Row,
) {
  require pair.has_copies(below, above, left, top)

  spec (first, second) = (lanes(below, above, tally, y), lanes(above, below, tally, y))
  claim pair.count(tally, rect(left, top + y, side, 1)) == first.count_ones() + second.count_ones()

  lanes_are_tallied(below, above, tally, y)
  lanes_are_tallied(above, below, tally, y)
  prove every x in 0..side {
    pair.at(tally, left + x, top + y) == Int(has_bit(first, x)) + Int(has_bit(second, x))
  }

  bits_are_summed(pair, tally, left, top + y, first, second)
}

// This is a lemma of its own so that its closures are over plain variables (see `sums.are_same`).
proof fn bits_are_summed(pair: Pair, tally: Tally, left: Int, top: Int, first: u64, second: u64) {
  require every x in side..64 { not has_bit(first, x) and not has_bit(second, x) }
  require every x in 0..side {
    pair.at(tally, left + x, top) == Int(has_bit(first, x)) + Int(has_bit(second, x))
  }

  claim pair.count(tally, rect(left, top, side, 1)) == first.count_ones() + second.count_ones()

  // Each word's bits are a sum over a row,
  sums.row_is_counted(left, top, (x, _) => Int(has_bit(first, x - left)), first, 0)
  sums.row_is_counted(left, top, (x, _) => Int(has_bit(second, x - left)), second, 0)

  // the two sums add up,
  sums.add_up(
    rect(left, top, 64, 1),
    (x, _) => Int(has_bit(first, x - left)) + Int(has_bit(second, x - left)),
    (x, _) => Int(has_bit(first, x - left)),
    1,
    (x, _) => Int(has_bit(second, x - left)),
  )

  // and the last two lanes add nothing.
  sums.are_equal(
    rect(left, top, side, 1),
    (x, y) => pair.at(tally, x, y),
    rect(left, top, 64, 1),
    (x, _) => Int(has_bit(first, x - left)) + Int(has_bit(second, x - left)),
    0,
    0,
  )
}

proof fn square_is_counted(pair: Pair, below: Tile, above: Tile, left: Int, top: Int, rows: Int) {
  decreases rows
  require pair.has_copies(below, above, left, top), 0 <= rows <= side
  claim every tally: Tally {
    pair.count(tally, rect(left, top, side, rows))
      == tile_count(below, above, tally, rows) + tile_count(above, below, tally, rows)
  }

  if rows > 0 {
    square_is_counted(pair, below, above, left, top, rows - 1)
    split_at_row(pair, rect(left, top, side, rows), top + rows - 1)
    row_is_counted(pair, below, above, left, top, :counted, rows - 1)
    row_is_counted(pair, below, above, left, top, :matched, rows - 1)
  }
}

proof fn apart_maps_match_nothing(pair: Pair) {
  claim if pair.meets_within(rect(0, 0, 0, 0)) {
    every tally: Tally {
      rules.walls(pair.saved, pair.today, pair.placement, tally) == 0
    }
  }

  if pair.meets_within(rect(0, 0, 0, 0)) { all_is_counted(pair, rect(0, 0, 0, 0)) }
}
