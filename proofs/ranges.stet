// Which placements have to be scored, and how their scores are made up.

part of search

// The placement is in one of the first `count` ranges.
spec fn is_among(placement: Placement, ranges: [(Turn, Area)], count: Int) -> Bool {
  any i in 0..min(count, ranges.size) {
    ranges[i].0 == placement.turn and ranges[i].1.has(placement.x, placement.y)
  }
}

spec fn do_overlap(saved: Area, today: Area, placement: Placement) -> Bool {
  moving = today.turned(placement.turn)
  moving.left + placement.x <= saved.right
    and moving.right + placement.x >= saved.left
    and moving.top + placement.y <= saved.bottom
    and moving.bottom + placement.y >= saved.top
}

// The ranges are within the search's, and what they leave out scores 0.
spec fn Search.is_narrowed_to(self, ranges: [(Turn, Area)]) -> Bool {
  every placement: Placement {
    if is_among(placement, ranges, ranges.size) {
      @range.has(placement)
    } else {
      not @range.has(placement) or @score(placement) == 0
    }
  }
}

spec fn is_known_within(map: FloorMap, area: Area?) -> Bool {
  every x: Int, y: Int {
    map.cell(x, y) == :unknown or (area is some(known) and known.has(x, y))
  }
}

// Known cells that don't overlap score nothing.
proof fn apart_score_nothing(search: Search, saved_area: Area?, today_area: Area?) {
  require is_known_within(search.saved, saved_area), is_known_within(search.today, today_area)
  claim every placement: Placement {
    (saved_area is some(saved)
        and today_area is some(today)
        and do_overlap(saved, today, placement))
      or search.score(placement) == 0
  } by {
    no_points_score_nothing(search.saved, search.today, placement)
  }
}

proof fn no_points_score_nothing(saved: FloorMap, today: FloorMap, placement: Placement) {
  spec area = saved.cells()
  claim if every x in area.left..area.right, y in area.top..area.bottom {
    saved.cell(x, y) == :unknown or rules.placed_cell(today, placement, x, y) == :unknown
  } {
    rules.score(saved, today, placement) == 0
  } by {
    sums.is_bounded(
      saved.cells(),
      (x, y) => rules.points(saved.cell(x, y), rules.placed_cell(today, placement, x, y)),
      0,
      0,
    )
  }
}

proof fn turned_frame_holds(frame: Frame, map: FloorMap, turn: Turn) {
  require frame.holds(map, :zero)
  claim frame.turned(turn).holds(map, turn)
}

// The columns of offsets before x are done, and so is that one above y.
spec fn Search.is_ranked_up_to(
  self,
  ranking: Ranking,
  turn: Turn,
  offsets: Area,
  x: Int,
  y: Int,
) -> Bool {
  @has_true_fits(ranking) and every placement: Placement {
    is_done = placement.x < x or (placement.x == x and placement.y < y)
    if placement.turn == turn and offsets.has(placement.x, placement.y) and is_done {
      ranking.accounts_for(placement, @score(placement))
    }
  }
}
