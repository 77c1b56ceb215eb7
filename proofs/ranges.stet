// Which placements have to be scored, and how their scores are made up.

part of search

// The placement is in one of the first `count` ranges.
spec fn is_among(placement: Placement, ranges: [(Turn, Area)], count: Int) -> Bool {
  any i in 0..min(count, ranges.size) {
    ranges[i].0 == placement.turn and ranges[i].1.has(placement.x, placement.y)
  }
}

spec fn do_overlap(saved: Area, today: Area, placement: Placement) -> Bool {
  moving = today.turned(placement.turn)
  moving.left + placement.x <= saved.right
    and moving.right + placement.x >= saved.left
    and moving.top + placement.y <= saved.bottom
    and moving.bottom + placement.y >= saved.top
}

// The ranges are within the search's, and what they leave out scores 0.
spec fn Search.is_narrowed_to(self, ranges: [(Turn, Area)]) -> Bool {
  every placement: Placement {
    if is_among(placement, ranges, ranges.size) {
      @range.has(placement)
    } else {
      not @range.has(placement) or @score(placement) == 0
    }
  }
}

spec fn is_known_within(map: FloorMap, area: Area?) -> Bool {
  every x: Int, y: Int {
    map.cell(x, y) == :unknown or (area is some(known) and known.has(x, y))
  }
}

// Known cells that don't overlap score nothing.
proof fn apart_score_nothing(search: Search, saved_area: Area?, today_area: Area?) {
  require is_known_within(search.saved, saved_area), is_known_within(search.today, today_area)
  claim every placement: Placement {
    (saved_area is some(saved)
        and today_area is some(today)
        and do_overlap(saved, today, placement))
      or search.score(placement) == 0
  } by {
    no_points_score_nothing(search.saved, search.today, placement)
  }
}

proof fn no_points_score_nothing(saved: FloorMap, today: FloorMap, placement: Placement) {
  spec area = saved.cells()
  claim if every x in area.left..area.right, y in area.top..area.bottom {
    saved.cell(x, y) == :unknown or rules.placed_cell(today, placement, x, y) == :unknown
  } {
    rules.score(saved, today, placement) == 0
  } by {
    sums.is_bounded(
      saved.cells(),
      (x, y) => rules.points(saved.cell(x, y), rules.placed_cell(today, placement, x, y)),
      0,
      0,
    )
  }
}

proof fn turned_frame_holds(frame: Frame, map: FloorMap, turn: Turn) {
  require frame.holds(map, :zero)
  claim frame.turned(turn).holds(map, turn)
}

// No placement gets more than this from forbidden cells.
spec fn is_bonus(bonus: Int, saved: FloorMap, today: FloorMap) -> Bool {
  every placement: Placement { 0 <= layer_score(saved, today, placement, :no_go) <= bonus }
}

proof fn counts_are_a_bonus(saved: FloorMap, today: FloorMap, bonus: Int) {
  require bonus
    >= min(saved.count_in(saved.cells(), :forbidden), today.count_in(today.cells(), :forbidden))
  claim is_bonus(bonus, saved, today)

  prove every placement: Placement {
    0 <= layer_score(saved, today, placement, :no_go) <= bonus
  } by {
    no_go_is_within_saved(saved, today, placement)
    no_go_is_within_today(saved, today, placement)
  }
}

proof fn no_go_is_within_saved(saved: FloorMap, today: FloorMap, placement: Placement) {
  claim 0
    <= layer_score(saved, today, placement, :no_go)
    <= saved.count_in(saved.cells(), :forbidden)

  spec all = saved.cells()
  sheets.layer_score_is_a_sum(
    saved,
    today,
    placement,
    :no_go,
    (x, y) => layer_points(saved, today, placement, :no_go, x, y),
  )
  grid.count_is_a_sum(saved, all, :forbidden, (x, y) => Int(saved.cell(x, y) == :forbidden))
  sums.is_at_most(
    all,
    (x, y) => layer_points(saved, today, placement, :no_go, x, y),
    all,
    (x, y) => Int(saved.cell(x, y) == :forbidden),
    0,
    0,
  )
  sums.is_bounded(all, (x, y) => layer_points(saved, today, placement, :no_go, x, y), 0, 1)
}

proof fn no_go_is_within_today(saved: FloorMap, today: FloorMap, placement: Placement) {
  claim layer_score(saved, today, placement, :no_go) <= today.count_in(today.cells(), :forbidden)

  spec motion = Motion { turn: placement.turn, right: placement.x, down: placement.y }
  spec moved = motion.moved(today.cells())
  sheets.layer_score_is_a_sum(
    saved,
    today,
    placement,
    :no_go,
    (x, y) => layer_points(saved, today, placement, :no_go, x, y),
  )
  grid.count_is_a_sum(
    today,
    today.cells(),
    :forbidden,
    (x, y) => Int(today.cell(x, y) == :forbidden),
  )
  views.sum_is_moved(
    motion,
    today.cells(),
    (x, y) => Int(today.cell(x, y) == :forbidden),
    (x, y) => Int(rules.placed_cell(today, placement, x, y) == :forbidden),
  )
  sums.is_at_most(
    saved.cells(),
    (x, y) => layer_points(saved, today, placement, :no_go, x, y),
    moved,
    (x, y) => Int(rules.placed_cell(today, placement, x, y) == :forbidden),
    0,
    0,
  )
}

spec fn Layers.are_of(self, map: FloorMap, turn: Turn, frame: Frame) -> Bool {
  @floor.is_of(map, turn, frame, :floor)
    and (@no_go is not some(sheet) or sheet.is_of(map, turn, frame, :no_go))
}

spec fn Layers.score(self, today: Layers, x: Int, y: Int) -> Int {
  @floor.score(today.floor, x, y)
    + if @no_go is some(below) and today.no_go is some(above) {
      below.score(above, x, y)
    } else {
      0
    }
}

proof fn layers_score_as_maps_do(
  saved: FloorMap,
  saved_frame: Frame,
  below: Layers,
  today: FloorMap,
  frame: Frame,
  above: Layers,
  placement: Placement,
) {
  require below.are_of(saved, :zero, saved_frame), above.are_of(today, placement.turn, frame)
  require (below.no_go is not none and above.no_go is not none) or is_bonus(0, saved, today)
  claim rules.score(saved, today, placement) == below.score(
    above,
    placement.x + frame.left - saved_frame.left,
    placement.y + frame.top - saved_frame.top,
  )

  sheets.layers_add_up(saved, today, placement)
  sheets.score_as_maps_do(
    saved, saved_frame, below.floor, today, frame, above.floor, placement, :floor,
  )
  if below.no_go is some(lower) and above.no_go is some(upper) {
    sheets.score_as_maps_do(saved, saved_frame, lower, today, frame, upper, placement, :no_go)
  }
}

// The columns of offsets before x are done, and so is that one above y.
spec fn Search.is_ranked_up_to(
  self,
  ranking: Ranking,
  turn: Turn,
  offsets: Area,
  x: Int,
  y: Int,
) -> Bool {
  @has_true_fits(ranking) and every placement: Placement {
    is_done = placement.x < x or (placement.x == x and placement.y < y)
    if placement.turn == turn and offsets.has(placement.x, placement.y) and is_done {
      ranking.accounts_for(placement, @score(placement))
    }
  }
}
