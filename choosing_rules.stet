// Which floor should be chosen, in the terms that choosing.stet's claims use. Nothing here is run.

part of floors

// By a true survey of the floors, the report's is chosen. There, its placement is one that
// `floormap.locate` accepts.
spec fn Home.is_found(
  self,
  today: FloorMap,
  range: SearchRange,
  margin: Int,
  least: Int,
  report: FloorReport,
) -> Bool {
  any surveys: List<Survey>, at: Size {
    @is_surveyed_by(surveys, today, range, margin)
      and leads(surveys, margin, least, at)
      and surveys[at].report == report
      and floormap.wins(@floors[at].map, today, range, margin, report.fit.placement)
      and floormap.is_peak(@floors[at].map, today, report.fit.placement)
  }
}

// By a true survey of the floors, that's the reason to refuse.
spec fn Home.is_refused_for(
  self,
  today: FloorMap,
  range: SearchRange,
  margin: Int,
  least: Int,
  why: HomeRefusal,
) -> Bool {
  any surveys: List<Survey> {
    @is_surveyed_by(surveys, today, range, margin) and match why {
      :unknown_floor(_) | :unsure_which_floor(_, _) => is_undecided(surveys, margin, least, why)
      :refused(name, cause) => any at, floor in @floors {
        floor.name == name
          and leads(surveys, margin, least, at)
          and floormap.is_true_reason(floor.map, today, range, margin, cause)
      }
      :bad_area(name, _) => any at, floor in @floors {
        floor.name == name
          and leads(surveys, margin, least, at)
          and surveys[at].report is some(report)
          and floormap.wins(floor.map, today, range, margin, report.fit.placement)
          and floormap.is_peak(floor.map, today, report.fit.placement)
          and overlay.goes_too_far(today, report.fit.placement)
      }
    }
  }
}

spec fn Home.is_surveyed_by(
  self,
  surveys: [Survey],
  today: FloorMap,
  range: SearchRange,
  margin: Int,
) -> Bool {
  surveys.size == @floors.size
    and every i, floor in @floors { surveys[i].is_of(floor, today, range, margin) }
}

// The report has the floor's best placement, with its true numbers, and the ranking shows any tie.
spec fn Survey.is_of(self, floor: Floor, today: FloorMap, range: SearchRange, margin: Int) -> Bool {
  @ranking.margin == margin
    and Search { saved: floor.map, today, range }.is_ranked_by(@ranking)
    and if @report is some(report) {
      report.name == floor.name
        and @ranking.best == report.fit
        and @ranking.is_tied() == floor.is_tied(today, range, margin)
        and floor.is_best(today, range, report.fit.placement)
        and margin <= report.fit.score == rules.score(floor.map, today, report.fit.placement)
        and report.walls.is_of(floor.map, today, report.fit.placement)
    } else {
      floor.scores_under(today, range, margin)
    }
}

spec fn Floor.is_best(self, today: FloorMap, range: SearchRange, placement: Placement) -> Bool {
  range.has(placement) and @scores_under(today, range, rules.score(@map, today, placement) + 1)
}

spec fn Floor.scores_under(self, today: FloorMap, range: SearchRange, limit: Int) -> Bool {
  every placement: Placement {
    if range.has(placement) { rules.score(@map, today, placement) < limit }
  }
}

spec fn Floor.has_matching_walls(self, today: FloorMap, placement: Placement, least: Int) -> Bool {
  rules.passes(
    rules.walls(@map, today, placement, :matched),
    rules.walls(@map, today, placement, :counted),
    least,
  )
}

// It doesn't reach the margin, or `score` leads it by that, or it has just one best placement, and
// its walls don't match there.
spec fn Floor.is_no_rival(
  self,
  today: FloorMap,
  range: SearchRange,
  margin: Int,
  least: Int,
  score: Int,
) -> Bool {
  @scores_under(today, range, margin)
    or @scores_under(today, range, score - margin + 1)
    or any placement: Placement {
      floormap.wins(@map, today, range, 1, placement)
        and not @has_matching_walls(today, placement, least)
    }
}

// More than one placement has the floor's best score, and that reaches the margin.
spec fn Floor.is_tied(self, today: FloorMap, range: SearchRange, margin: Int) -> Bool {
  any one: Placement, other: Placement {
    one != other
      and @is_best(today, range, one)
      and @is_best(today, range, other)
      and rules.score(@map, today, one) >= margin
  }
}

// Today's map belongs at this placement, on the floor at this position. That only depends on scores
// and walls, and not on which placements a search names.
spec fn Home.is_right_place(
  self,
  today: FloorMap,
  range: SearchRange,
  margin: Int,
  least: Int,
  at: Int,
  placement: Placement,
) -> Bool {
  0 <= at < @floors.size
    and floormap.wins(@floors[at].map, today, range, margin, placement)
    and floormap.is_peak(@floors[at].map, today, placement)
    and @floors[at].has_matching_walls(today, placement, least)
    and every i, floor in @floors {
      i == at
        or floor.is_no_rival(
          today,
          range,
          margin,
          least,
          rules.score(@floors[at].map, today, placement),
        )
    }
}

spec fn Survey.has_matching_walls(self, least: Int) -> Bool {
  @report is some(report) and rules.passes(report.walls.matched, report.walls.counted, least)
}

// The report of the floor at this position, if it's a candidate in a home that has any.
spec fn candidate(surveys: [Survey], least: Int, at: Int) -> FloorReport? {
  if not 0 <= at < surveys.size { return none }
  survey = surveys[at]
  if survey.has_matching_walls(least) or survey.ranking.is_tied() { survey.report } else { none }
}

// Tied floors alone don't make a floor known.
spec fn has_candidates(surveys: [Survey], least: Int) -> Bool {
  any survey in surveys { survey.has_matching_walls(least) }
}

spec fn leads(surveys: [Survey], margin: Int, least: Int, at: Int) -> Bool {
  has_candidates(surveys, least)
    and candidate(surveys, least, at) is some(first)
    and every i in 0..surveys.size {
      if i != at and candidate(surveys, least, i) is some(other) {
        first.fit.score - other.fit.score >= margin
      }
    }
}

// Every other candidate scores less, or the same and comes later. It's none if there are none.
spec fn is_highest(
  surveys: [Survey],
  least: Int,
  apart_from: Size?,
  highest: (Size, FloorReport)?,
) -> Bool {
  (highest is not some((at, report))
      or (at != apart_from and candidate(surveys, least, at) == report))
    and every i in 0..surveys.size {
      if i != apart_from and candidate(surveys, least, i) is some(other) {
        highest is some((at, report)) and other.fit.score <= report.fit.score - Int(i < at)
      }
    }
}

// What the two refusals that choose no floor say.
spec fn is_undecided(surveys: [Survey], margin: Int, least: Int, why: HomeRefusal) -> Bool {
  match why {
    :unknown_floor(reports) =>
      not has_candidates(surveys, least) and reports == surveys.filter_map(survey => survey.report)
    :unsure_which_floor(first, next) => has_candidates(surveys, least)
      and first.fit.score - next.fit.score < margin
      and any i: Size, j: Size {
        is_highest(surveys, least, none, (i, first)) and is_highest(surveys, least, i, (j, next))
      }
    :refused(_, _) | :bad_area(_, _) => false
  }
}
