// Which floor should be chosen, in the terms that choosing.stet's claims use. Nothing here is run.
//
// Success is described by scores and walls alone, in `is_right_place`. A refusal can also depend on
// which of a floor's tied placements its search named, so refusals are described by surveys.

part of floors

// What a home is asked.
spec data Choice {
  home: Home,
  today: FloorMap,
  range: SearchRange,
  margin: Margin,
  least_match: LeastMatch,
}

// ## Success

// Today's map belongs at this placement, on the floor at this position. A plain merge with that
// floor would choose it, the walls match there, and no other floor is a rival.
spec fn Choice.is_right_place(self, at: Int, placement: Placement) -> Bool {
  if not 0 <= at < @home.floors.size { return false }
  floor = @home.floors[at]
  floormap.wins(floor.map, @today, @range, @margin, placement)
    and floormap.is_peak(floor.map, @today, placement)
    and floor.has_matching_walls(@today, placement, @least_match)
    and every i, other in @home.floors {
      i == at or @is_no_rival(other, rules.score(floor.map, @today, placement))
    }
}

// The floor doesn't reach the margin, or `score` leads it by that, or it has just one best
// placement, and its walls don't match there.
spec fn Choice.is_no_rival(self, floor: Floor, score: Int) -> Bool {
  floor.scores_under(@today, @range, @margin)
    or floor.scores_under(@today, @range, score - @margin + 1)
    or any placement: Placement {
      floormap.wins(floor.map, @today, @range, 1, placement)
        and not floor.has_matching_walls(@today, placement, @least_match)
    }
}

spec fn Floor.scores_under(self, today: FloorMap, range: SearchRange, limit: Int) -> Bool {
  every placement: Placement {
    if range.has(placement) { rules.score(@map, today, placement) < limit }
  }
}

spec fn Floor.has_matching_walls(self, today: FloorMap, placement: Placement, least: Int) -> Bool {
  rules.passes(
    rules.walls(@map, today, placement, :matched),
    rules.walls(@map, today, placement, :counted),
    least,
  )
}

// The report names the right place, with its true numbers.
spec fn Choice.is_reported_by(self, report: FloorReport) -> Bool {
  any at, floor in @home.floors {
    @is_right_place(at, report.fit.placement) and report.is_of(floor, @today)
  }
}

// It has the floor's name, and the true score and wall match of its placement.
spec fn FloorReport.is_of(self, floor: Floor, today: FloorMap) -> Bool {
  @name == floor.name
    and @fit.score == rules.score(floor.map, today, @fit.placement)
    and @walls.is_of(floor.map, today, @fit.placement)
}

// No place is right but the one in the report.
spec fn Choice.has_no_other_place(self, report: FloorReport) -> Bool {
  every at: Int, placement: Placement {
    if @is_right_place(at, placement) {
      report.name == @home.floors[at].name and report.fit.placement == placement
    }
  }
}

// There's a right place, and it puts no known cell beyond the limit on coordinates.
spec fn Choice.can_merge(self) -> Bool {
  any at: Int, placement: Placement {
    @is_right_place(at, placement) and not overlay.goes_too_far(@today, placement)
  }
}

spec fn Choice.leads_tied_floors(self, score: Int) -> Bool {
  every floor in @home.floors {
    if floor.is_tied(@today, @range, @margin) {
      floor.scores_under(@today, @range, score - @margin + 1)
    }
  }
}

// More than one placement has the floor's best score, and that reaches the margin.
spec fn Floor.is_tied(self, today: FloorMap, range: SearchRange, margin: Int) -> Bool {
  any one: Placement, other: Placement {
    one != other
      and @is_best(today, range, one)
      and @is_best(today, range, other)
      and rules.score(@map, today, one) >= margin
  }
}

spec fn Floor.is_best(self, today: FloorMap, range: SearchRange, placement: Placement) -> Bool {
  range.has(placement) and @scores_under(today, range, rules.score(@map, today, placement) + 1)
}

// Today's map has been merged into the floor that's reported, and the others are as before.
spec fn Home.is_made_from(
  self,
  before: Home,
  today: FloorMap,
  keep_to_saved_area: Bool,
  merged: HomeMerged,
) -> Bool {
  @floors.size == before.floors.size and every i, floor in before.floors {
    @floors[i].name == floor.name
      and if floor.name == merged.report.name {
        merged.with_map(@floors[i].map).is_made_from(floor.map, today, keep_to_saved_area)
      } else {
        @floors[i] == floor
      }
  }
}

// The same outcome, in the form that a plain merge returns.
spec fn HomeMerged.with_map(self, map: FloorMap) -> Merged {
  Merged { fit: @report.fit, map, changes: @changes }
}

// ## Refusals

// By a true survey of the floors, that's the reason to refuse.
spec fn Choice.is_refused_for(self, why: HomeRefusal) -> Bool {
  any surveys: List<Survey> {
    @home.is_surveyed_by(surveys, @today, @range, @margin) and match why {
      :unknown_floor(_) | :unsure_which_floor(_, _) =>
        is_undecided(surveys, @margin, @least_match, why)
      :refused(name, cause) => any at, floor in @home.floors {
        floor.name == name
          and leads(surveys, @margin, @least_match, at)
          and floormap.is_true_reason(floor.map, @today, @range, @margin, cause)
      }
      :bad_area(name, _) => any at, floor in @home.floors {
        floor.name == name
          and leads(surveys, @margin, @least_match, at)
          and surveys[at].report is some(report)
          and @is_right_place(at, report.fit.placement)
          and overlay.goes_too_far(@today, report.fit.placement)
      }
    }
  }
}

spec fn Home.is_surveyed_by(
  self,
  surveys: [Survey],
  today: FloorMap,
  range: SearchRange,
  margin: Int,
) -> Bool {
  surveys.size == @floors.size
    and every i, floor in @floors { surveys[i].is_of(floor, today, range, margin) }
}

// The report has the floor's best placement, with its true numbers, and the ranking shows any tie.
spec fn Survey.is_of(self, floor: Floor, today: FloorMap, range: SearchRange, margin: Int) -> Bool {
  @ranking.margin == margin
    and Search { saved: floor.map, today, range }.is_ranked_by(@ranking)
    and if @report is some(report) {
      report.is_of(floor, today)
        and @ranking.best == report.fit
        and @ranking.is_tied() == floor.is_tied(today, range, margin)
        and floor.is_best(today, range, report.fit.placement)
        and report.fit.score >= margin
    } else {
      floor.scores_under(today, range, margin)
    }
}

// For each floor, its report if it's a candidate, and otherwise none.
spec fn candidate_reports(surveys: [Survey], least: Int) -> [FloorReport?] {
  surveys.map(survey => if is_candidate(survey, surveys, least) { survey.report } else { none })
}

// Its walls match, or it's tied and some floor's walls match.
spec fn is_candidate(survey: Survey, surveys: [Survey], least: Int) -> Bool {
  survey.has_matching_walls(least)
    or (survey.ranking.is_tied() and any other in surveys { other.has_matching_walls(least) })
}

spec fn Survey.has_matching_walls(self, least: Int) -> Bool {
  @report is some(report) and rules.passes(report.walls.matched, report.walls.counted, least)
}

// The floor at this position is a candidate, and leads the others by the margin.
spec fn leads(surveys: [Survey], margin: Int, least: Int, at: Int) -> Bool {
  candidates = candidate_reports(surveys, least)
  0 <= at < candidates.size and candidates[at] is some(first) and every i in 0..candidates.size {
    if i != at and candidates[i] is some(other) { first.fit.score - other.fit.score >= margin }
  }
}

// Every other candidate scores less, or the same and comes later. It's none if there are none.
spec fn is_highest(
  candidates: [FloorReport?],
  apart_from: Size?,
  leader: (Size, FloorReport)?,
) -> Bool {
  (leader is not some((at, report))
      or (at != apart_from and at < candidates.size and candidates[at] == report))
    and every i in 0..candidates.size {
      if i != apart_from and candidates[i] is some(other) {
        leader is some((at, report)) and other.fit.score <= report.fit.score - Int(i < at)
      }
    }
}

// What the two refusals that choose no floor say.
spec fn is_undecided(surveys: [Survey], margin: Int, least: Int, why: HomeRefusal) -> Bool {
  candidates = candidate_reports(surveys, least)
  match why {
    :unknown_floor(reports) => reports == surveys.filter_map(survey => survey.report)
      and every candidate in candidates { candidate is none }
    :unsure_which_floor(first, next) => first.fit.score - next.fit.score < margin
      and any i: Size, j: Size {
        is_highest(candidates, none, (i, first)) and is_highest(candidates, i, (j, next))
      }
    :refused(_, _) | :bad_area(_, _) => false
  }
}
