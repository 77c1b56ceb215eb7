// Finds which of a home's floors the robot is on, and merges today's map into that one.

part of floors

// A floor's best placement in the range, and how well the walls match there.
pub data FloorReport { name: Text, fit: Fit, walls: WallMatch }

// A floor is a candidate if its best placement reaches the margin, and its walls match there. If
// there's one such, so is every floor whose best placements tie and reach the margin.
pub type HomeRefusal =
  | unknown_floor(List<FloorReport>)              // No candidate. These floors reach the margin.
  | unsure_which_floor(FloorReport, FloorReport)  // The two highest candidates are too close.
  | refused(Text, Refusal)                        // This floor was chosen, but no placement on it.
  | bad_area(Text, BadArea)                       // This floor was chosen, but can't grow so far.

HomeRefusal is Shown {
  fn text(self) -> Text {
    match self {
      :unknown_floor(_) => "no floor of the home matches today's map"
      :unsure_which_floor(first, next) => "the floors {first.name} and {next.name} are too close, "
        + "with scores of {first.fit.score} and {next.fit.score}"
      :refused(name, why) => "on the floor {name}, {why}"
      :bad_area(name, why) => "on the floor {name}, {why}"
    }
  }
}

// `changes` is as in `Merged`. The merged map itself is in the home.
pub data HomeMerged { report: FloorReport, changes: FloorMap }

// What the search of one floor found. There's a report if its best placement reaches the margin.
data Survey { ranking: Ranking, report: FloorReport? }

// Says where the robot is. The floor is the candidate that leads the others by the margin, and the
// placement is the one that `floormap.locate` finds on it.
pub fn Home.locate(
  self,
  today: FloorMap,
  range: SearchRange,
  margin: Margin,
  least_match: LeastMatch,
) -> FloorReport fails HomeRefusal {
  spec choice = Choice { home: self, today, range, margin, least_match }
  claim if succeeds { choice.is_reported_by(result) }
  claim if fails why { choice.is_refused_for(why) }
  claim never fails :bad_area(_, _)

  @find(today, range, margin, least_match).1
}

// Merges today's map into the floor that `locate` finds, as `floormap.merge` would.
pub fn Home.merge(
  edit self,
  today: FloorMap,
  range: SearchRange,
  margin: Margin,
  least_match: LeastMatch,
  keep_to_saved_area: Bool = false,
) -> HomeMerged fails HomeRefusal {
  spec choice = Choice { home: old self, today, range, margin, least_match }

  // The floor's walls match, and it leads every other candidate by the margin.
  claim if succeeds { choice.is_reported_by(result.report) }

  // So it leads every tied floor by the margin, whatever that floor's walls.
  claim if succeeds { choice.leads_tied_floors(result.report.fit.score) }

  // Whether the map is merged, and where, never depends on which tied placements are reported.
  claim if succeeds { choice.has_no_other_place(result.report) }
  claim succeeds == choice.can_merge()

  // A refusal gives a true reason, and changes no floor.
  claim if fails why { choice.is_refused_for(why) and self == old self }

  // Just one floor changes, and exactly as merging with that floor alone would.
  claim if succeeds { @is_made_from(old self, today, keep_to_saved_area, result) }
  claim every i, floor in old @floors {
    if floormap.merge(floor.map, today, range, margin, keep_to_saved_area) returns alone {
      if succeeds and floor.name == result.report.name { alone == result.with_map(@floors[i].map) }
    }
  }

  (at, report) = @find(today, range, margin, least_match)
  merged = overlay.overlay(@floors[at].map, today, report.fit, keep_to_saved_area) catch why {
    fail :bad_area(report.name, why)
  }

  @floors[at].map = take merged.map
  HomeMerged { report, changes: take merged.changes }
}

// Returns the position of the robot's floor, and its report.
fn Home.find(
  self,
  today: FloorMap,
  range: SearchRange,
  margin: Margin,
  least_match: LeastMatch,
) -> (Size, FloorReport) fails HomeRefusal {
  spec choice = Choice { home: self, today, range, margin, least_match }
  claim if succeeds {
    choice.is_right_place(result.0, result.1.fit.placement)
      and result.1.is_of(@floors[result.0], today)
  }

  claim every at: Int, placement: Placement {
    if choice.is_right_place(at, placement) {
      succeeds and result.0 == at and result.1.fit.placement == placement
    }
  }

  claim if fails why { choice.is_refused_for(why) }
  claim never fails :bad_area(_, _)

  surveys = @surveys(today, range, margin)
  proof right_place_leads(choice, surveys)
  (at, report) = choose(surveys, margin, least_match)

  // Keeping the ranking saves a second search of the floor.
  _ = floormap.settle(@floors[at].map, today, range, surveys[at].ranking) catch why {
    fail :refused(report.name, why)
  }

  proof leader_is_right(choice, surveys, at, report)
  (at, report)
}

fn Home.surveys(self, today: FloorMap, range: SearchRange, margin: Margin) -> List<Survey> {
  claim @is_surveyed_by(result, today, range, margin)

  var surveys = List<Survey>()
  for floor in @floors { surveys.push(floor.survey(today, range, margin)) }
  surveys
}

fn Floor.survey(self, today: FloorMap, range: SearchRange, margin: Margin) -> Survey {
  claim result.is_of(self, today, range, margin)

  // If placements tie, it's the one that the floor alone names.
  claim if floormap.locate(@map, today, range, margin) fails :too_close(best, _) {
    result.report is some(report) and report.fit == best
  }

  ranking = search.rank(@map, today, range, margin)
  if ranking.best is some(fit) and fit.score >= margin {
    report = FloorReport { name: @name, fit, walls: walls.match_at(@map, today, fit.placement) }
    return Survey { ranking, report }
  }

  Survey { ranking, report: none }
}

// Returns the candidate that leads the others by the margin.
fn choose(surveys: [Survey], margin: Margin, least_match: LeastMatch) -> (Size, FloorReport)
    fails HomeRefusal {
  claim if succeeds {
    leads(surveys, margin, least_match, result.0) and surveys[result.0].report == result.1
  }

  claim if fails why { is_undecided(surveys, margin, least_match, why) }

  (at, first) = highest_candidate(surveys, least_match, apart_from: none)
    else fail :unknown_floor(surveys.filter_map(survey => survey.report))
  if highest_candidate(surveys, least_match, apart_from: at) is some((_, next))
      and first.fit.score - next.fit.score < margin {
    fail :unsure_which_floor(first, next)
  }

  (at, first)
}

// Of the candidates with the same score, it's the earliest.
fn highest_candidate(
  surveys: [Survey],
  least_match: LeastMatch,
  apart_from: Size?,
) -> (Size, FloorReport)? {
  spec candidates = candidate_reports(surveys, least_match)
  claim is_highest(candidates, apart_from, result)

  is_known = surveys.any(survey => survey.passes(least_match))
  var highest: (Size, FloorReport)? = none
  for at, survey in surveys {
    // `highest` is the answer for the floors so far.
    invariant is_highest(candidates[..at], apart_from, highest)

    report = survey.report else continue
    if at == apart_from { continue }

    // A tied floor's walls may match at a placement other than the one in its report, so it can't
    // be set aside. But tied floors alone don't make a floor known.
    is_candidate = survey.passes(least_match) or (is_known and survey.ranking.is_tied())
    if is_candidate and (highest is not some((_, best)) or report.fit.score > best.fit.score) {
      highest = (at, report)
    }
  }

  highest
}

fn Survey.passes(self, least_match: LeastMatch) -> Bool {
  @report is some(report) and report.walls.passes(least_match)
}
