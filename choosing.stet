// Finds which of a home's floors the robot is on, and merges today's map into that one.

part of floors

// A floor's best placement in the range, and how well the walls match there.
pub data FloorReport { name: Text, fit: Fit, walls: WallMatch }

// A floor is a candidate if its best placement reaches the margin, and its walls match there. If
// there's one such, so is every floor whose best placements tie and reach the margin.
pub type HomeRefusal =
  | unknown_floor(List<FloorReport>)              // No candidate. These floors reach the margin.
  | unsure_which_floor(FloorReport, FloorReport)  // The two highest candidates are too close.
  | refused(Text, Refusal)                        // This floor was chosen, but no placement on it.
  | bad_area(Text, BadArea)                       // This floor was chosen, but can't grow so far.

HomeRefusal is Shown {
  fn text(self) -> Text {
    match self {
      :unknown_floor(_) => "no floor of the home matches today's map"
      :unsure_which_floor(first, next) => "the floors {first.name} and {next.name} are too close, "
        + "with scores of {first.fit.score} and {next.fit.score}"
      :refused(name, why) => "on the floor {name}, {why}"
      :bad_area(name, why) => "on the floor {name}, {why}"
    }
  }
}

// `changes` is as in `Merged`. The merged map itself is in the home.
pub data HomeMerged { report: FloorReport, changes: FloorMap }

// What the search of one floor found. There's a report if its best placement reaches the margin.
data Survey { ranking: Ranking, report: FloorReport? }

// Says where the robot is. The floor is the candidate that leads the others by the margin, and the
// placement is the one that `floormap.locate` finds on it.
pub fn Home.locate(
  self,
  today: FloorMap,
  range: SearchRange,
  margin: Margin,
  least_match: LeastMatch,
) -> FloorReport fails HomeRefusal {
  claim if succeeds { @is_found(today, range, margin, least_match, result) }
  claim if fails why { @is_refused_for(today, range, margin, least_match, why) }
  claim never fails :bad_area(_, _)

  @find(today, range, margin, least_match).1
}

// Merges today's map into the floor that `locate` finds, as `floormap.merge` would.
pub fn Home.merge(
  edit self,
  today: FloorMap,
  range: SearchRange,
  margin: Margin,
  least_match: LeastMatch,
  keep_to_saved_area: Bool = false,
) -> HomeMerged fails HomeRefusal {
  claim if succeeds {
    (old self).is_found(today, range, margin, least_match, result.report)
  }

  claim if fails why {
    (old self).is_refused_for(today, range, margin, least_match, why)
  }

  // One floor changes, just as it would alone, and a refusal changes none.
  claim if fails { self == old self }
  claim if succeeds {
    @floors.size == old @floors.size and every i, floor in old @floors {
      merged = Merged { fit: result.report.fit, map: @floors[i].map, changes: result.changes }
      @floors[i].name == floor.name
        and if floor.name == result.report.name {
          merged.is_made_from(floor.map, today, keep_to_saved_area)
        } else {
          @floors[i] == floor
        }
    }
  }

  claim every i, floor in old @floors {
    if floormap.merge(floor.map, today, range, margin, keep_to_saved_area) returns alone {
      if succeeds and floor.name == result.report.name {
        alone.fit == result.report.fit
          and alone.map == @floors[i].map
          and alone.changes == result.changes
      }
    }
  }

  // The floor that's changed has matching walls, and no other floor fits about as well.
  claim if succeeds {
    any at, floor in old @floors {
      floor.name == result.report.name
        and (old self).is_right_place(
          today, range, margin, least_match, at, result.report.fit.placement,
        )
    }
  }

  // If there's such a place, the map is merged there, whichever tied placements the searches name.
  claim every at in 0..(old @floors).size, placement: Placement {
    if (old self).is_right_place(today, range, margin, least_match, at, placement) {
      fails == overlay.goes_too_far(today, placement)
        and if succeeds {
          result.report.name == (old @floors)[at].name and result.report.fit.placement == placement
        }
    }
  }

  // It leads every tied floor by the margin, whatever that floor's walls.
  claim if succeeds {
    every floor in old @floors {
      if floor.is_tied(today, range, margin) {
        floor.scores_under(today, range, result.report.fit.score - margin + 1)
      }
    }
  }

  (at, report) = @find(today, range, margin, least_match)
  merged = overlay.overlay(@floors[at].map, today, report.fit, keep_to_saved_area) catch why {
    fail :bad_area(report.name, why)
  }

  @floors[at].map = take merged.map
  HomeMerged { report, changes: take merged.changes }
}

// Returns the position of the robot's floor, and its report.
fn Home.find(
  self,
  today: FloorMap,
  range: SearchRange,
  margin: Margin,
  least_match: LeastMatch,
) -> (Size, FloorReport) fails HomeRefusal {
  claim if succeeds {
    result.0 < @floors.size
      and @floors[result.0].name == result.1.name
      and @is_found(today, range, margin, least_match, result.1)
  }

  claim if fails why { @is_refused_for(today, range, margin, least_match, why) }
  claim never fails :bad_area(_, _)

  claim if succeeds {
    @is_right_place(today, range, margin, least_match, result.0, result.1.fit.placement)
  }

  claim every at: Int, placement: Placement {
    if @is_right_place(today, range, margin, least_match, at, placement) {
      succeeds and result.0 == at and result.1.fit.placement == placement
    }
  }

  surveys = @surveys(today, range, margin)
  proof right_place_leads(self, surveys, today, range, margin, least_match)
  (at, report) = choose(surveys, margin, least_match)

  // Keeping the ranking saves a second search of the floor.
  _ = floormap.settle(@floors[at].map, today, range, surveys[at].ranking) catch why {
    fail :refused(report.name, why)
  }

  proof leader_is_right(self, surveys, today, range, margin, least_match, at, report)
  (at, report)
}

fn Home.surveys(self, today: FloorMap, range: SearchRange, margin: Margin) -> List<Survey> {
  claim @is_surveyed_by(result, today, range, margin)

  var surveys = List<Survey>()
  for floor in @floors { surveys.push(floor.survey(today, range, margin)) }
  surveys
}

fn Floor.survey(self, today: FloorMap, range: SearchRange, margin: Margin) -> Survey {
  claim result.is_of(self, today, range, margin)

  // If placements tie, it's the one that the floor alone names.
  claim if floormap.locate(@map, today, range, margin) fails :too_close(best, _) {
    result.report is some(report) and report.fit == best
  }

  ranking = search.rank(@map, today, range, margin)
  if ranking.best is some(fit) and fit.score >= margin {
    report = FloorReport { name: @name, fit, walls: walls.match_at(@map, today, fit.placement) }
    return Survey { ranking, report }
  }

  Survey { ranking, report: none }
}

// Returns the candidate that leads the others by the margin.
fn choose(surveys: [Survey], margin: Margin, least_match: LeastMatch) -> (Size, FloorReport)
    fails HomeRefusal {
  claim if succeeds {
    leads(surveys, margin, least_match, result.0) and surveys[result.0].report == result.1
  }

  claim if fails why { is_undecided(surveys, margin, least_match, why) }

  if not surveys.any(survey => survey.report is some(report) and report.walls.passes(least_match)) {
    fail :unknown_floor(surveys.filter_map(survey => survey.report))
  }

  (at, first) = highest_candidate(surveys, least_match, none)
    else panic("a floor whose walls match is a candidate")
  if highest_candidate(surveys, least_match, at) is some((_, next))
      and first.fit.score - next.fit.score < margin {
    fail :unsure_which_floor(first, next)
  }

  (at, first)
}

// Of those with the same score, it's the earliest.
fn highest_candidate(
  surveys: [Survey],
  least_match: LeastMatch,
  apart_from: Size?,
) -> (Size, FloorReport)? {
  claim is_highest(surveys, least_match, apart_from, result)

  var highest: (Size, FloorReport)? = none
  for at, survey in surveys {
    // `highest` is the answer for the floors so far.
    invariant is_highest(surveys[..at], least_match, apart_from, highest)

    report = survey.report else continue
    if at == apart_from { continue }

    // A tied floor's walls may match at a placement other than the one in its report.
    if not (report.walls.passes(least_match) or survey.ranking.is_tied()) { continue }
    if highest is not some((_, best)) or report.fit.score > best.fit.score {
      highest = (at, report)
    }
  }

  highest
}
