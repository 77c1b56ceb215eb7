// Finds which of a home's floors the robot is on, and merges today's map into that one.

part of floors

// A floor's best placement in the range, and how well the walls match there.
pub data FloorReport { name: Text, fit: Fit, walls: WallMatch }

// A floor is a candidate if its best placement reaches the margin, and its walls match there.
pub type HomeRefusal =
  | unknown_floor(List<FloorReport>)              // No candidate. These floors reach the margin.
  | unsure_which_floor(FloorReport, FloorReport)  // The two highest candidates are too close.
  | refused(Text, Refusal)                        // This floor was chosen, but no placement on it.
  | bad_area(Text, BadArea)                       // This floor was chosen, but can't grow so far.

HomeRefusal is Shown {
  fn text(self) -> Text {
    match self {
      :unknown_floor(_) => "no floor of the home matches today's map"
      :unsure_which_floor(first, next) => "the floors {first.name} and {next.name} are too close, "
        + "with scores of {first.fit.score} and {next.fit.score}"
      :refused(name, why) => "on the floor {name}, {why}"
      :bad_area(name, why) => "on the floor {name}, {why}"
    }
  }
}

// `changes` is as in `Merged`. The merged map itself is in the home.
pub data HomeMerged { report: FloorReport, changes: FloorMap }

// What the search of one floor found. There's a report if its best placement reaches the margin.
data Survey { ranking: Ranking, report: FloorReport? }

// Says where the robot is. The floor is the candidate that leads the others by the margin, and the
// placement is the one that `floormap.locate` finds on it.
pub fn Home.locate(
  self,
  today: FloorMap,
  range: SearchRange,
  margin: Margin,
  least_match: LeastMatch,
) -> FloorReport fails HomeRefusal {
  @find(today, range, margin, least_match).1
}

// Merges today's map into the floor that `locate` finds, as `floormap.merge` would.
pub fn Home.merge(
  edit self,
  today: FloorMap,
  range: SearchRange,
  margin: Margin,
  least_match: LeastMatch,
) -> HomeMerged fails HomeRefusal {
  (at, report) = @find(today, range, margin, least_match)
  merged = overlay.overlay(@floors[at].map, today, report.fit) catch why {
    fail :bad_area(report.name, why)
  }

  @floors[at].map = take merged.map
  HomeMerged { report, changes: take merged.changes }
}

// Returns the position of the robot's floor, and its report.
fn Home.find(
  self,
  today: FloorMap,
  range: SearchRange,
  margin: Margin,
  least_match: LeastMatch,
) -> (Size, FloorReport) fails HomeRefusal {
  surveys = @floors.map(floor => floor.survey(today, range, margin))
  (at, report) = choose(surveys.map(survey => survey.report), margin, least_match)

  // Keeping the ranking saves a second search of the floor.
  _ = floormap.settle(@floors[at].map, today, range, surveys[at].ranking) catch why {
    fail :refused(report.name, why)
  }

  (at, report)
}

fn Floor.survey(self, today: FloorMap, range: SearchRange, margin: Margin) -> Survey {
  ranking = search.rank(@map, today, range, margin)
  if ranking.best is some(fit) and fit.score >= margin {
    report = FloorReport { name: @name, fit, walls: walls.match_at(@map, today, fit.placement) }
    return Survey { ranking, report }
  }

  Survey { ranking, report: none }
}

// Returns the candidate that leads the others by the margin.
fn choose(reports: [FloorReport?], margin: Margin, least_match: LeastMatch) -> (Size, FloorReport)
    fails HomeRefusal {
  (at, first) = highest_candidate(reports, least_match, none)
    else fail :unknown_floor(reports.filter_map(report => report))
  if highest_candidate(reports, least_match, at) is some((_, next))
      and first.fit.score - next.fit.score < margin {
    fail :unsure_which_floor(first, next)
  }

  (at, first)
}

// Of those with the same score, it's the earliest.
fn highest_candidate(
  reports: [FloorReport?],
  least_match: LeastMatch,
  apart_from: Size?,
) -> (Size, FloorReport)? {
  var highest: (Size, FloorReport)? = none
  for at, entry in reports {
    report = entry else continue
    if at == apart_from or not report.walls.passes(least_match) { continue }
    if highest is not some((_, best)) or report.fit.score > best.fit.score {
      highest = (at, report)
    }
  }

  highest
}
