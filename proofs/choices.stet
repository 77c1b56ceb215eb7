// The candidate that leads is the right place, whichever of the tied placements the surveys name.

part of floors

proof fn leader_is_right(
  home: Home,
  surveys: [Survey],
  today: FloorMap,
  range: SearchRange,
  margin: Margin,
  least: Int,
  at: Int,
  report: FloorReport,
) {
  require home.is_surveyed_by(surveys, today, range, margin),
    leads(surveys, margin, least, at),
    surveys[at].report == report,
    floormap.wins(home.floors[at].map, today, range, margin, report.fit.placement),
    floormap.is_peak(home.floors[at].map, today, report.fit.placement)
  claim home.is_right_place(today, range, margin, least, at, report.fit.placement)

  prove every i, floor in home.floors {
    i == at or floor.is_no_rival(today, range, margin, least, report.fit.score)
  } by {
    if surveys[i].report is some(other) and not surveys[i].ranking.is_tied() {
      prove floormap.wins(floor.map, today, range, 1, other.fit.placement)
    }
  }
}

proof fn right_place_leads(
  home: Home,
  surveys: [Survey],
  today: FloorMap,
  range: SearchRange,
  margin: Margin,
  least: Int,
) {
  require home.is_surveyed_by(surveys, today, range, margin)
  claim every at: Int, placement: Placement {
    if home.is_right_place(today, range, margin, least, at, placement) {
      leads(surveys, margin, least, at) and surveys[at].report?.fit.placement == placement
    }
  }
}
