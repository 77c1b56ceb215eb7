// The candidate that leads is the right place, whichever of the tied placements the surveys name.

part of floors

// A floor that's set aside isn't tied, so its walls were checked at its only best placement.
proof fn leader_is_right(
  home: Home,
  surveys: [Survey],
  today: FloorMap,
  range: SearchRange,
  margin: Margin,
  least: Int,
  at: Int,
  report: FloorReport,
) {
  require home.is_surveyed_by(surveys, today, range, margin),
    leads(surveys, margin, least, at),
    surveys[at].report == report,
    floormap.wins(home.floors[at].map, today, range, margin, report.fit.placement),
    floormap.is_peak(home.floors[at].map, today, report.fit.placement)
  claim home.is_right_place(today, range, margin, least, at, report.fit.placement)
}

// Every other floor trails it by the margin, or is set aside by any true survey.
proof fn right_place_leads(
  home: Home,
  surveys: [Survey],
  today: FloorMap,
  range: SearchRange,
  margin: Margin,
  least: Int,
) {
  require home.is_surveyed_by(surveys, today, range, margin)
  claim every at: Int, placement: Placement {
    if home.is_right_place(today, range, margin, least, at, placement) {
      leads(surveys, margin, least, at) and surveys[at].report?.fit.placement == placement
    }
  }
}
