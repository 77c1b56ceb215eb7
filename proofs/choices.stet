// The candidate that leads is the right place, whichever of the tied placements the surveys name.

part of floors

// A floor that's set aside isn't tied, so its walls were checked at its only best placement.
proof fn leader_is_right(choice: Choice, surveys: [Survey], at: Int, report: FloorReport) {
  spec (home, today, placement) = (choice.home, choice.today, report.fit.placement)

  require home.is_surveyed_by(surveys, today, choice.range, choice.margin),
    leads(surveys, choice.margin, choice.least_match, at),
    surveys[at].report == report,
    floormap.wins(home.floors[at].map, today, choice.range, choice.margin, placement),
    floormap.is_peak(home.floors[at].map, today, placement)

  claim choice.is_right_place(at, placement)
}

// Every other floor trails it by the margin, or is set aside by any true survey.
proof fn right_place_leads(choice: Choice, surveys: [Survey]) {
  require choice.home.is_surveyed_by(surveys, choice.today, choice.range, choice.margin)
  claim every at: Int, placement: Placement {
    if choice.is_right_place(at, placement) {
      leads(surveys, choice.margin, choice.least_match, at)
        and surveys[at].report?.fit.placement == placement
    }
  }
}
