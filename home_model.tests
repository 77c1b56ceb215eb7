// Which floor a home should choose, worked out slowly in two ways.

import ./floormap {
  Fit, FloorMap, FloorReport, Home, HomeRefusal, LeastMatch, Margin, SearchRange, WallMatch,
}
import ./model

pub type Outcome = found(FloorReport) | failed(HomeRefusal)

// Where a merge should go, from the scores and walls of every placement. The range has to hold all
// those at which the maps overlap.
pub fn right_place(
  home: Home,
  today: FloorMap,
  range: SearchRange,
  margin: Margin,
  least: LeastMatch,
) -> (Text, Fit)? {
  var rivals = List<(Text, Fit, Int)>()
  for name in home.names() {
    map = map_of(home, name)
    [best, next, ..] = model.fits(map, today, range.offsets, range.turns) else panic("too few")
    walls_match = passes(model.wall_match(map, today, best.placement), least)
    if best.score >= margin and (next.score == best.score or walls_match) {
      rivals.push((name, best, best.score - next.score))
    }
  }

  rivals.sort_by(((_, fit, _)) => -fit.score)
  (name, fit, lead) = try rivals.first()
  if lead < margin or rivals[1..].any(((_, other, _)) => fit.score - other.score < margin) {
    return none
  }

  (name, fit)
}

// The whole answer, down to the tied placements that it names, from a plain search of each floor.
pub fn outcome(
  home: Home,
  today: FloorMap,
  range: SearchRange,
  margin: Margin,
  least: LeastMatch,
) -> Outcome {
  var reports = List<FloorReport>()
  for name in home.names() {
    map = map_of(home, name)
    fit = best_alone(map, today, range, margin) else continue
    reports.push(FloorReport { name, fit, walls: model.wall_match(map, today, fit.placement) })
  }

  if not reports.any(it => passes(it.walls, least)) { return :failed(:unknown_floor(reports)) }

  tied = home.names().filter(name => is_tied_alone(map_of(home, name), today, range))
  candidates = reports
    .filter(it => passes(it.walls, least) or tied.has(it.name))
    .sorted_by(it => -it.fit.score)
  first = candidates[0]
  if candidates.get(1) is some(next) and first.fit.score - next.fit.score < margin {
    return :failed(:unsure_which_floor(first, next))
  }

  _ = floormap.locate(map_of(home, first.name), today, range, margin) catch why {
    return :failed(:refused(first.name, why))
  }

  :found(first)
}

// The placement that merging with this floor alone names as best, if it reaches the margin.
fn best_alone(saved: FloorMap, today: FloorMap, range: SearchRange, margin: Margin) -> Fit? {
  floormap.locate(saved, today, range, margin) catch why {
    return match why {
      :no_match => none
      :too_close(best, _) | :out_of_range(best, _) => best
    }
  }
}

// At a margin of 1, only a tie is too close.
fn is_tied_alone(saved: FloorMap, today: FloorMap, range: SearchRange) -> Bool {
  _ = floormap.locate(saved, today, range, 1) catch why { return why is :too_close(_, _) }
  false
}

fn passes(walls: WallMatch, least: LeastMatch) -> Bool {
  least == 0 or 0 < least * walls.counted <= 100 * walls.matched
}

fn map_of(home: Home, name: Str) -> FloorMap { home.get(name) else panic("no such floor") }
