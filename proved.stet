// Laws about several calls. This file is only here for its proofs, and users can't import it.

import ./floormap { is_in_play, is_peak, is_true_reason, merge, wins }
import ./floors { FloorReport, Home, HomeRefusal }
import ./geometry { Area, BadArea, Coordinate, Placement }
import ./grid { FloorMap }
import ./overlay { Merged, goes_too_far }
import ./proofs/sums
import ./ranking { Fit, Margin, Refusal }
import ./rules { placed_cell, points, score }
import ./sealing
import ./search { SearchRange }
import ./walls { LeastMatch }

pub proof fn four_quarter_turns_restore_a_map(map: FloorMap) {
  claim map.turned(:quarter).turned(:quarter).turned(:quarter).turned(:quarter) == map

  spec once = map.turned(:quarter)
  spec twice = once.turned(:quarter)
  spec thrice = twice.turned(:quarter)
  prove every x: Coordinate, y: Coordinate { twice.cell(x, y) == map.cell(-x, -y) }
  prove every x: Coordinate, y: Coordinate { thrice.cell(x, y) == map.cell(-y, x) }
  grid.same_cells_are_equal(thrice.turned(:quarter), map)
}

// `zoned` is `map` with no-go zones drawn over any of its clear floor, or over none.
spec fn is_zoned(zoned: FloorMap, map: FloorMap) -> Bool {
  zoned.area == map.area and every x: Int, y: Int {
    zoned.cell(x, y) == map.cell(x, y) or (map.cell(x, y), zoned.cell(x, y)) is (:clear, :forbidden)
  }
}

pub proof fn zones_change_no_score(
  saved: FloorMap,
  today: FloorMap,
  zoned_saved: FloorMap,
  zoned_today: FloorMap,
) {
  require is_zoned(zoned_saved, saved), is_zoned(zoned_today, today)
  claim every placement: Placement {
    score(zoned_saved, zoned_today, placement) == score(saved, today, placement)
  } by {
    sums.are_same(
      saved.cells(),
      (x, y) => points(zoned_saved.cell(x, y), placed_cell(zoned_today, placement, x, y)),
      (x, y) => points(saved.cell(x, y), placed_cell(today, placement, x, y)),
    )
  }
}

// How a merge ends, apart from the maps that it makes.
type Verdict = merged(Fit) | refused(Refusal) | too_far

fn verdict_of(
  saved: FloorMap,
  today: FloorMap,
  range: SearchRange,
  margin: Margin,
  keep_to_saved_area: Bool = false,
) -> Verdict {
  claim is_due(saved, today, range, margin, result)

  merged = merge(saved, today, range, margin, keep_to_saved_area) catch problem {
    return match problem {
      Refusal(why) => :refused(why)
      BadArea(_) => :too_far
    }
  }

  :merged(merged.fit)
}

spec fn is_due(
  saved: FloorMap,
  today: FloorMap,
  range: SearchRange,
  margin: Int,
  verdict: Verdict,
) -> Bool {
  match verdict {
    :merged(fit) => wins(saved, today, range, margin, fit.placement)
      and is_in_play(saved, today, range, fit)
      and is_peak(saved, today, fit.placement)
      and not goes_too_far(today, fit.placement)
    :refused(why) => is_true_reason(saved, today, range, margin, why)
    :too_far => any placement: Placement {
      wins(saved, today, range, margin, placement)
        and is_peak(saved, today, placement)
        and goes_too_far(today, placement)
    }
  }
}

// They're the same, except that a refusal may name any of the placements that tie.
spec fn are_alike(a: Verdict, b: Verdict) -> Bool {
  match (a, b) {
    (:refused(:too_close(best, next)), :refused(:too_close(other_best, other_next))) =>
      best.score == other_best.score and next.score == other_next.score
    (:refused(:out_of_range(best, outside)), :refused(:out_of_range(other_best, other_outside))) =>
      best == other_best and outside.score == other_outside.score
    else => a == b
  }
}

pub proof fn zones_change_no_verdict(
  saved: FloorMap,
  today: FloorMap,
  zoned_saved: FloorMap,
  zoned_today: FloorMap,
  range: SearchRange,
  margin: Margin,
) {
  require is_zoned(zoned_saved, saved), is_zoned(zoned_today, today)
  claim if verdict_of(saved, today, range, margin) returns plain
      and verdict_of(zoned_saved, zoned_today, range, margin) returns zoned {
    are_alike(plain, zoned)
  }

  zones_change_no_score(saved, today, zoned_saved, zoned_today)
}

// That goes for the placements that a refusal names too.
pub proof fn keeping_changes_no_verdict(
  saved: FloorMap,
  today: FloorMap,
  range: SearchRange,
  margin: Margin,
) {
  claim if verdict_of(saved, today, range, margin, false) returns plain
      and verdict_of(saved, today, range, margin, true) returns asked {
    asked == plain
  }
}

pub proof fn keeping_changes_nothing_inside(
  saved: FloorMap,
  today: FloorMap,
  range: SearchRange,
  margin: Margin,
) {
  claim if merge(saved, today, range, margin) returns whole
      and merge(saved, today, range, margin, true) returns kept {
    are_same_inside(saved.area, kept, whole)
  }

  both_kinds_agree_inside(today)
}

proof fn both_kinds_agree_inside(today: FloorMap) {
  claim every saved: FloorMap, kept: Merged, whole: Merged {
    if kept.fit == whole.fit
        and kept.is_made_from(saved, today, true)
        and whole.is_made_from(saved, today, false) {
      are_same_inside(saved.area, kept, whole)
    }
  }
}

spec fn are_same_inside(area: Area, a: Merged, b: Merged) -> Bool {
  every x: Int, y: Int {
    if area.has(x, y) {
      a.map.cell(x, y) == b.map.cell(x, y) and a.changes.cell(x, y) == b.changes.cell(x, y)
    }
  }
}

// How a merge into a home ends. The Merged has the map that the chosen floor is left with.
type HomeOutcome = merged(FloorReport, Merged) | refused(HomeRefusal)

fn outcome_of(
  take home: Home,
  today: FloorMap,
  range: SearchRange,
  margin: Margin,
  least_match: LeastMatch,
  keep_to_saved_area: Bool,
) -> HomeOutcome {
  claim if result is :merged(report, merged) {
    merged.fit == report.fit
      and (old home).get(report.name) is some(saved)
      and merged.is_made_from(saved, today, keep_to_saved_area)
  }

  done = home.merge(today, range, margin, least_match, keep_to_saved_area) catch why {
    return :refused(why)
  }

  map = home.get(done.report.name) else panic("the floor is gone")
  :merged(done.report, Merged { fit: done.report.fit, map, changes: done.changes })
}

// Both of those laws hold in a home, where the report has the floor, the fit and the wall numbers.
pub proof fn keeping_changes_nothing_inside_a_home(
  home: Home,
  today: FloorMap,
  range: SearchRange,
  margin: Margin,
  least_match: LeastMatch,
) {
  claim if outcome_of(home, today, range, margin, least_match, false) returns plain
      and outcome_of(home, today, range, margin, least_match, true) returns asked {
    match (plain, asked) {
      (:merged(report, whole), :merged(kept_report, kept)) => kept_report == report
        and home.get(report.name) is some(saved)
        and are_same_inside(saved.area, kept, whole)
      (:refused(why), :refused(kept_why)) => kept_why == why
      else => false
    }
  }

  both_kinds_agree_inside(today)
}

pub proof fn a_saved_home_reads_back(home: Home) {
  claim if home.to_bytes() returns bytes { Home.from_bytes(bytes) == home }
}

pub proof fn a_damaged_home_is_refused(home: Home, damaged: [u8]) {
  claim if home.to_bytes() returns bytes {
    if sealing.is_damaged(damaged, bytes) { Home.from_bytes(damaged) fails }
  }

  prove every bytes: List<u8> {
    if home.is_saved_as(bytes) and sealing.is_damaged(damaged, bytes) {
      not sealing.is_sealed(damaged)
    }
  } by {
    sealing.damage_breaks_the_seal(damaged, bytes)
  }
}
