// Turns, shifts and merges two-bit floor maps while they stay packed, so that a robot vacuum can
// fit today's map onto the one that it saved.

pub module

import ./cells
import ./floors
import ./geometry
import ./grid
import ./overlay
import ./ranking { Ranking }
import ./rules
import ./search { Search }
import ./walls
import ./proofs/sums

pub type Area = geometry.Area
pub type BadArea = geometry.BadArea
pub type BadHome = floors.BadHome
pub type BadName = floors.BadName
pub type BadPicture = grid.BadPicture
pub type Cell = cells.Cell
pub type Coordinate = geometry.Coordinate
pub type Fit = ranking.Fit
pub type FloorMap = grid.FloorMap
pub type FloorReport = floors.FloorReport
pub type Home = floors.Home
pub type HomeMerged = floors.HomeMerged
pub type HomeRefusal = floors.HomeRefusal
pub type LeastMatch = walls.LeastMatch
pub type Margin = ranking.Margin
pub type Merged = overlay.Merged
pub type Placement = geometry.Placement
pub type Refusal = ranking.Refusal
pub type SearchRange = search.SearchRange
pub type Turn = geometry.Turn
pub type WallMatch = walls.WallMatch
pub type WrongSize = grid.WrongSize

// Only claims use this. It gives the cells that a count or a score goes over.
pub type Rect = sums.Rect

// Returns the placement of today's map that scores at least `margin`, and at least `margin` more
// than every other one in the range. A cell scores 1 if both maps know it and agree, -1 if it's
// clear on one and blocked on the other, and otherwise 0. Here a forbidden cell counts as clear.
// It refuses that placement if one next to it, outside the range, scores more.
pub fn locate(saved: FloorMap, today: FloorMap, range: SearchRange, margin: Margin) -> Fit
    fails Refusal {
  claim if succeeds {
    wins(saved, today, range, margin, result.placement) and is_in_play(saved, today, range, result)
  }

  // It only refuses a placement that does win if a neighbor scores more.
  claim if fails Refusal.no_match | Refusal.too_close(_, _) {
    every placement: Placement { not wins(saved, today, range, margin, placement) }
  }

  claim if fails { has_no_winning_peak(saved, today, range, margin) }

  // A tie never merges.
  claim if succeeds {
    every other: Placement {
      if range.has(other) and other != result.placement {
        rules.score(saved, today, other) < result.score
      }
    }
  }

  // Moving it by one cell would never fit better, whether or not that's in the range.
  claim if succeeds { is_peak(saved, today, result.placement) }

  claim if fails why { is_true_reason(saved, today, range, margin, why) }

  settle(saved, today, range, search.rank(saved, today, range, margin))
}

// The rest of `locate`, once the range has been searched.
internal fn settle(saved: FloorMap, today: FloorMap, range: SearchRange, ranking: Ranking) -> Fit
    fails Refusal {
  proved require Search { saved, today, range }.is_ranked_by(ranking)
  claim if succeeds {
    ranking.best == result
      and wins(saved, today, range, ranking.margin, result.placement)
      and is_peak(saved, today, result.placement)
  }

  claim if fails why { is_true_reason(saved, today, range, ranking.margin, why) }

  best = ranking.winner()
  if better_neighbor(saved, today, range, best) is some(outside) {
    fail Refusal.out_of_range(best, outside)
  }

  best
}

// What each refusal says about the scores.
internal spec fn is_true_reason(
  saved: FloorMap,
  today: FloorMap,
  range: SearchRange,
  margin: Int,
  why: Refusal,
) -> Bool {
  match why {
    :no_match => every placement: Placement {
      if range.has(placement) { rules.score(saved, today, placement) < margin }
    }
    :too_close(best, runner_up) => is_in_play(saved, today, range, best)
      and is_in_play(saved, today, range, runner_up)
      and best.placement != runner_up.placement
      and 0 <= best.score - runner_up.score < margin <= best.score
      and every other: Placement {
        if range.has(other) and other != best.placement {
          rules.score(saved, today, other) <= runner_up.score
        }
      }
    :out_of_range(best, outside) => wins(saved, today, range, margin, best.placement)
      and is_in_play(saved, today, range, best)
      and not range.offsets.has(outside.placement.x, outside.placement.y)
      and is_best_neighbor(saved, today, best.placement, outside)
      and outside.score > best.score
  }
}

// The highest of the winner's neighbors, if that scores more. It can only be outside the range.
fn better_neighbor(saved: FloorMap, today: FloorMap, range: SearchRange, winner: Fit) -> Fit? {
  proved require wins(saved, today, range, 1, winner.placement),
    is_in_play(saved, today, range, winner)
  claim if result is some(fit) {
    is_best_neighbor(saved, today, winner.placement, fit) and fit.score > winner.score
  } else {
    is_peak(saved, today, winner.placement)
  }

  Placement { turn, x, y } = winner.placement
  offsets = geometry.neighborhood(x, y)

  // Away from the range's edge, the winner has already beaten them all.
  if range.offsets.union(offsets) == range.offsets { return none }
  highest = try search.rank(saved, today, SearchRange { offsets, turns: [turn] }, 1).best
  if highest.score > winner.score { highest } else { none }
}

// The placement is in the range, and scores at least `margin`, and at least `margin` more than any
// other there.
internal spec fn wins(
  saved: FloorMap,
  today: FloorMap,
  range: SearchRange,
  margin: Int,
  placement: Placement,
) -> Bool {
  score = rules.score(saved, today, placement)
  range.has(placement) and score >= margin and every other: Placement {
    if range.has(other) and other != placement {
      score - rules.score(saved, today, other) >= margin
    }
  }
}

// No placement next to this one scores more.
internal spec fn is_peak(saved: FloorMap, today: FloorMap, placement: Placement) -> Bool {
  every other: Placement {
    if is_next_to(other, placement) {
      rules.score(saved, today, other) <= rules.score(saved, today, placement)
    }
  }
}

spec fn has_no_winning_peak(
  saved: FloorMap,
  today: FloorMap,
  range: SearchRange,
  margin: Int,
) -> Bool {
  every placement: Placement {
    not (wins(saved, today, range, margin, placement) and is_peak(saved, today, placement))
  }
}

// The fit is next to the placement, has its true score, and no other that's next to it scores more.
spec fn is_best_neighbor(saved: FloorMap, today: FloorMap, placement: Placement, fit: Fit) -> Bool {
  is_next_to(fit.placement, placement)
    and fit.score == rules.score(saved, today, fit.placement)
    and every other: Placement {
      if is_next_to(other, placement) { rules.score(saved, today, other) <= fit.score }
    }
}

spec fn is_next_to(a: Placement, b: Placement) -> Bool {
  a.turn == b.turn and -1 <= a.x - b.x <= 1 and -1 <= a.y - b.y <= 1
}

internal spec fn is_in_play(
  saved: FloorMap,
  today: FloorMap,
  range: SearchRange,
  fit: Fit,
) -> Bool {
  range.has(fit.placement) and fit.score == rules.score(saved, today, fit.placement)
}

// Merges today's map into the saved one, at the placement that `locate` finds. It fails with
// BadArea if that would put a known cell beyond the limit on coordinates.
// With `keep_to_saved_area`, today's cells that land outside the saved map's area are left out,
// unless they're forbidden. That changes neither the placement nor any failure.
pub fn merge(
  saved: FloorMap,
  today: FloorMap,
  range: SearchRange,
  margin: Margin,
  keep_to_saved_area: Bool = false,
) -> Merged fails Refusal | BadArea {
  claim before overlay.overlay(_, _, fit, _) { locate(saved, today, range, margin) returned fit }
  claim if succeeds { overlay.overlay returned result }
  claim if succeeds {
    wins(saved, today, range, margin, result.fit.placement)
      and is_in_play(saved, today, range, result.fit)
  }

  claim if succeeds { is_peak(saved, today, result.fit.placement) }

  claim if fails Refusal(_) { has_no_winning_peak(saved, today, range, margin) }

  // A refusal gives the reason that `locate` does.
  claim if fails Refusal(why) { locate(saved, today, range, margin) failed why }
  claim if fails Refusal(why) { is_true_reason(saved, today, range, margin, why) }

  claim if fails BadArea {} {
    any placement: Placement {
      wins(saved, today, range, margin, placement)
        and is_peak(saved, today, placement)
        and overlay.goes_too_far(today, placement)
    }
  }

  claim if succeeds { not overlay.goes_too_far(today, result.fit.placement) }
  claim if succeeds { result.is_made_from(saved, today, keep_to_saved_area) }

  // Nothing that was forbidden is opened up, and nothing that was known is forgotten, unless it's
  // a cell of today's that the caller asked to leave out.
  claim if succeeds {
    every x: Coordinate, y: Coordinate {
      (to_x, to_y) = result.fit.placement.apply(x, y)
      is_left_out =
        keep_to_saved_area and not saved.area.has(to_x, to_y) and today.get(x, y) != :forbidden
      is_kept(saved.get(x, y), result.map.get(x, y))
        and (is_left_out or is_kept(today.get(x, y), result.map.get(to_x, to_y)))
    }
  }

  // If asked, it lets in nothing from outside the saved area but no-go zones, and without those the
  // area stays the same.
  claim if succeeds and keep_to_saved_area {
    every x: Int, y: Int {
      saved.area.has(x, y) or result.map.get(x, y) is :unknown | :forbidden
    }
  }

  claim if succeeds and keep_to_saved_area {
    result.map.area == saved.area or any x: Int, y: Int {
      not saved.area.has(x, y)
        and rules.placed_cell(today, result.fit.placement, x, y) == :forbidden
    }
  }

  // A cell is marked exactly where the merged map has clear for blocked, or blocked for clear.
  claim if succeeds {
    every x: Int, y: Int {
      result.changes.get(x, y) == match (saved.get(x, y), result.map.get(x, y)) {
        (:clear, :blocked) => Cell.blocked
        (:blocked, :clear) => Cell.clear
        else => Cell.unknown
      }
    }
  }

  overlay.overlay(saved, today, locate(saved, today, range, margin), keep_to_saved_area)
}

spec fn is_kept(before: Cell, after: Cell) -> Bool {
  (before != :forbidden or after == :forbidden) and (before == :unknown or after != :unknown)
}

// Counts the blocked cells of both maps that lie on a cell that the other knows, and how many of
// those have a blocked cell of the other at their spot or next to it.
pub fn wall_match(saved: FloorMap, today: FloorMap, placement: Placement) -> WallMatch {
  claim result.is_of(saved, today, placement)

  walls.match_at(saved, today, placement)
}
