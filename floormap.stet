// Turns, shifts and merges two-bit floor maps while they stay packed, so that a robot vacuum can
// fit today's map onto the one that it saved.

pub module

import ./cells
import ./geometry
import ./grid
import ./overlay
import ./ranking
import ./rules
import ./search
import ./proofs/sums

pub type Area = geometry.Area
pub type BadArea = geometry.BadArea
pub type BadPicture = grid.BadPicture
pub type Cell = cells.Cell
pub type Coordinate = geometry.Coordinate
pub type Fit = ranking.Fit
pub type FloorMap = grid.FloorMap
pub type Margin = ranking.Margin
pub type Merged = overlay.Merged
pub type Placement = geometry.Placement
pub type Refusal = ranking.Refusal
pub type SearchRange = search.SearchRange
pub type Turn = geometry.Turn
pub type WrongSize = grid.WrongSize

// Only claims use this. It gives the cells that a count or a score goes over.
pub type Rect = sums.Rect

// Returns the placement of today's map that scores at least `margin`, and at least `margin` more
// than every other one in the range. A cell scores 1 if both maps know it and agree, -1 if it's
// clear on one and blocked on the other, and otherwise 0. Here a forbidden cell counts as clear.
pub fn locate(saved: FloorMap, today: FloorMap, range: SearchRange, margin: Margin) -> Fit
    fails Refusal {
  claim if succeeds {
    wins(saved, today, range, margin, result.placement) and is_in_play(saved, today, range, result)
  }

  // It never refuses a placement that does win.
  claim if fails {
    every placement: Placement { not wins(saved, today, range, margin, placement) }
  }

  // A tie never merges.
  claim if succeeds {
    every other: Placement {
      if range.has(other) and other != result.placement {
        rules.score(saved, today, other) < result.score
      }
    }
  }

  // Moving it by one cell would never fit better, whether or not that's in the range.
  claim if succeeds { is_peak(saved, today, result.placement) }

  // A refusal gives its true reason.
  claim if fails :no_match {
    every placement: Placement {
      if range.has(placement) { rules.score(saved, today, placement) < margin }
    }
  }

  claim if fails :too_close(best, runner_up) {
    is_in_play(saved, today, range, best)
      and is_in_play(saved, today, range, runner_up)
      and best.placement != runner_up.placement
      and 0 <= best.score - runner_up.score < margin <= best.score
      and every other: Placement {
        if range.has(other) and other != best.placement {
          rules.score(saved, today, other) <= runner_up.score
        }
      }
  }

  search.rank(saved, today, range, margin).winner()
}

// The placement is in the range, and scores at least `margin`, and at least `margin` more than any
// other there.
spec fn wins(
  saved: FloorMap,
  today: FloorMap,
  range: SearchRange,
  margin: Int,
  placement: Placement,
) -> Bool {
  score = rules.score(saved, today, placement)
  range.has(placement) and score >= margin and every other: Placement {
    if range.has(other) and other != placement {
      score - rules.score(saved, today, other) >= margin
    }
  }
}

// No placement next to this one scores more.
spec fn is_peak(saved: FloorMap, today: FloorMap, placement: Placement) -> Bool {
  every other: Placement {
    if is_next_to(other, placement) {
      rules.score(saved, today, other) <= rules.score(saved, today, placement)
    }
  }
}

spec fn is_next_to(a: Placement, b: Placement) -> Bool {
  a.turn == b.turn and -1 <= a.x - b.x <= 1 and -1 <= a.y - b.y <= 1
}

spec fn is_in_play(saved: FloorMap, today: FloorMap, range: SearchRange, fit: Fit) -> Bool {
  range.has(fit.placement) and fit.score == rules.score(saved, today, fit.placement)
}

// Merges today's map into the saved one, at the placement that `locate` finds. It fails with
// BadArea if that would put a known cell beyond the limit on coordinates.
pub fn merge(saved: FloorMap, today: FloorMap, range: SearchRange, margin: Margin) -> Merged
    fails Refusal | BadArea {
  claim before overlay.overlay(_, _, fit) { locate(saved, today, range, margin) returned fit }
  claim if succeeds { overlay.overlay returned result }
  claim if succeeds {
    wins(saved, today, range, margin, result.fit.placement)
      and is_in_play(saved, today, range, result.fit)
  }

  claim if succeeds { is_peak(saved, today, result.fit.placement) }

  claim if fails Refusal(_) {
    every placement: Placement { not wins(saved, today, range, margin, placement) }
  }

  // A refusal gives the reason that `locate` does.
  claim if fails Refusal(why) { locate(saved, today, range, margin) failed why }

  claim if fails BadArea {} {
    any placement: Placement {
      wins(saved, today, range, margin, placement) and overlay.goes_too_far(today, placement)
    }
  }

  claim if succeeds {
    result.is_merge_of(saved, today) and result.is_snug(saved, today)
  }

  // Nothing that was forbidden is opened up, and nothing that was known is forgotten.
  claim if succeeds {
    every x: Coordinate, y: Coordinate {
      (to_x, to_y) = result.fit.placement.apply(x, y)
      is_kept(saved.get(x, y), result.map.get(x, y))
        and is_kept(today.get(x, y), result.map.get(to_x, to_y))
    }
  }

  // A cell is marked exactly where the merged map has clear for blocked, or blocked for clear.
  claim if succeeds {
    every x: Int, y: Int {
      result.changes.get(x, y) == match (saved.get(x, y), result.map.get(x, y)) {
        (:clear, :blocked) => Cell.blocked
        (:blocked, :clear) => Cell.clear
        else => Cell.unknown
      }
    }
  }

  overlay.overlay(saved, today, locate(saved, today, range, margin))
}

spec fn is_kept(before: Cell, after: Cell) -> Bool {
  (before != :forbidden or after == :forbidden) and (before == :unknown or after != :unknown)
}
