// Laws about several calls. This file is only here for its proofs, and users can't import it.

import ./geometry { Coordinate, Placement }
import ./grid { FloorMap }
import ./proofs/sums
import ./ranking { Fit, Margin, Ranking, Refusal }
import ./rules { placed_cell, points, score }

pub proof fn four_quarter_turns_restore_a_map(map: FloorMap) {
  claim map.turned(:quarter).turned(:quarter).turned(:quarter).turned(:quarter) == map

  spec once = map.turned(:quarter)
  spec twice = once.turned(:quarter)
  spec thrice = twice.turned(:quarter)
  prove every x: Coordinate, y: Coordinate { twice.cell(x, y) == map.cell(-x, -y) }
  prove every x: Coordinate, y: Coordinate { thrice.cell(x, y) == map.cell(-y, x) }
  grid.same_cells_are_equal(thrice.turned(:quarter), map)
}

// `zoned` is `map` with no-go zones drawn over any of its clear floor, or over none.
spec fn is_zoned(zoned: FloorMap, map: FloorMap) -> Bool {
  zoned.area == map.area and every x: Int, y: Int {
    zoned.cell(x, y) == map.cell(x, y) or (map.cell(x, y), zoned.cell(x, y)) is (:clear, :forbidden)
  }
}

pub proof fn zones_change_no_score(
  saved: FloorMap,
  today: FloorMap,
  zoned_saved: FloorMap,
  zoned_today: FloorMap,
) {
  require is_zoned(zoned_saved, saved), is_zoned(zoned_today, today)
  claim every placement: Placement {
    score(zoned_saved, zoned_today, placement) == score(saved, today, placement)
  } by {
    sums.are_same(
      saved.cells(),
      (x, y) => points(zoned_saved.cell(x, y), placed_cell(zoned_today, placement, x, y)),
      (x, y) => points(saved.cell(x, y), placed_cell(today, placement, x, y)),
    )
  }
}

spec fn beats_the_rest(fits: [Fit], at: Int, margin: Int) -> Bool {
  0 <= at < fits.size and fits[at].score >= margin and every other in 0..fits.size {
    fits[other] == fits[at] or fits[at].score - fits[other].score >= margin
  }
}

// Whatever order the fits come in, there's a winner exactly when one beats the rest by the margin.
pub fn winner_of(fits: [Fit], margin: Margin) -> Fit fails Refusal {
  claim if succeeds {
    any at in 0..fits.size { fits[at] == result and beats_the_rest(fits, at, margin) }
  }

  claim if fails {
    every at in 0..fits.size { not beats_the_rest(fits, at, margin) }
  }

  var ranking = Ranking.new(margin)
  spec var first = -1
  spec var second = -1
  for done, fit in fits {
    invariant if ranking.best is some(best) {
      0 <= first < done and fits[first] == best
    } else {
      first == -1
    }

    invariant if ranking.runner_up is some(runner_up) {
      0 <= second < done and second != first and fits[second] == runner_up
    }

    invariant every at in 0..done {
      (first >= 0 and fits[at] == fits[first]) or fits[at].score <= ranking.score_to_beat()
    }

    spec is_kept = fit.score > ranking.score_to_beat() and ranking.best != fit
    spec is_best = fit.score > (ranking.best?.score else 0)
    spec second = if is_best { first } else if is_kept { done } else { second }
    spec first = if is_best { done } else { first }
    ranking.offer(fit)
  }

  ranking.winner()
}
