// Laws about several calls. This file is only here for its proofs, and users can't import it.

import ./geometry { Coordinate }
import ./grid { FloorMap }
import ./ranking { Fit, Margin, Ranking, Refusal }

pub proof fn four_quarter_turns_restore_a_map(map: FloorMap) {
  claim map.turned(:quarter).turned(:quarter).turned(:quarter).turned(:quarter) == map

  spec once = map.turned(:quarter)
  spec twice = once.turned(:quarter)
  spec thrice = twice.turned(:quarter)
  prove every x: Coordinate, y: Coordinate { twice.cell(x, y) == map.cell(-x, -y) }
  prove every x: Coordinate, y: Coordinate { thrice.cell(x, y) == map.cell(-y, x) }
  grid.same_cells_are_equal(thrice.turned(:quarter), map)
}

spec fn beats_the_rest(fits: [Fit], at: Int, margin: Int) -> Bool {
  0 <= at < fits.size and fits[at].score >= margin and every other in 0..fits.size {
    fits[other] == fits[at] or fits[at].score - fits[other].score >= margin
  }
}

// Whatever order the fits come in, there's a winner exactly when one beats the rest by the margin.
pub fn winner_of(fits: [Fit], margin: Margin) -> Fit fails Refusal {
  claim if succeeds {
    any at in 0..fits.size { fits[at] == result and beats_the_rest(fits, at, margin) }
  }

  claim if fails {
    every at in 0..fits.size { not beats_the_rest(fits, at, margin) }
  }

  var ranking = Ranking.new(margin)
  spec var first = -1
  spec var second = -1
  for done, fit in fits {
    invariant if ranking.best is some(best) {
      0 <= first < done and fits[first] == best
    } else {
      first == -1
    }

    invariant if ranking.runner_up is some(runner_up) {
      0 <= second < done and second != first and fits[second] == runner_up
    }

    invariant every at in 0..done {
      (first >= 0 and fits[at] == fits[first]) or fits[at].score <= ranking.score_to_beat()
    }

    spec is_kept = fit.score > ranking.score_to_beat() and ranking.best != fit
    spec is_best = fit.score > (ranking.best?.score else 0)
    spec second = if is_best { first } else if is_kept { done } else { second }
    spec first = if is_best { done } else { first }
    ranking.offer(fit)
  }

  ranking.winner()
}
