// Decides whether one placement beats the rest by enough.

import ./geometry { Placement }

// A margin of 0 would let a tie merge.
pub type Margin = Int where it >= 1

pub data Fit { placement: Placement, score: Int }

pub type Refusal =
  | no_match             // No placement scores as much as the margin.
  | too_close(Fit, Fit)  // The best placement and the runner-up are less than the margin apart.

Refusal is Shown {
  fn text(self) -> Text {
    match self {
      :no_match => "no placement in the range scores as much as the margin"
      :too_close(best, runner_up) =>
        "the two best placements are too close, with scores of {best.score} and {runner_up.score}"
    }
  }
}

// The two best fits so far, of those that could affect the verdict.
pub type Ranking {
  pub readonly margin: Margin,
  pub readonly best: Fit?,
  pub readonly runner_up: Fit?,
}
  claim if @best is some(best) { best.score > 0 }
  claim if @runner_up is some(second) { @best is some(best) and 0 < second.score <= best.score }

pub fn Ranking.new(margin: Margin) -> Ranking { Ranking { margin, best: none, runner_up: none } }

// A fit with no more than this score can't change the verdict, so a search may skip it.
pub fn Ranking.score_to_beat(self) -> Int {
  best = @best else return 0
  max(best.score - @margin, @runner_up?.score else 0)
}

// Each placement should be offered at most once, or it would tie with itself.
pub fn Ranking.offer(edit self, fit: Fit) {
  // So a fit that was skipped would also have been ignored at any later time.
  claim @score_to_beat() >= (old self).score_to_beat()
  claim if fit.score <= (old self).score_to_beat() { identical(self, old self) }

  if fit.score <= @score_to_beat() { return }
  if @best is some(best) and fit.score <= best.score {
    @runner_up = fit
  } else {
    @runner_up = @best
    @best = fit
  }
}

// Offers the fits of a ranking of other placements.
pub fn Ranking.offer_all(edit self, other: Ranking) {
  if other.best is some(fit) { @offer(fit) }
  if other.runner_up is some(fit) { @offer(fit) }
}

pub fn Ranking.winner(self) -> Fit fails Refusal {
  best = @best else fail :no_match
  if best.score < @margin { fail :no_match }
  if @runner_up is some(second) and best.score - second.score < @margin {
    fail :too_close(best, second)
  }

  best
}
