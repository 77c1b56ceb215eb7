// Decides whether one placement beats the rest by enough.

import ./geometry { Placement }

// A margin of 0 would let a tie merge.
pub type Margin = Int where it >= 1

pub data Fit { placement: Placement, score: Int }

pub type Refusal =
  | no_match                // No placement in the range scores as much as the margin.
  | too_close(Fit, Fit)     // The range's best and its runner-up are less than the margin apart.
  | out_of_range(Fit, Fit)  // The range's winner scores less than its best neighbor, outside it.

Refusal is Shown {
  fn text(self) -> Text {
    match self {
      :no_match => "no placement in the range scores as much as the margin"
      :too_close(best, runner_up) =>
        "the two best placements are too close, with scores of {best.score} and {runner_up.score}"
      :out_of_range(best, outside) => "a placement just outside the range scores {outside.score}, and the best in it only {best.score}"
    }
  }
}

// The two best fits so far, of those that could affect the verdict.
pub type Ranking {
  pub readonly margin: Margin,
  pub readonly best: Fit?,
  pub readonly runner_up: Fit?,
} where (best?.score else 1) > 0 and (runner_up?.score else 1) > 0
  claim if @runner_up is some(second) { @best is some(best) and 0 < second.score <= best.score }
  claim @runner_up is none or @runner_up != @best

pub fn Ranking.new(margin: Margin) -> Ranking { Ranking { margin, best: none, runner_up: none } }

// A fit with no more than this score can't change the verdict, so a search may skip it.
pub fn Ranking.score_to_beat(self) -> Int {
  claim result >= 0

  best = @best else return 0
  max(best.score - @margin, @runner_up?.score else 0)
}

// A placement with this score is the best so far, or can't change the verdict.
pub spec fn Ranking.accounts_for(self, placement: Placement, score: Int) -> Bool {
  score <= @score_to_beat()
    or (@best is some(best) and best.placement == placement and best.score == score)
}

// It still accounts for all that an earlier ranking did.
pub spec fn Ranking.follows(self, earlier: Ranking) -> Bool {
  @margin == earlier.margin
    and @score_to_beat() >= earlier.score_to_beat()
    and (earlier.best is not some(best) or @accounts_for(best.placement, best.score))
}

pub spec fn Ranking.has(self, fit: Fit) -> Bool { @best == fit or @runner_up == fit }

// Offering a fit again changes nothing, so a placement can't tie with itself.
pub fn Ranking.offer(edit self, fit: Fit) {
  // So a fit that was skipped would also have been ignored at any later time.
  claim @score_to_beat() >= (old self).score_to_beat()
  claim if fit.score <= (old self).score_to_beat() or (old self).has(fit) {
    identical(self, old self)
  }

  claim @follows(old self) and @accounts_for(fit.placement, fit.score)
  claim every kept: Fit {
    if @has(kept) { kept == fit or (old self).has(kept) }
  }

  if fit.score <= @score_to_beat() or @best == fit { return }
  if @best is some(best) and fit.score <= best.score {
    @runner_up = fit
  } else {
    @runner_up = @best
    @best = fit
  }
}

// Offers the fits of another ranking with the same margin.
pub fn Ranking.offer_all(edit self, other: Ranking) {
  claim @follows(old self) and (other.margin != @margin or @follows(other))
  claim every kept: Fit {
    if @has(kept) { other.has(kept) or (old self).has(kept) }
  }

  if other.best is some(fit) { @offer(fit) }
  if other.runner_up is some(fit) { @offer(fit) }
}

// Another placement has the best score too.
pub fn Ranking.is_tied(self) -> Bool { @best is some(best) and @runner_up?.score == best.score }

pub fn Ranking.winner(self) -> Fit fails Refusal {
  best = @best else fail :no_match
  if best.score < @margin { fail :no_match }
  if @runner_up is some(second) and best.score - second.score < @margin {
    fail :too_close(best, second)
  }

  best
}
