fn fit(x: i16, score: Int) -> Fit { Fit { placement: Placement { turn: :zero, x, y: 0 }, score } }

fn winner(scores: [Int], margin: Margin) -> Fit {
  var ranking = Ranking.new(margin)
  for x, score in scores { ranking.offer(fit(i16(x), score)) }
  ranking.winner()
}

test "a lead of exactly the margin is enough, and one less isn't" {
  expect winner([7, 10, 2], 3) == fit(1, 10)
  expect winner([7, 10, 2], 4) fails Refusal.too_close(Fit { score: 10, .. }, Fit { score: 7, .. })
  expect winner([2, 10, 7], 4) fails Refusal.too_close(Fit { score: 10, .. }, Fit { score: 7, .. })
}

test "a tie has no winner" { expect winner([9, 1, 9], 1) fails Refusal.too_close(_, _) }

test "a fit that's offered twice doesn't tie with itself" {
  var ranking = Ranking.new(3)
  for score in each([9, 9, 7], [9, 7, 9], [7, 9, 9]) { ranking.offer(fit(i16(score), score)) }
  expect ranking.best == fit(9, 9) and ranking.runner_up == fit(7, 7)
}

test "being the least bad isn't enough" {
  expect winner([], 1) fails Refusal.no_match
  expect winner([-50, 0, -60], 1) fails Refusal.no_match
  expect winner([4, Int.min_value()], each(5, Int.max_value())) fails Refusal.no_match
  expect winner([5], 5) == fit(0, 5)
}

test "rankings of separate placements join into the ranking of them all" (
  scores: List<i8>,
  cut: u8,
  margin: u8,
) {
  var whole = Ranking.new(Int(margin) + 1), joined = copy whole, parts = [whole, whole]
  for x, score in scores.first_items(1000) {
    whole.offer(fit(i16(x), score))
    parts[Int(x >= cut % 8)].offer(fit(i16(x), score))
  }

  for part in parts { joined.offer_all(part) }
  expect joined.best == whole.best and joined.score_to_beat() == whole.score_to_beat()
}
