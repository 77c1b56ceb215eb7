import ./geometry { Placement }
import ./model
import ./samples { any_map }

test "sheets score as the cells do one by one" (first: u32, second: u32, turn: Turn, x: i8, y: i8) {
  (saved, today) = (any_map(first), any_map(second))
  (below, above) = (Frame.around(saved.area), Frame.around(today.area).turned(turn))
  scores = Sheet.of(saved, :zero, below).column_scores(Sheet.of(today, turn, above), x, y)
  for down in 0..8 {
    placement = Placement {
      turn,
      x: x + below.left - above.left,
      y: y + down + below.top - above.top,
    }

    expect scores[down] == model.score(saved, today, placement)
  }
}
