import ./geometry { Placement, Turn }
import ./model
import ./samples { any_map }

test "tiles merge as the cells do one by one" (first: u32, second: u32, turn: Turn, x: i8, y: i8) {
  (saved, today) = (any_map(first), any_map(second))
  placement = Placement { turn, x, y }
  merged = overlay(saved, today, Fit { placement, score: 1 })
  expect (merged.map, merged.changes) == model.overlay(saved, today, placement)
}
