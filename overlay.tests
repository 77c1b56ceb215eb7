import random
import ./geometry { Placement, Turn }
import ./model
import ./samples { any_area, any_map, patchy }

test "tiles merge as the cells do one by one" (first: u32, second: u32, turn: Turn, x: i8, y: i8) {
  (saved, today) = (any_map(first), any_map(second))
  placement = Placement { turn, x, y }
  keeps = each(false, true)
  merged = overlay(saved, today, Fit { placement, score: 1 }, keeps)
  expect (merged.map, merged.changes) == model.overlay(saved, today, placement, keeps)
}

// Noise has forbidden cells all over, so a map grows for it nearly as much whether or not it's
// asked to.
test "tiles with few zones or none are kept to the saved area as the cells are one by one" (
  seed: u32,
  turn: Turn,
) {
  var rng = random.new(seed)
  (saved, today) = (any_map(seed), patchy(any_area(seed / 2), seed))

  // The maps overlap, or just miss each other.
  turned = today.area.turned(turn)
  x = saved.area.left - turned.right - 1 + rng.below(saved.area.width() + turned.width() + 1)
  y = saved.area.top - turned.bottom - 1 + rng.below(saved.area.height() + turned.height() + 1)
  placement = Placement { turn, x, y }
  merged = overlay(saved, today, Fit { placement, score: 1 }, true)
  expect (merged.map, merged.changes) == model.overlay(saved, today, placement, true)
}
