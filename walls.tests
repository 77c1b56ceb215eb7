import random
import ./geometry { Area, Turn, max_coordinate }
import ./model
import ./samples { any_area, any_map, speckled }

const origin = Placement { turn: :zero, x: 0, y: 0 }

fn match_of(saved: Str, today: Str) -> WallMatch {
  match_at(FloorMap.parse(saved), FloorMap.parse(today), origin)
}

test "a wall is matched by one at its spot or next to it" {
  walls = match_of("#...x..#\n........\n..#.##..", "....#..?\n.#......\n.....#..")
  expect walls == WallMatch { matched: 6, counted: 7 }
  expect walls.passes(85) and not walls.passes(86)
}

test "a wall that isn't counted can still match one that is" {
  expect match_of(".#", "#?") == WallMatch { matched: 1, counted: 1 }
}

test "with nothing counted, only a least match of 0 is passed" {
  walls = match_of("......", "......")
  expect walls == WallMatch { matched: 0, counted: 0 }
  expect walls.passes(0) and not walls.passes(1)
}

test "a match that's exactly the least passes, however large the numbers" {
  scale = each(1, Int.max_value() / 4)
  walls = WallMatch { matched: 3 * scale, counted: 4 * scale }
  expect walls.passes(75) and not walls.passes(76)
}

test "a forbidden cell is known, and isn't a wall" {
  expect match_of("xx", "#x") == WallMatch { matched: 0, counted: 1 }
}

test "a blank map has no walls to count" {
  (saved, today) = each(("###", "???"), ("???", "###"))
  expect match_of(saved, today) == WallMatch { matched: 0, counted: 0 }
}

test "a wall that lands beyond the limit on coordinates still matches" {
  saved = FloorMap.parse("#", left: max_coordinate)
  placement = Placement { ..origin, x: max_coordinate }
  expect match_at(saved, FloorMap.parse(".#"), placement) == WallMatch { matched: 1, counted: 1 }
}

test "maps in any two corners of the plane are compared" {
  far = each(-max_coordinate, max_coordinate)
  map = FloorMap.parse("#", left: far, top: far)
  offset = each(-max_coordinate, 0, max_coordinate)
  placement = Placement { turn: each(Turn.all), x: offset, y: offset }
  expect match_at(map, map, placement) == model.wall_match(map, map, placement)
}

test "the numbers are those from looking at each cell" (first: u32, second: u32, turn: Turn) {
  var rng = random.new(first)
  (saved, today) = if first % 2 == 0 {
    (any_map(first), any_map(second))
  } else {
    (speckled(any_area(first), first), speckled(any_area(second), second))
  }

  // This lays the two maps' corners near each other, so that they're likely to overlap.
  moved = today.area.turned(turn)
  placement = Placement {
    turn,
    x: saved.area.left - moved.left + rng.below(9) - 4,
    y: saved.area.top - moved.top + rng.below(9) - 4,
  }

  expect match_at(saved, today, placement) == model.wall_match(saved, today, placement)
}

test "two walls match across the edges of the squares, if they touch" {
  (at, right, down) = (each(61, 62), each(-2..3), each(-2..3))
  var saved = FloorMap.new(Area.new(0, 0, 70, 70))
  saved.fill(saved.area, :clear)
  var today = copy saved
  saved.set(at, at, :blocked)
  today.set(at + right, at + down, :blocked)
  matched = if right.abs() <= 1 and down.abs() <= 1 { 2 } else { 0 }
  expect match_at(saved, today, origin) == WallMatch { matched, counted: 2 }
}
