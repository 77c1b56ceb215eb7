test "an area includes its edges" {
  area = Area.new(-1, 2, 3, 2)
  expect area == Area { left: -1, top: 2, right: 1, bottom: 3 }
  expect area.has(-1, 2) and area.has(1, 3)
  expect not area.has(-2, 2) and not area.has(2, 2) and not area.has(0, 1) and not area.has(0, 4)
  expect Area.around(5, -5, 2) == Area.new(3, -7, 5, 5)
}

test "an area that's empty or beyond the limit is refused" {
  expect Area.new(0, 0, each(0, -1, Int.max_value(), Int.min_value()), 1) fails BadArea {}
  expect Area.new(0, max_coordinate, 1, 2) fails BadArea {}
  expect Area.new(-max_coordinate, 0, 1, 1).shifted(-1, 0) fails BadArea {}
  expect Area.around(0, 0, max_coordinate + 1) fails BadArea {}
  expect Area.around(0, 0, max_coordinate).width() == 2 * max_coordinate + 1
}

test "a square is refused if its radius is negative, or its center is beyond the limit" {
  (x, y, radius) = each((0, 0, -1), (max_coordinate + 1, 0, 0), (0, Int.min_value(), 5))
  expect Area.around(x, y, radius) fails BadArea {}
}

expect Area.new(0, 0, 2, 2).union(Area.new(-3, 1, 1, 4)) == Area.new(-3, 0, 5, 5)

test "a quarter turn takes the right of the map to its bottom" {
  expect Turn.quarter.apply(1, 0) == (0, 1)
  expect Area.new(0, 0, 3, 2).turned(:quarter) == Area.new(-1, 0, 2, 3)
}

test "the larger turns are repeated quarter turns" (area: Area) {
  expect area.turned(:half) == area.turned(:quarter).turned(:quarter)
  expect area.turned(:three_quarters) == area.turned(:half).turned(:quarter)
}

test "a placement turns first, and then shifts" {
  expect Placement { turn: :quarter, x: 10, y: 20 }.apply(3, 1) == (9, 23)
}
