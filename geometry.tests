test "an area includes its edges" {
  area = Area.new(-1, 2, 3, 2)
  expect area == Area { left: -1, top: 2, right: 1, bottom: 3 }
  expect area.has(-1, 2) and area.has(1, 3)
  expect not area.has(-2, 2) and not area.has(2, 2) and not area.has(0, 1) and not area.has(0, 4)
  expect Area.around(5, -5, 2) == Area.new(3, -7, 5, 5)
}

test "an area that's empty or beyond the limit is refused" {
  expect Area.new(0, 0, each(0, -1, Int.max_value(), Int.min_value()), 1) fails BadArea {}
  expect Area.new(0, max_coordinate, 1, 2) fails BadArea {}
  expect Area.new(-max_coordinate, 0, 1, 1).shifted(-1, 0) fails BadArea {}
  expect Area.around(0, 0, max_coordinate + 1) fails BadArea {}
  expect Area.around(0, 0, max_coordinate).width() == 2 * max_coordinate + 1
}

test "a bad area is explained" {
  expect Area.new(0, 0, 0, 1) fails BadArea(why)
    and "{why}" == "an area needs at least one cell, and none beyond 1000000000 in any direction"
}

test "a square is refused if its radius is negative, or its center is beyond the limit" {
  (x, y, radius) = each((0, 0, -1), (max_coordinate + 1, 0, 0), (0, Int.min_value(), 5))
  expect Area.around(x, y, radius) fails BadArea {}
}

expect Area.new(0, 0, 2, 2).union(Area.new(-3, 1, 1, 4)) == Area.new(-3, 0, 5, 5)

test "a quarter turn takes the right of the map to its bottom" {
  expect Turn.quarter.apply(1, 0) == (0, 1)
  expect Area.new(0, 0, 3, 2).turned(:quarter) == Area.new(-1, 0, 2, 3)
}

test "the larger turns are repeated quarter turns" (area: Area) {
  expect area.turned(:half) == area.turned(:quarter).turned(:quarter)
  expect area.turned(:three_quarters) == area.turned(:half).turned(:quarter)
}

test "a placement turns first, and then shifts" {
  expect Placement { turn: :quarter, x: 10, y: 20 }.apply(3, 1) == (9, 23)
}

// Numbers on both sides of each limit, and of where a sum would overflow.
fn edge_numbers() -> List<Int> {
  [0, max_coordinate, 2 * max_coordinate, 1 << 62, Int.max_value() - 1].flat_map(n => [
    n,
    n + 1,
    -n,
    -n - 1,
    -n - 2,
  ])
}

fn area_with_edges(left: i128, top: i128, right: i128, bottom: i128) -> Area? {
  if not -1_000_000_000 <= left <= right <= 1_000_000_000 { return none }
  if not -1_000_000_000 <= top <= bottom <= 1_000_000_000 { return none }
  Area { left: Int(left), top: Int(top), right: Int(right), bottom: Int(bottom) }
}

fn unless_refused(make: fn() -> Area fails BadArea) -> Area? {
  make() catch _ { return none }
}

test "any numbers give the area that they describe, or else BadArea" {
  (a, b) = (each(edge_numbers()), each(edge_numbers()))
  (x, y) = (i128(a), i128(b))
  for n in edge_numbers() {
    expect unless_refused(() => Area.new(a, b, n, 1)) == area_with_edges(x, y, x + n - 1, y)
    expect unless_refused(() => Area.new(a, b, 1, n)) == area_with_edges(x, y, x, y + n - 1)
    expect unless_refused(() => Area.around(a, b, n)) == area_with_edges(x - n, y - n, x + n, y + n)
  }

  for corner in [-max_coordinate, 0, max_coordinate - 1] {
    expect unless_refused(() => Area.new(corner, corner, 2, 1).shifted(a, b))
      == area_with_edges(x + corner, y + corner, x + corner + 1, y + corner)
  }
}

test "a turn takes any number that has an opposite" {
  far = Int.max_value()
  expect Turn.half.apply(far, -far) == (-far, far)
}
