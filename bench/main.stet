// Times the package on made-up homes. At 5 cm a cell, a side of 1024 cells is 51 m.

import floormap { Area, Cell, FloorMap, Placement, SearchRange }
import random

// Splits the area into rooms with thin walls, and furnishes them.
fn build_rooms(edit map: FloorMap, area: Area, edit rng: random.Rng) {
  decreases area.width() + area.height()

  longer_side = max(area.width(), area.height())
  if longer_side < 110 {
    for _ in 0..3 { put_box(edit map, area, :blocked, edit rng) }
    return
  }

  cut = longer_side / 3 + rng.below(longer_side / 3)
  (first, second) = if area.width() == longer_side {
    (Area { ..area, right: area.left + cut - 1 }, Area { ..area, left: area.left + cut + 2 })
  } else {
    (Area { ..area, bottom: area.top + cut - 1 }, Area { ..area, top: area.top + cut + 2 })
  }

  map.fill(area, :blocked)
  map.fill(first, :clear)
  map.fill(second, :clear)

  // allow(deep-input): Each level cuts off at least a third of the area.
  build_rooms(edit map, first, edit rng)
  build_rooms(edit map, second, edit rng)
}

fn put_box(edit map: FloorMap, inside: Area, cell: Cell, edit rng: random.Rng) {
  left = inside.left + rng.below(inside.width())
  top = inside.top + rng.below(inside.height())
  right = min(left + rng.below(16), inside.right)
  map.fill(Area { left, top, right, bottom: min(top + rng.below(16), inside.bottom) }, cell)
}

fn home(side: Int, seed: Int) -> FloorMap {
  var rng = random.new(seed), map = FloorMap.new(Area.new(-side / 2, -side / 2, side, side))
  build_rooms(edit map, map.area, edit rng)
  map
}

// What the robot sees of a home on one day. Some furniture is new, and some cells are misread.
fn survey(take map: FloorMap, misread_per_1000: Int, seed: Int) -> FloorMap {
  var rng = random.new(seed)
  area = map.area
  cell_count = area.width() * area.height()
  for _ in 0..cell_count / 20_000 { put_box(edit map, area, :blocked, edit rng) }
  for _ in 0..cell_count / 5_000 { put_box(edit map, area, :unknown, edit rng) }
  for _ in 0..cell_count * misread_per_1000 / 1000 {
    (x, y) = (area.left + rng.below(area.width()), area.top + rng.below(area.height()))
    map.set(x, y, if map.get(x, y) == :clear { :blocked } else { :clear })
  }

  map
}

const start = Placement { turn: :quarter, x: 21, y: -13 }

fn time_merge(name: Str, side: Int, radius: Size, misread_per_1000: Int, todays_home: Int = 1) {
  saved = survey(home(side, 1), misread_per_1000, 2)
  seen = survey(home(side, todays_home), misread_per_1000, 3)
  today = seen.shifted(-start.x, -start.y).turned(start.turn.inverse())
  range = SearchRange { offsets: Area.around(0, 0, radius) }
  began = Clock.monotonic()
  verdict = {
    merged = floormap.merge(saved, today, range, margin: side * side / 500)
    if merged.fit.placement == start { "found" } else { "WRONG" }
  } catch floormap.Refusal(_) {
    "refused"
  }

  Console.print("{name}, side {side}, within {radius}: {verdict} in {Clock.monotonic() - began}")
}

// Maps that are nothing like a home, with each cell drawn from `kinds`.
fn time_odd(
  name: Str,
  saved_side: Int,
  today_side: Int,
  radius: Size,
  kinds: [Cell],
  repeats: Int = 1,
) {
  var rng = random.new(1)
  maps = [saved_side, today_side].map(side => {
    var map = FloorMap.new(Area.new(0, 0, side, side))
    for y in 0..side {
      for x in 0..side { map.set(x, y, kinds[rng.below(kinds.size)]) }
    }

    map
  })

  range = SearchRange { offsets: Area.around(0, 0, radius) }
  began = Clock.monotonic()
  var merges = 0
  for _ in 0..repeats {
    _ = floormap.merge(maps[0], maps[1], range, margin: 1) catch floormap.Refusal(_) { continue }
    merges += 1
  }

  Console.print(
    "{name}, sides {saved_side} and {today_side}, within {radius}: {merges} of {repeats} merged in {Clock.monotonic() - began}"
  )
}

fn time_moves(side: Int) {
  map = home(side, 1)
  began = Clock.monotonic()
  turned = map.turned(:quarter)
  was_turned = Clock.monotonic()
  bytes = turned.to_bytes()
  was_written = Clock.monotonic()
  read_back = FloorMap.from_bytes(turned.area, bytes)
  was_read = Clock.monotonic()
  if read_back.turned(:three_quarters) != map { panic("the map didn't come back the same") }
  Console.print(
    "side {side}: turned in {was_turned - began}, "
      + "written in {was_written - was_turned}, read in {was_read - was_written}"
  )
}

fn main() {
  time_moves(1024)
  time_moves(4096)
  time_merge("same home", 256, 32, 2)
  time_merge("same home", 256, 1_000_000, 2)
  time_merge("same home", 1024, 64, 2)
  time_merge("noisy sensor", 1024, 64, 20)
  time_merge("another home", 1024, 64, 2, todays_home: 9)
  time_merge("same home", 1024, 1_000_000, 2)
  time_merge("same home", 4096, 64, 2)
  time_odd("tiny", 8, 6, 4, [:clear, :clear, :blocked], repeats: 1000)
  time_odd("noise", 256, 256, 1_000_000, Cell.all)
  time_odd("noise", 1024, 1024, 0, Cell.all)
  time_odd("noise", 1024, 1024, 8, Cell.all)
  time_odd("bare floor", 1024, 200, 1_000_000, [:clear])
  time_odd("all forbidden", 512, 200, 1_000_000, [:forbidden])
}
