// Merges maps of 2000 by 1500 cells as a user's program would, and checks every cell.

import floormap { Area, Cell, FloorMap, Home, Placement, SearchRange, Turn, WallMatch }
import random

fn check(holds: Bool, what: Str) {
  if not holds { panic("wrong: {what}") }
}

fn scatter(edit map: FloorMap, cell: Cell, count: Int, edit rng: random.Rng) {
  area = map.area
  for _ in 0..count {
    left = area.left + rng.below(area.width() - 40)
    top = area.top + rng.below(area.height() - 40)
    map.fill(Area.new(left, top, 1 + rng.below(40), 1 + rng.below(40)), cell)
  }
}

fn check_merge(saved: FloorMap, seen: FloorMap, start: Placement) {
  today = seen.shifted(-start.x, -start.y).turned(start.turn.inverse())
  check(FloorMap.from_bytes(today.area, today.to_bytes()) == today, "bytes")
  check(today.turned(:quarter).turned(:quarter).turned(:quarter).turned(:quarter) == today, "turns")

  merged = floormap.merge(saved, today, SearchRange { offsets: Area.around(0, 0, 64) }, 1000)
  check(merged.fit.placement == start, "placement")
  check(merged.map.area == saved.area, "area")

  var score = 0
  for y in saved.area.top..=saved.area.bottom {
    for x in saved.area.left..=saved.area.right {
      (before, now) = (saved.get(x, y), seen.get(x, y))
      has_changed = (before, now) is (:clear, :blocked) | (:blocked, :clear)
      expected = if before == :forbidden or now == :unknown { before } else { now }
      check(merged.map.get(x, y) == expected, "merged cell")
      check(merged.changes.get(x, y) == if has_changed { now } else { Cell.unknown }, "change")
      if before != :unknown and now != :unknown {
        score += if (before == :blocked) == (now == :blocked) { 1 } else { -1 }
      }
    }
  }

  check(merged.fit.score == score, "score")

  // This range stops one cell short of the start.
  _ = floormap.merge(
    saved,
    today,
    SearchRange { offsets: Area.around(0, 0, 63) },
    1000,
  ) catch floormap.Refusal(why) {
    check(why is :out_of_range(_, outside) and outside == merged.fit, "refusal")
    return
  }

  panic("a range that misses was merged")
}

fn add_walls(own: FloorMap, other: FloorMap, edit walls: WallMatch) {
  for y in own.area.top..=own.area.bottom {
    for x in own.area.left..=own.area.right {
      if own.get(x, y) != :blocked or other.get(x, y) == :unknown { continue }
      walls.counted += 1
      walls.matched += Int(
        [x - 1, x, x + 1].any(a => [y - 1, y, y + 1].any(b => other.get(a, b) == :blocked))
      )
    }
  }
}

fn check_home(saved: FloorMap, seen: FloorMap, other_floor: FloorMap, start: Placement) {
  today = seen.shifted(-start.x, -start.y).turned(start.turn.inverse())
  range = SearchRange { offsets: Area.around(0, 0, 64) }
  var home = Home.new()
  home.add("upstairs", other_floor)
  _ = home.merge(today, range, 1000, 75) catch why {
    check(why is :unknown_floor(reports) and reports.size == 1, "unknown floor")
  }

  home.add("ground", saved)
  merged = home.merge(today, range, 1000, 75)
  alone = floormap.merge(saved, today, range, 1000)
  check(merged.report.name == "ground" and merged.report.fit == alone.fit, "report")
  check(home.get("ground") == alone.map and merged.changes == alone.changes, "merged floor")
  check(home.get("upstairs") == other_floor, "other floor")
  check(Home.from_bytes(home.to_bytes()) == home, "home's bytes")

  var walls = WallMatch { matched: 0, counted: 0 }
  add_walls(saved, seen, edit walls)
  add_walls(seen, saved, edit walls)
  check(merged.report.walls == walls, "wall match")
}

// Merges into a home that only has a part of the saved map, and keeps to that part's area.
fn check_kept(saved: FloorMap, seen: FloorMap, start: Placement) {
  today = seen.shifted(-start.x, -start.y).turned(start.turn.inverse())
  range = SearchRange { offsets: Area.around(0, 0, 64) }
  var part = FloorMap.new(Area.new(-400, -300, 1201, 903))
  for y in part.area.top..=part.area.bottom {
    for x in part.area.left..=part.area.right { part.set(x, y, saved.get(x, y)) }
  }

  whole = floormap.merge(part, today, range, 1000)
  kept = floormap.merge(part, today, range, 1000, keep_to_saved_area: true)
  check(kept.fit == whole.fit and kept.fit.placement == start, "kept placement")

  var area = part.area
  for y in seen.area.top..=seen.area.bottom {
    for x in seen.area.left..=seen.area.right {
      if seen.get(x, y) == :forbidden { area = area.union(Area.new(x, y, 1, 1)) }
      is_taken = part.area.has(x, y) or seen.get(x, y) == :forbidden
      expected = if is_taken { whole.map.get(x, y) } else { Cell.unknown }
      check(kept.map.get(x, y) == expected, "kept cell")
      check(kept.changes.get(x, y) == whole.changes.get(x, y), "kept change")
    }
  }

  check(kept.map.area == area and kept.changes.area == area, "kept area")

  var home = Home.new()
  home.add("ground", part)
  merged = home.merge(today, range, 1000, 75, keep_to_saved_area: true)
  check(home.get("ground") == kept.map and merged.changes == kept.changes, "kept floor")
}

fn main() {
  var rng = random.new(1), saved = FloorMap.new(Area.new(-777, -555, 2000, 1500))
  saved.fill(saved.area, :clear)
  scatter(edit saved, :blocked, 2000, edit rng)
  var seen = copy saved
  for cell in Cell.all {
    scatter(edit saved, cell, 50, edit rng)
    scatter(edit seen, cell, 50, edit rng)
  }

  for turn in Turn.all { check_merge(saved, seen, Placement { turn, x: 64, y: -37 }) }

  // With today's no-go zones the map has to grow, and with them painted over it doesn't.
  var unzoned = copy seen
  for y in seen.area.top..=seen.area.bottom {
    for x in seen.area.left..=seen.area.right {
      if seen.get(x, y) == :forbidden { unzoned.set(x, y, :clear) }
    }
  }

  check_kept(saved, seen, Placement { turn: :half, x: 64, y: -37 })
  check_kept(saved, unzoned, Placement { turn: :three_quarters, x: 64, y: -37 })

  var other_floor = FloorMap.new(saved.area.turned(:quarter))
  other_floor.fill(other_floor.area, :clear)
  scatter(edit other_floor, :blocked, 200, edit rng)
  check_home(saved, seen, other_floor, Placement { turn: :quarter, x: 64, y: -37 })
}
