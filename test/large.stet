// Merges maps of 2000 by 1500 cells as a user's program would, and checks every cell.

import floormap { Area, Cell, FloorMap, Placement, SearchRange, Turn }
import random

fn check(holds: Bool, what: Str) {
  if not holds { panic("wrong: {what}") }
}

fn scatter(edit map: FloorMap, cell: Cell, count: Int, edit rng: random.Rng) {
  area = map.area
  for _ in 0..count {
    left = area.left + rng.below(area.width() - 40)
    top = area.top + rng.below(area.height() - 40)
    map.fill(Area.new(left, top, 1 + rng.below(40), 1 + rng.below(40)), cell)
  }
}

fn check_merge(saved: FloorMap, seen: FloorMap, start: Placement) {
  today = seen.shifted(-start.x, -start.y).turned(start.turn.inverse())
  check(FloorMap.from_bytes(today.area, today.to_bytes()) == today, "bytes")
  check(today.turned(:quarter).turned(:quarter).turned(:quarter).turned(:quarter) == today, "turns")

  merged = floormap.merge(saved, today, SearchRange { offsets: Area.around(0, 0, 64) }, 1000)
  check(merged.fit.placement == start, "placement")
  check(merged.map.area == saved.area, "area")

  var score = 0
  for y in saved.area.top..=saved.area.bottom {
    for x in saved.area.left..=saved.area.right {
      (before, now) = (saved.get(x, y), seen.get(x, y))
      has_changed = (before, now) is (:clear, :blocked) | (:blocked, :clear)
      expected = if before == :forbidden or now == :unknown { before } else { now }
      check(merged.map.get(x, y) == expected, "merged cell")
      check(merged.changes.get(x, y) == if has_changed { now } else { Cell.unknown }, "change")
      if before != :unknown and now != :unknown {
        score += if (before == :blocked) == (now == :blocked) { 1 } else { -1 }
      }
    }
  }

  check(merged.fit.score == score, "score")

  // This range stops one cell short of the start.
  _ = floormap.merge(
    saved,
    today,
    SearchRange { offsets: Area.around(0, 0, 63) },
    1000,
  ) catch floormap.Refusal(why) {
    check(why is :out_of_range(_, outside) and outside == merged.fit, "refusal")
    return
  }

  panic("a range that misses was merged")
}

fn main() {
  var rng = random.new(1), saved = FloorMap.new(Area.new(-777, -555, 2000, 1500))
  saved.fill(saved.area, :clear)
  scatter(edit saved, :blocked, 2000, edit rng)
  var seen = copy saved
  for cell in Cell.all {
    scatter(edit saved, cell, 50, edit rng)
    scatter(edit seen, cell, 50, edit rng)
  }

  for turn in Turn.all { check_merge(saved, seen, Placement { turn, x: 64, y: -37 }) }
}
