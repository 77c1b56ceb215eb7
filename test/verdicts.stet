// Checks `locate` on drawn homes of several styles against the score of every placement. The larger
// homes reach the finer ceilings and the threads. It prints each verdict in full, so that cores.sh
// can compare runs. The argument is how many homes.

import floormap { Area, Cell, Fit, FloorMap, Placement, SearchRange, Turn }
import random
import ./scores { Scores, neighbors_outside }

type Style =
  | rooms
  | cluttered
  | no_go_zones  // Much of a score can come from forbidden cells.
  | cubicles     // Many placements tie.
  | bare

fn box_in(area: Area, longest: Int, edit rng: random.Rng) -> Area {
  width = 1 + rng.below(min(longest, area.width()))
  height = 1 + rng.below(min(longest, area.height()))
  left = area.left + rng.below(area.width() - width + 1)
  Area.new(left, area.top + rng.below(area.height() - height + 1), width, height)
}

fn draw_home(area: Area, style: Style, edit rng: random.Rng) -> FloorMap {
  var map = FloorMap.new(area)
  map.fill(area, :clear)
  if style == :bare { return map }

  (least_gap, spread) = if style == :cubicles { (12 + rng.below(20), 1) } else { (15, 70) }
  var x = area.left, y = area.top
  while x <= area.right {
    map.fill(
      Area { ..area, left: x, right: min(x + rng.below(min(spread, 2)), area.right) },
      :blocked,
    )
    x += least_gap + rng.below(spread)
  }

  while y <= area.bottom {
    map.fill(
      Area { ..area, top: y, bottom: min(y + rng.below(min(spread, 2)), area.bottom) },
      :blocked,
    )
    y += least_gap + rng.below(spread)
  }

  if style == :cubicles { return map }
  for _ in 0..if style == :cluttered { 80 } else { 12 } {
    map.fill(box_in(area, 20, edit rng), Cell.all[rng.below(3)])
  }

  for _ in 0..if style == :no_go_zones { 8 } else { rng.below(2) } {
    map.fill(box_in(area, if style == :no_go_zones { 90 } else { 20 }, edit rng), :forbidden)
  }

  map
}

// Part of a home, with up to one cell in a hundred misread.
fn survey(home: FloorMap, part: Area, edit rng: random.Rng) -> FloorMap {
  var map = FloorMap.new(part)
  misread = [0, 1, 10][rng.below(3)]
  for y in part.top..=part.bottom {
    for x in part.left..=part.right {
      map.set(x, y, if rng.below(1000) < misread { Cell.all[rng.below(3)] } else { home.get(x, y) })
    }
  }

  map
}

fn check_home(seed: Int) {
  var rng = random.new(seed)
  style = Style.all[seed % Style.all.size]
  floor = Area.new(-100, -70, 330, 330)
  home = draw_home(floor, style, edit rng)
  saved_part = Area.new(-45, -15, 60 + rng.below(161), 60 + rng.below(161))
  saved = survey(home, saved_part, edit rng)

  // Today's map often hangs partly off the saved one, and one time in five it's of another floor.
  part =
    Area.new(rng.below(110) - 100, rng.below(110) - 70, 60 + rng.below(161), 60 + rng.below(161))
  todays_home = if rng.below(5) == 0 { draw_home(floor, style, edit rng) } else { home }
  start = Placement { turn: Turn.all[rng.below(4)], x: part.left + 30, y: part.top + 30 }
  today =
    survey(todays_home, part, edit rng).shifted(-start.x, -start.y).turned(start.turn.inverse())

  radius = [10, 60, 200][rng.below(3)]
  offsets = Area.around(start.x + rng.below(25) - 12, start.y + rng.below(25) - 12, radius)
  scores = Scores.of(saved, today, offsets)
  (best, second) = scores.two_highest()
  outside = if best > 0 {
    neighbors_outside(saved, today, scores.find(best).placement, offsets)
  } else {
    List<Fit>()
  }

  highest = outside.map(fit => fit.score).max() else 0

  // These are on both sides of where the verdict changes.
  for margin in [1, best - second, best - second + 1, best, best + 1] {
    if margin < 1 { continue }
    (is_right, verdict) = {
      fit = floormap.locate(saved, today, SearchRange { offsets }, margin)
      (
        best - second >= margin and fit.score == best and highest <= best and scores.has(fit),
        "{fit}",
      )
    } catch why {
      match why {
        :no_match => (best < margin, "no match")
        :too_close(first, next) => (
          best - second < margin <= best
            and (first.score, next.score) == (best, second)
            and first != next
            and scores.has(first)
            and scores.has(next),
          "{first} or {next}",
        )
        :out_of_range(first, next) => (
          best - second >= margin
            and (first.score, next.score) == (best, highest)
            and highest > best
            and scores.has(first)
            and outside.has(next),
          "{first} is next to {next}",
        )
      }
    }

    Console.print("home {seed} ({style}), scores {best} and {second}, margin {margin}: {verdict}")
    if not is_right { panic("the last verdict is wrong") }
  }
}

fn main() {
  for seed in 0..(Env.args().first()?.to_int() else 100) { check_home(seed) }
}
