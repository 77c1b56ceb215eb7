// Generated maps for the other tests.

import random
import ./cells { Cell }
import ./geometry { Area, Placement }
import ./grid { FloorMap }

// Sizes on both sides of a byte's and a tile's edges.
const sides = [1, 2, 3, 5, 31, 63, 64, 65, 70, 128, 129]

// The same seed always gives the same area.
pub fn any_area(seed: u32) -> Area {
  var rng = random.new(seed)
  side = sides[rng.below(sides.size)]
  Area.new(rng.below(161) - 100, rng.below(161) - 100, side, sides[rng.below(sides.size)])
}

// A map on which each cell is chosen at random.
pub fn noise(area: Area, seed: u32) -> FloorMap {
  var rng = random.new(seed), map = FloorMap.new(area)
  for y in area.top..=area.bottom {
    for x in area.left..=area.right { map.set(x, y, Cell.all[rng.below(4)]) }
  }

  map
}

pub fn any_map(seed: u32) -> FloorMap { noise(any_area(seed), seed) }

pub fn cells_of(area: Area) -> List<(Int, Int)> {
  var places = List<(Int, Int)>()
  for y in area.top..=area.bottom {
    for x in area.left..=area.right { places.push((x, y)) }
  }

  places
}

// Open floor with some patches of each kind. Unlike noise, it scores well at nearby placements too.
pub fn patchy(area: Area, seed: u32) -> FloorMap {
  var rng = random.new(seed), map = FloorMap.new(area)
  map.fill(area, :clear)
  for _ in 0..rng.below(12) {
    (left, top) = (area.left + rng.below(area.width()), area.top + rng.below(area.height()))
    right = min(left + rng.below(1 + area.width() / 2), area.right)
    bottom = min(top + rng.below(1 + area.height() / 2), area.bottom)
    map.fill(Area { left, top, right, bottom }, Cell.all[rng.below(4)])
  }

  map
}

// What a robot that started at `start` would see of `part` of the floor, with a few cells wrong.
pub fn seen_from(start: Placement, floor: FloorMap, part: Area, seed: u32) -> FloorMap {
  var rng = random.new(seed), map = FloorMap.new(part)
  for (x, y) in cells_of(part) {
    map.set(x, y, if rng.below(40) == 0 { Cell.all[rng.below(4)] } else { floor.get(x, y) })
  }

  map.shifted(-start.x, -start.y).turned(start.turn.inverse())
}

// Patchy floor with up to one cell in twenty misread.
pub fn speckled(area: Area, seed: u32) -> FloorMap {
  var rng = random.new(seed), map = patchy(area, seed)
  for _ in 0..rng.below(1 + area.width() * area.height() / 20) {
    (x, y) = (area.left + rng.below(area.width()), area.top + rng.below(area.height()))
    map.set(x, y, Cell.all[rng.below(4)])
  }

  map
}
