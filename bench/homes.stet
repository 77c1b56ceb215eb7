// The floors of made-up homes, and what a robot sees of them from day to day. A cell is 5 cm.

import floormap { Area, FloorMap, Placement, Turn }
import random

const map_side = 1024
const wall_thickness = 2

// A wall starts at the cell (x, y), and runs downward or to the right. `outward` is -1 or 1 if the
// outdoors is on that side of it, and 0 if it has rooms on both sides.
data Wall { x: Int, y: Int, is_upright: Bool, length: Int, outward: Int = 0 }

// The layout of one floor.
pub type Plan {
  outline: Area,
  walls: List<Wall> = [],
  doors: List<Area> = [],
  furniture: List<Area> = [],

  // Rooms that are next to each other in this list are near each other on the floor.
  rooms: List<Area> = [],
  chairs: List<Area> = [],
}

// A floor of 300 by 250 to 600 by 500 cells.
pub fn Plan.new(edit rng: random.Rng) -> Plan {
  (width, height) = (300 + rng.below(301), 250 + rng.below(251))
  outline = box_in(Area.new(8, 8, map_side - 16, map_side - 16), width, height, edit rng)
  (x, y) = (outline.left, outline.top)
  var plan = Plan { outline }
  plan.walls = [
    Wall { x, y, is_upright: true, length: height, outward: -1 },
    Wall { x: outline.right - 1, y, is_upright: true, length: height, outward: 1 },
    Wall { x, y, is_upright: false, length: width, outward: -1 },
    Wall { x, y: outline.bottom - 1, is_upright: false, length: width, outward: 1 },
  ]

  plan.divide(grown(outline, -wall_thickness), edit rng)
  plan
}

fn Plan.divide(edit self, area: Area, edit rng: random.Rng) {
  decreases area.width() + area.height()

  longer_side = max(area.width(), area.height())
  if longer_side < 120 + rng.below(60) {
    @furnish(area, edit rng)
    return
  }

  cut = longer_side / 3 + rng.below(longer_side / 3)
  wall = if area.width() == longer_side {
    Wall { x: area.left + cut, y: area.top, is_upright: true, length: area.height() }
  } else {
    Wall { x: area.left, y: area.top + cut, is_upright: false, length: area.width() }
  }

  @walls.push(wall)
  @doors.push(wall.stretch(2 + rng.below(wall.length - 20), 16, -1, wall_thickness + 2))
  (first, second) = if wall.is_upright {
    (Area { ..area, right: wall.x - 1 }, Area { ..area, left: wall.x + wall_thickness })
  } else {
    (Area { ..area, bottom: wall.y - 1 }, Area { ..area, top: wall.y + wall_thickness })
  }

  // allow(deep-input): Each level cuts off at least a third of the area.
  @divide(first, edit rng)
  @divide(second, edit rng)
}

fn Plan.furnish(edit self, room: Area, edit rng: random.Rng) {
  @rooms.push(room)
  for _ in 0..1 + rng.below(2) + room.width() * room.height() / 8000 {
    @furniture.push(box_in(room, 8 + rng.below(30), 8 + rng.below(30), edit rng))
  }

  for _ in 0..rng.below(3) { @chairs.push(box_in(room, 8, 8, edit rng)) }
}

// `length` cells along the wall from `start`, and `thickness` cells across it from `across`.
fn Wall.stretch(self, start: Int, length: Int, across: Int, thickness: Int) -> Area {
  if @is_upright {
    Area.new(@x + across, @y + start, thickness, length)
  } else {
    Area.new(@x + start, @y + across, length, thickness)
  }
}

fn box_in(area: Area, width: Int, height: Int, edit rng: random.Rng) -> Area {
  left = area.left + rng.below(area.width() - width + 1)
  Area.new(left, area.top + rng.below(area.height() - height + 1), width, height)
}

pub fn grown(area: Area, by: Int) -> Area {
  Area.new(area.left - by, area.top - by, area.width() + 2 * by, area.height() + 2 * by)
}

// The whole floor on one day. Each stretch of wall may be a cell to either side, a chair in four
// has moved, and one known cell in a hundred is misread.
fn Plan.survey(self, edit rng: random.Rng) -> FloorMap {
  var map = FloorMap.new(Area.new(0, 0, map_side, map_side))
  map.fill(grown(@outline, -1), :clear)
  for wall in @walls {
    var start = 0
    while start < wall.length {
      (length, across) = (min(8 + rng.below(33), wall.length - start), rng.below(3) - 1)
      map.fill(wall.stretch(start, length, across + wall.outward, wall_thickness), :clear)
      if wall.outward != 0 {
        map.fill(wall.stretch(start, length, across + 2 * wall.outward, wall_thickness), :unknown)
      }

      map.fill(wall.stretch(start, length, across, wall_thickness), :blocked)
      start += length
    }
  }

  for door in @doors { map.fill(door, :clear) }
  for chair in @chairs {
    moved = box_in(grown(@outline, -wall_thickness), 8, 8, edit rng)
    put_furniture(edit map, if rng.below(4) == 0 { moved } else { chair })
  }

  for piece in @furniture { put_furniture(edit map, piece) }
  for _ in 0..@outline.width() * @outline.height() / 100 {
    spot = box_in(@outline, 1, 1, edit rng)
    match map.get(spot.left, spot.top) {
      :clear => map.fill(spot, :blocked)
      :blocked => map.fill(spot, :clear)
      else => {}
    }
  }

  map
}

fn put_furniture(edit map: FloorMap, area: Area) {
  map.fill(area, :blocked)
  map.fill(grown(area, -1), :unknown)
}

// A survey, with a few no-go zones drawn on it.
pub fn Plan.saved_map(self, edit rng: random.Rng) -> FloorMap {
  var map = @survey(edit rng)
  for _ in 0..2 + rng.below(3) {
    map.fill(box_in(@outline, 15 + rng.below(26), 15 + rng.below(26), edit rng), :forbidden)
  }

  map
}

// What a robot sees of some neighboring rooms, or of them all, and where it started. It calls that
// spot (0, 0).
pub fn Plan.todays_map(self, room_count: Int?, edit rng: random.Rng) -> (FloorMap, Placement) {
  count = min(room_count else @rooms.size, @rooms.size)
  visited = @rooms[rng.below(@rooms.size - count + 1)..][..count]
  var map = @survey(edit rng)
  if room_count is not none {
    whole = map
    map = FloorMap.new(whole.area)
    for room in visited {
      seen = grown(room, wall_thickness)
      for y in seen.top..=seen.bottom {
        for x in seen.left..=seen.right { map.set(x, y, whole.get(x, y)) }
      }
    }
  }

  spot = box_in(visited[rng.below(count)], 1, 1, edit rng)
  start = Placement { turn: Turn.all[rng.below(4)], x: spot.left, y: spot.top }
  (map.shifted(-start.x, -start.y).turned(start.turn.inverse()), start)
}
