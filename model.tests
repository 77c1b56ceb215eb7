// The rules, worked out slowly. This only reads and writes maps one cell at a time.

import ./cells { Cell }
import ./geometry { Area, Placement, Turn }
import ./grid { FloorMap }
import ./ranking { Fit }
import ./samples { cells_of }
import ./walls { WallMatch }

pub fn placed(placement: Placement, x: Int, y: Int) -> (Int, Int) {
  var to_x = x, to_y = y
  for _ in 0..Int(placement.turn) { (to_x, to_y) = (-to_y, to_x) }
  (to_x + placement.x, to_y + placement.y)
}

table points(saved: Cell, today: Cell) -> Int {
  :clear or :forbidden | :clear or :forbidden => 1
  :blocked             | :blocked             => 1
  :clear or :forbidden | :blocked             => -1
  :blocked             | :clear or :forbidden => -1
  _                    | _                    => 0
}

pub fn score(saved: FloorMap, today: FloorMap, placement: Placement) -> Int {
  var total = 0
  for y in today.area.top..=today.area.bottom {
    for x in today.area.left..=today.area.right {
      (to_x, to_y) = placed(placement, x, y)
      total += points(saved.get(to_x, to_y), today.get(x, y))
    }
  }

  total
}

// Every placement in the range, best first.
pub fn fits(saved: FloorMap, today: FloorMap, offsets: Area, turns: [Turn]) -> List<Fit> {
  var all = List<Fit>()
  for turn in Turn.all.filter(turn => turns.has(turn)) {
    for (x, y) in cells_of(offsets) {
      placement = Placement { turn, x, y }
      all.push(Fit { placement, score: score(saved, today, placement) })
    }
  }

  all.sorted_by(fit => -fit.score)
}

table merged_cell(saved: Cell, today: Cell) -> Cell {
  :forbidden | _          => :forbidden
  _          | :forbidden => :forbidden
  _          | :clear     => :clear
  _          | :blocked   => :blocked
  :clear     | :unknown   => :clear
  :blocked   | :unknown   => :blocked
  :unknown   | :unknown   => :unknown
}

// Returns the merged map and its changes.
pub fn overlay(
  saved: FloorMap,
  today: FloorMap,
  placement: Placement,
  keep_to_saved_area: Bool,
) -> (FloorMap, FloorMap) {
  var area = saved.area, seen = List<(Int, Int, Cell)>()
  for (x, y) in cells_of(today.area) {
    if today.get(x, y) == :unknown { continue }
    (to_x, to_y) = placed(placement, x, y)
    is_outside = not saved.area.has(to_x, to_y)
    if keep_to_saved_area and is_outside and today.get(x, y) != :forbidden { continue }
    area = area.union(Area.new(to_x, to_y, 1, 1))
    seen.push((to_x, to_y, today.get(x, y)))
  }

  var map = FloorMap.new(area), changes = FloorMap.new(area)
  for (x, y) in cells_of(saved.area) { map.set(x, y, saved.get(x, y)) }
  for (x, y, cell) in seen {
    map.set(x, y, merged_cell(saved.get(x, y), cell))
    if (saved.get(x, y), cell) is (:clear, :blocked) | (:blocked, :clear) {
      changes.set(x, y, cell)
    }
  }

  (map, changes)
}

pub fn wall_match(saved: FloorMap, today: FloorMap, placement: Placement) -> WallMatch {
  var saved_cells = Map<(Int, Int), Cell>(), today_cells = Map<(Int, Int), Cell>()
  for (x, y) in cells_of(saved.area) { saved_cells[(x, y)] = saved.get(x, y) }
  for (x, y) in cells_of(today.area) { today_cells[placed(placement, x, y)] = today.get(x, y) }

  var walls = WallMatch { matched: 0, counted: 0 }
  count_walls(saved_cells, today_cells, edit walls)
  count_walls(today_cells, saved_cells, edit walls)
  walls
}

fn count_walls(own: Map<(Int, Int), Cell>, other: Map<(Int, Int), Cell>, edit walls: WallMatch) {
  for (x, y), cell in own {
    if cell != :blocked or other.get((x, y)) is none | some(:unknown) { continue }
    walls.counted += 1
    if [x - 1, x, x + 1].any(a => [y - 1, y, y + 1].any(b => other.get((a, b)) is some(:blocked))) {
      walls.matched += 1
    }
  }
}
