// The rules, worked out slowly, one cell at a time. Of the package, this only uses `get` and areas.

import ./cells { Cell }
import ./geometry { Area, Placement, Turn }
import ./grid { FloorMap }
import ./ranking { Fit }
import ./samples { cells_of }

pub fn placed(placement: Placement, x: Int, y: Int) -> (Int, Int) {
  var to_x = x, to_y = y
  for _ in 0..Int(placement.turn) { (to_x, to_y) = (-to_y, to_x) }
  (to_x + placement.x, to_y + placement.y)
}

table points(saved: Cell, today: Cell) -> Int {
  :clear     | :clear     => 1
  :blocked   | :blocked   => 1
  :forbidden | :forbidden => 1
  :clear     | :blocked   => -1
  :blocked   | :clear     => -1
  _          | _          => 0
}

pub fn score(saved: FloorMap, today: FloorMap, placement: Placement) -> Int {
  var total = 0
  for y in today.area.top..=today.area.bottom {
    for x in today.area.left..=today.area.right {
      (to_x, to_y) = placed(placement, x, y)
      total += points(saved.get(to_x, to_y), today.get(x, y))
    }
  }

  total
}

// Every placement in the range, best first.
pub fn fits(saved: FloorMap, today: FloorMap, offsets: Area, turns: [Turn]) -> List<Fit> {
  var all = List<Fit>()
  for turn in Turn.all.filter(turn => turns.has(turn)) {
    for (x, y) in cells_of(offsets) {
      placement = Placement { turn, x, y }
      all.push(Fit { placement, score: score(saved, today, placement) })
    }
  }

  all.sorted_by(fit => -fit.score)
}
