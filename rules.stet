// What a merge should do, one cell at a time. Claims are written in these terms, and nothing here
// is ever run.

import ./cells { Cell }
import ./geometry { Placement }
import ./grid { FloorMap }
import ./proofs/sums { sum_over }

// The cell of today's map that the placement puts on the saved map's (x, y).
pub spec fn placed_cell(today: FloorMap, placement: Placement, x: Int, y: Int) -> Cell {
  today.turned_cell(placement.turn, x - placement.x, y - placement.y)
}

// A zone is drawn over floor that the robot still sees, so a forbidden cell counts as a clear one.
pub spec fn points(saved: Cell, today: Cell) -> Int {
  match (saved, today) {
    (:clear | :forbidden, :clear | :forbidden) | (:blocked, :blocked) => 1
    (:clear | :forbidden, :blocked) | (:blocked, :clear | :forbidden) => -1
    else => 0
  }
}

pub spec fn score(saved: FloorMap, today: FloorMap, placement: Placement) -> Int {
  opaque

  sum_over(saved.cells(), (x, y) => points(saved.cell(x, y), placed_cell(today, placement, x, y)))
}

pub spec fn merged_cell(saved: Cell, today: Cell) -> Cell {
  if saved == :forbidden or today == :unknown { saved } else { today }
}

pub spec fn changed_cell(saved: Cell, today: Cell) -> Cell {
  if (saved, today) is (:clear, :blocked) | (:blocked, :clear) { today } else { :unknown }
}
