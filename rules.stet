// What a merge should do, one cell at a time. Claims are written in these terms, and nothing here
// is ever run.

import ./cells { Cell }
import ./geometry { Placement }
import ./grid { FloorMap }

// The cell of today's map that the placement puts on the saved map's (x, y).
pub spec fn placed_cell(today: FloorMap, placement: Placement, x: Int, y: Int) -> Cell {
  today.turned_cell(placement.turn, x - placement.x, y - placement.y)
}

pub spec fn merged_cell(saved: Cell, today: Cell) -> Cell {
  if saved == :forbidden or today == :unknown { saved } else { today }
}

pub spec fn changed_cell(saved: Cell, today: Cell) -> Cell {
  if (saved, today) is (:clear, :blocked) | (:blocked, :clear) { today } else { :unknown }
}
