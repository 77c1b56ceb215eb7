// What a merge should do, one cell at a time. Claims are written in these terms, and nothing here
// is ever run.

import ./cells { Cell }
import ./geometry { Area, Placement }
import ./grid { FloorMap }
import ./proofs/sums { sum_over }

// The cell of today's map that the placement puts on the saved map's (x, y).
pub spec fn placed_cell(today: FloorMap, placement: Placement, x: Int, y: Int) -> Cell {
  today.turned_cell(placement.turn, x - placement.x, y - placement.y)
}

// The cell that's merged in at (x, y). A merge that keeps to an area leaves out those beyond it,
// unless they're forbidden.
pub spec fn taken_cell(
  today: FloorMap,
  placement: Placement,
  kept_to: Area?,
  x: Int,
  y: Int,
) -> Cell {
  opaque

  cell = placed_cell(today, placement, x, y)
  if kept_to is some(area) and not area.has(x, y) and cell != :forbidden { :unknown } else { cell }
}

// A zone is drawn over floor that the robot still sees, so a forbidden cell counts as a clear one.
pub spec fn points(saved: Cell, today: Cell) -> Int {
  match (saved, today) {
    (:clear | :forbidden, :clear | :forbidden) | (:blocked, :blocked) => 1
    (:clear | :forbidden, :blocked) | (:blocked, :clear | :forbidden) => -1
    else => 0
  }
}

pub spec fn score(saved: FloorMap, today: FloorMap, placement: Placement) -> Int {
  opaque

  sum_over(saved.cells(), (x, y) => points(saved.cell(x, y), placed_cell(today, placement, x, y)))
}

pub spec fn merged_cell(saved: Cell, today: Cell) -> Cell {
  if saved == :forbidden or today == :unknown { saved } else { today }
}

pub spec fn changed_cell(saved: Cell, today: Cell) -> Cell {
  if (saved, today) is (:clear, :blocked) | (:blocked, :clear) { today } else { :unknown }
}

// The two numbers of a wall match.
pub type Tally = counted | matched

// What one spot adds to a wall match. If it's blocked on both maps, that's 2.
pub spec fn walls_at(
  saved: FloorMap,
  today: FloorMap,
  placement: Placement,
  tally: Tally,
  x: Int,
  y: Int,
) -> Int {
  opaque

  (below, above) = (saved.cell(x, y), placed_cell(today, placement, x, y))
  near_saved = is_near((a, b) => saved.cell(a, b) == :blocked, x, y)
  near_today = is_near((a, b) => placed_cell(today, placement, a, b) == :blocked, x, y)
  Int(below == :blocked and above != :unknown and (tally == :counted or near_today))
    + Int(above == :blocked and below != :unknown and (tally == :counted or near_saved))
}

// There's a wall at (x, y), or at one of the eight spots around it.
pub spec fn is_near(is_wall: fn(Int, Int) -> Bool, x: Int, y: Int) -> Bool {
  is_wall(x - 1, y - 1)
    or is_wall(x, y - 1)
    or is_wall(x + 1, y - 1)
    or is_wall(x - 1, y)
    or is_wall(x, y)
    or is_wall(x + 1, y)
    or is_wall(x - 1, y + 1)
    or is_wall(x, y + 1)
    or is_wall(x + 1, y + 1)
}

// A cell only counts where both maps are known, so the saved map's area holds them all.
pub spec fn walls(saved: FloorMap, today: FloorMap, placement: Placement, tally: Tally) -> Int {
  opaque

  sum_over(saved.cells(), (x, y) => walls_at(saved, today, placement, tally, x, y))
}

pub spec fn passes(matched: Int, counted: Int, least: Int) -> Bool {
  if counted == 0 { least == 0 } else { matched * 100 >= least * counted }
}
