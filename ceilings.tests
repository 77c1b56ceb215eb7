import ./geometry { Area }
import ./grid { FloorMap }
import ./sheets { Frame, Sheet }
import ./summaries { BlockedWeight }

fn summary_of(map: FloorMap, weight: BlockedWeight) -> Summary {
  Summary.of(Sheet.of(map, :zero, Frame.around(map.area), :floor), weight)
}

// What's taken off the ceiling of the block of offsets (x, 0), for clear maps with some cells
// blocked.
fn cost(saved_blocked: Area, today_blocked: Area, x: Int) -> Int {
  var saved = FloorMap.new(Area.new(0, 0, 160, 80)), today = FloorMap.new(Area.new(0, 0, 48, 48))
  saved.fill(saved.area, :clear)
  saved.fill(saved_blocked, :blocked)
  today.fill(today.area, :clear)
  today.fill(today_blocked, :blocked)
  var patch: Patch = [[0; 8]; 8]
  stencil = Stencil.of(summary_of(today, :single), :zero)
  expect Relief.of(summary_of(saved, :double)).lower(stencil, x, 0, -1000, edit patch)
  0 - patch[0][0]
}

test "a wall that can only land on open floor loses 2 a cell, and one that may land on a wall doesn't" {
  (saved_wall, today_wall) = (Area.new(100, 8, 2, 32), Area.new(36, 8, 2, 32))
  expect cost(saved_wall, today_wall, 0) == 2 * 64
  expect cost(saved_wall, today_wall, 8) == 0

  // Here the saved wall is under today's floor as well.
  expect cost(saved_wall, today_wall, 10) == 4 * 64
}
