import ./geometry { Area }
import ./grid { FloorMap }
import ./sheets { Frame, Sheet }
import ./summaries { Role }

fn summary_of(map: FloorMap, grain: Grain, role: Role) -> Summary {
  Summary.of(Sheet.of(map, :zero, Frame.around(map.area)), grain, role)
}

// What's taken off the ceiling of the offsets from (x, 0) on, for clear maps with some cells
// blocked.
fn cost(grain: Grain, saved_blocked: Area, today_blocked: Area, x: Int) -> Int {
  var saved = FloorMap.new(Area.new(0, 0, 160, 80)), today = FloorMap.new(Area.new(0, 0, 48, 48))
  saved.fill(saved.area, :clear)
  saved.fill(saved_blocked, :blocked)
  today.fill(today.area, :clear)
  today.fill(today_blocked, :blocked)
  var ceilings: Ceilings = [[0; 8]; 8]
  stencil = Stencil.of(summary_of(today, grain, :today))
  expect Relief.of(summary_of(saved, grain, :saved))
    .lower(stencil, :zero, x / grain.side, 0, -1000, edit ceilings)
  0 - ceilings[0][0]
}

test "a wall that can only land on open floor loses 2 a cell, and one that may land on a wall doesn't" {
  (saved_wall, today_wall) = (Area.new(100, 8, 2, 32), Area.new(36, 8, 2, 32))
  grain = each(Grain.all)
  expect cost(grain, saved_wall, today_wall, 0) == 2 * 64
  expect cost(grain, saved_wall, today_wall, 64) == 0

  // Here the saved wall is under today's floor as well.
  expect cost(grain, saved_wall, today_wall, 80) == 4 * 64
}

test "pairs don't overlap, and leave at most one bit of each run" (bits: u64) {
  var expected: u64 = 0, at = 0
  while at < 63 {
    is_pair = ((bits >> at) & 3) == 3
    if is_pair { expected |= u64(1) << at }
    at += 1 + Int(is_pair)
  }

  expect first_of_pairs(bits) == expected
}
