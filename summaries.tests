import ./cells { Cell }
import ./geometry { Area }
import ./grid { FloorMap }
import ./samples { cells_of, noise, patchy }
import ./sheets { Frame }

fn count_in_square(map: FloorMap, left: Int, top: Int, side: Int, counts: fn(Cell) -> Bool) -> Int {
  cells_of(Area.new(left, top, side, side)).count(((x, y)) => counts(map.get(x, y)))
}

// The widths are on both sides of the 64 squares that a vector holds.
test "a summary has the counts and peaks of each square" (seed: u32, grain: Grain, role: Role) {
  area = Area.new(0, 0, [1, 20, 64, 256, 504, 512, 513][seed % 7], 1 + seed % 19)
  map = if seed % 5 == 0 { noise(area, seed) } else { patchy(area, seed) }
  (frame, side) = (Frame.around(area), grain.side)
  summary = Summary.of(Sheet.of(map, :zero, frame), grain, role)
  (width, height) = (frame.width / side, frame.height / side)
  for (x, y) in cells_of(Area.new(0, 0, width, height)) {
    expect Int(summary.not_clear.row(y)[x])
      == count_in_square(map, x * side, y * side, side, cell => cell is :unknown | :blocked)
    expect Int(summary.blocked.row(y)[x])
      == count_in_square(map, x * side, y * side, side, cell => cell == :blocked)
  }

  shifts = side + Int(role == :today)
  for x in [0, min(1, width), width / 2, width - 1, width] {
    for y in 0..=height {
      windows = Area.new((x - 1) * side, (y - 1) * side, shifts, shifts)
      weights = cells_of(windows).map(((left, top)) => {
        count_in_square(map, left, top, side, cell => cell is :unknown | :blocked)
          + count_in_square(map, left, top, side, cell => cell == :blocked and role == :saved)
      })

      expect Int(summary.peaks.row(y)[x]) == weights.max()
    }
  }
}
