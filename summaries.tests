import ./cells { Cell }
import ./geometry { Area }
import ./grid { FloorMap }
import ./samples { cells_of, noise, patchy }
import ./sheets { Frame }

fn count_in_square(map: FloorMap, left: Int, top: Int, counts: fn(Cell) -> Bool) -> Int {
  cells_of(Area.new(left, top, 8, 8)).count(((x, y)) => counts(map.get(x, y)))
}

// The widths are on both sides of the 64 blocks that a vector holds.
test "a summary has the counts and peaks of each block" (seed: u32, weight: BlockedWeight) {
  area = Area.new(0, 0, [1, 20, 64, 504, 512, 513][seed % 6], 1 + seed % 19)
  map = if seed % 5 == 0 { noise(area, seed) } else { patchy(area, seed) }
  summary = Summary.of(Sheet.of(map, :zero, Frame.around(area), :floor), weight)
  (width, height) = (area.width().ceil_div(8), area.height().ceil_div(8))
  for (x, y) in cells_of(Area.new(0, 0, width, height)) {
    expect Int(summary.not_clear.row(y)[x])
      == count_in_square(map, x * 8, y * 8, cell => cell != :clear)
    expect Int(summary.blocked.row(y)[x])
      == count_in_square(map, x * 8, y * 8, cell => cell == :blocked)
  }

  for x in [0, min(1, width), width / 2, width - 1, width] {
    for y in 0..=height {
      weights = cells_of(Area.new(x * 8 - 8, y * 8 - 8, 9, 9)).map(((left, top)) => {
        count_in_square(map, left, top, cell => cell != :clear)
          + count_in_square(map, left, top, cell => cell == :blocked and weight == :double)
      })

      expect Int(summary.peaks.row(y)[x]) == weights.max()
    }
  }
}
