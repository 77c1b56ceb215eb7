import ./geometry { Area, Placement, Turn }
import ./model
import ./samples { any_area, cells_of, patchy }
import ./scoring { pieces_of, scores }

test "no placement in a block scores more than its ceiling" (
  seeds: (u32, u32),
  side: Side,
  turn: Turn,
  x: i8,
  y: i8,
) {
  (saved, today) = (patchy(any_area(seeds.0), seeds.0), patchy(any_area(seeds.1), seeds.1))
  pieces = pieces_of(today, today.area, turn)
  for down, ceiling in Blur.new(saved).widened(side).ceilings(pieces, x, y, batch) {
    for (at_x, at_y) in cells_of(Area.new(x, Int(y) + down * side, side, side)) {
      expect scores(saved, pieces, at_x, at_y, 1)[0] <= ceiling
    }
  }
}

test "one cell's ceiling is exactly its best score in the block" (seed: u32, side: Side) {
  saved = patchy(Area.new(-9, 5, 70, 20), seed)
  blur = Blur.new(saved).widened(side)
  today = FloorMap.parse(each(".", "#"))
  pieces = pieces_of(today, today.area, :zero)
  for x in -26..63 {
    y = Int(seed % 40) - 12
    best = cells_of(Area.new(x, y, side, side))
      .map(((at_x, at_y)) => model.score(saved, today, Placement { turn: :zero, x: at_x, y: at_y }))
      .max()
    expect blur.ceilings(pieces, x, y, 1)[0] == best
  }
}
