import ./geometry { Placement }
import ./model
import ./samples { any_map }

test "tiles score as the cells do one by one" (first: u32, second: u32, turn: Turn, x: i8, y: i8) {
  (saved, today) = (any_map(first), any_map(second))
  totals = scores(saved, pieces_of(today, today.area, turn), x, y, batch)
  for down, total in totals {
    expect total == model.score(saved, today, Placement { turn, x, y: Int(y) + down })
  }
}

test "the highest and lowest scores don't overflow a lane" {
  var clear = FloorMap.new(Area.new(0, 0, 128, 128)), blocked = FloorMap.new(clear.area)
  clear.fill(clear.area, :clear)
  blocked.fill(clear.area, :blocked)
  pieces = pieces_of(clear, clear.area, :zero)
  expect scores(clear, pieces, 0, 0, 1)[0] == 128 * 128
  expect scores(blocked, pieces, 0, 0, 1)[0] == -128 * 128
}
