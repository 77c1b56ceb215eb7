import random
import ./geometry { Area }
import ./grid { FloorMap }
import ./samples { any_area, noise, speckled }
import ./sheets { Frame, Layer }

fn sheet_of(map: FloorMap, layer: Layer = :floor) -> Sheet {
  Sheet.of(map, :zero, Frame.around(map.area), layer)
}

fn expect_plain_scores(
  edit scorer: Scorer,
  saved: Surface,
  today: Sheet,
  x: Int,
  y: Int,
  wanted: u8,
  floor: Int,
) {
  high = scorer.run(saved, x, y, wanted, floor)
  var expected: u8 = 0
  for column in 0..64 {
    if not has_block(wanted, column / 8) { continue }
    for row, score in saved.sheet.column_scores(today, x * 8 + column, y * 8) {
      if score > floor { expected |= u8(1) << (column / 8) }
      if has_block(high, column / 8) { expect scorer.score(column, row) == score }
    }
  }

  expect high == expected
}

test "runs in any order get the plain scores" (first: u32, second: u32, layer: Layer) {
  saved = Surface.of(sheet_of(speckled(any_area(first), first), layer))
  today = sheet_of(speckled(any_area(second), second), layer)
  var rng = random.new(first), scorer = Scorer.new(saved, today, -100, 100)
  var x = rng.below(16) - 12, y = rng.below(16) - 12
  for _ in 0..8 {
    floor = if rng.below(2) == 0 { -100_000 } else { rng.below(3000) }
    expect_plain_scores(edit scorer, saved, today, x, y, u8(1 + rng.below(255)), floor)
    (right, down) =
      [(8, 0), (-8, 1), (0, 1), (rng.below(9) - 4, 1), (rng.below(9) - 4, -1)][rng.below(5)]
    (x, y) = (x + right, y + down)
  }
}

test "a home is swept, but noise and the very largest sheets are scored cell by cell" {
  home = sheet_of(speckled(Area.new(0, 0, 99, 99), 1))
  expect Scorer.new(Surface.of(home), home, 0, 0) is :sweeping(_)
  expect Scorer.new(Surface.of(home), sheet_of(noise(Area.new(0, 0, 99, 99), 1)), 0, 0)
    is :plain(_, _)

  extra = each(0, 1)
  long = sheet_of(
    speckled(each(Area.new(0, 0, max_side + extra, 8), Area.new(0, 0, 8, max_side + extra)), 2)
  )
  (saved, today) = each((Surface.of(long), home), (Surface.of(home), long))
  (x, y) = ((saved.sheet.width - today.width) / 8 - 4, (saved.sheet.height - today.height) / 8)
  var scorer = Scorer.new(saved, today, x, x)
  expect (scorer is :plain(_, _)) == (extra == 1)
  expect_plain_scores(edit scorer, saved, today, x, y, 0b1001_0001, -100_000)
}
