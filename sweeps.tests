import random
import ./geometry { Area }
import ./grid { FloorMap }
import ./samples { any_area, noise, speckled }
import ./sheets { Frame }

fn sheet_of(map: FloorMap) -> Sheet { Sheet.of(map, :zero, Frame.around(map.area)) }

fn expect_plain_scores(
  edit scorer: Scorer,
  saved: Surface,
  today: Sheet,
  x: Int,
  y: Int,
  wanted: u8,
  threshold: Int,
) {
  high = scorer.run(saved, x, y, wanted, threshold)
  var expected: u8 = 0
  for column in 0..64 {
    if not has_block(wanted, column / 8) { continue }
    for row, score in saved.sheet.column_scores(today, x * 8 + column, y * 8) {
      if score > threshold { expected |= u8(1) << (column / 8) }
      if has_block(high, column / 8) { expect scorer.score(column, row) == score }
    }
  }

  expect high == expected
}

test "runs in any order get the plain scores" (first: u32, second: u32) {
  saved = Surface.of(sheet_of(speckled(any_area(first), first)))
  today = sheet_of(speckled(any_area(second), second))
  var rng = random.new(first), scorer = Scorer.new(saved, today, -100, 100)
  var x = rng.below(16) - 12, y = rng.below(16) - 12
  for _ in 0..8 {
    threshold = if rng.below(2) == 0 { -100_000 } else { rng.below(3000) }
    expect_plain_scores(edit scorer, saved, today, x, y, u8(1 + rng.below(255)), threshold)
    (right, down) =
      [(8, 0), (-8, 1), (0, 1), (rng.below(9) - 4, 1), (rng.below(9) - 4, -1)][rng.below(5)]
    (x, y) = (x + right, y + down)
  }
}

test "a run isn't ruled out when all of its stray cells match" {
  var map = FloorMap.new(Area.new(0, 0, 200, 200))
  map.fill(map.area, :clear)
  for i in 0..1200 {
    map.set(2 + i % 40 * 5, 2 + i / 40 * 5, if i % 8 == 0 { :unknown } else { :blocked })
  }

  (saved, today) = (Surface.of(sheet_of(map)), sheet_of(map))
  var scorer = Scorer.new(saved, today, 0, 0)
  expect scorer is :sweeping(_)
  best = map.count(:clear) + map.count(:blocked)
  expect scorer.run(saved, 0, 0, 1, best) == 0
  expect scorer.run(saved, 0, 0, 1, best - 1) == 1 and scorer.score(0, 0) == best
}

test "a run isn't ruled out when its holes all land on walls" {
  var today = FloorMap.new(Area.new(0, 0, 64, 64)), saved = copy today
  today.fill(today.area, :clear)
  saved.fill(today.area, :clear)
  for i in 0..64 {
    today.set(2 + i % 8 * 5, 2 + i / 8 * 5, :unknown)
    saved.set(2 + i % 8 * 5, 2 + i / 8 * 5, :blocked)
  }

  surface = Surface.of(sheet_of(saved))
  var scorer = Scorer.new(surface, sheet_of(today), 0, 0)
  expect scorer.run(surface, 0, 0, 1, 64 * 63 - 1) == 1 and scorer.score(0, 0) == 64 * 63
}

test "rooms are swept, but noise and the very largest sheets are scored cell by cell" {
  rooms = sheet_of(speckled(Area.new(0, 0, 99, 99), 1))
  expect Scorer.new(Surface.of(rooms), rooms, 0, 0) is :sweeping(_)
  expect Scorer.new(Surface.of(rooms), sheet_of(noise(Area.new(0, 0, 99, 99), 1)), 0, 0)
    is :plain(_, _)

  extra = each(0, 1)
  long = sheet_of(
    speckled(each(Area.new(0, 0, max_side + extra, 8), Area.new(0, 0, 8, max_side + extra)), 2)
  )
  (saved, today) = each((Surface.of(long), rooms), (Surface.of(rooms), long))
  (x, y) = ((saved.sheet.width - today.width) / 8 - 4, (saved.sheet.height - today.height) / 8)
  var scorer = Scorer.new(saved, today, x, x)
  expect (scorer is :plain(_, _)) == (extra == 1)
  expect_plain_scores(edit scorer, saved, today, x, y, 0b1001_0001, -100_000)
}
