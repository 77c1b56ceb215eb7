import random
import ./model
import ./ranking { Refusal }
import ./samples { any_area, cells_of, noise, patchy, seen_from, speckled }
import ./scoring { pieces_of }

// Tries the margins on both sides of where the verdict changes.
fn expect_model_verdict(saved: FloorMap, today: FloorMap, range: SearchRange) {
  fits = model.fits(saved, today, range.offsets, range.turns)
  best = max(fits.first()?.score else 0, 0)
  second = max(fits.get(1)?.score else 0, 0)
  for margin in [1, best - second, best - second + 1, best, best + 1] {
    if margin < 1 { continue }
    ranking = rank(saved, today, range, margin)
    if best - second >= margin {
      expect ranking.winner() == fits[0]
    } else if best < margin {
      expect ranking.winner() fails Refusal.no_match
    } else {
      expect ranking.winner() fails Refusal.too_close(_, _)
      expect ranking.best is some(a)
        and ranking.runner_up is some(b)
        and a.score == best
        and b.score == second
        and a != b
        and fits.has(a)
        and fits.has(b)
    }
  }
}

test "the verdict is the one from scoring every placement" (seed: u32, turn: Turn) {
  var rng = random.new(seed)
  saved = patchy(Area.new(-20, -10, 1 + rng.below(80), 1 + rng.below(80)), seed)
  start = Placement { turn, x: rng.below(21) - 10, y: rng.below(21) - 10 }
  part = Area.new(rng.below(20) - 25, rng.below(20) - 15, 1 + rng.below(24), 1 + rng.below(24))
  today = seen_from(start, saved, part, seed)
  offsets = Area.new(-rng.below(12), -rng.below(12), 1 + rng.below(24), 1 + rng.below(24))
  expect_model_verdict(saved, today, SearchRange { offsets })
}

test "tiny maps, where ties are common, get the model's verdict" (
  first: u32,
  second: u32,
  turns: List<Turn>,
) {
  saved = noise(Area.new(-1, 0, 1 + first % 4, 3), first)
  today = noise(Area.new(1, -2, 2, 1 + second % 3), second)
  expect_model_verdict(saved, today, SearchRange { offsets: Area.around(0, 0, 7), turns })
}

test "a few placements, which are all scored, get the model's verdict" (
  first: u32,
  second: u32,
  x: i8,
  y: i8,
) {
  (saved, today) = (noise(Area.new(-9, 4, 70, 30), first), noise(Area.new(3, -2, 20, 66), second))
  offsets = Area.new(x / 4, y / 4, 1 + first % 3, 1 + second % 10)
  expect_model_verdict(saved, today, SearchRange { offsets })
}

test "skipping blocks changes nothing over a wide range" (seed: u32, turn: Turn, margin: u8) {
  var rng = random.new(seed)
  saved = patchy(Area.new(-70, -90, 20 + rng.below(120), 130 + rng.below(50)), seed)
  start = Placement { turn, x: rng.below(21) - 10, y: rng.below(161) - 80 }
  floor = if seed % 4 == 0 { patchy(saved.area, seed / 2 + 1) } else { saved }
  today = seen_from(start, floor, Area.new(-75, rng.below(100) - 95, 70, 70), seed)
  offsets = Area.new(-10, -80, 21, 161)

  var every_one = Ranking.new(Int(margin) + 1)
  pieces = pieces_of(today, today.area, turn)
  for (x, y) in cells_of(offsets) {
    score = scoring.score(saved, pieces, x, y)
    every_one.offer(Fit { placement: Placement { turn, x, y }, score })
  }

  ranking = rank(saved, today, SearchRange { offsets, turns: [turn] }, every_one.margin)
  expect ranking.best?.score == every_one.best?.score
  expect ranking.score_to_beat() == every_one.score_to_beat()
  expect winner_if_any(ranking) == winner_if_any(every_one)
}

// Part of a floor fits in many places, so this reaches the finer ceilings.
test "skipping blocks changes nothing for part of a floor, at every turn and offset" (
  seed: u32,
  turn: Turn,
  margin: u8,
) {
  var rng = random.new(seed)
  floor = patchy(Area.new(0, 0, 80 + rng.below(20), 70 + rng.below(20)), seed)
  unmoved = Placement { turn: :zero, x: 0, y: 0 }
  saved = seen_from(unmoved, floor, floor.area, seed / 2)
  start = Placement { turn, x: rng.below(50), y: rng.below(40) }
  today = seen_from(
    start,
    floor,
    Area.new(start.x, start.y, 24 + rng.below(9), 24 + rng.below(9)),
    seed / 3 + 1,
  )
  expect_unskipped_verdict(
    saved,
    today,
    SearchRange { offsets: Area.around(0, 0, 1000) },
    Int(margin) + 1,
  )
}

test "skipping blocks changes nothing for a corridor that's longer than the ceilings' tables" {
  set_time_limit(120s)
  floor = patchy(each(Area.new(0, 0, 66_000, 9), Area.new(0, 0, 9, 66_000)), 5)
  start = Placement { turn: each(Turn.all), x: 3, y: 2 }
  today = floor.shifted(-start.x, -start.y).turned(start.turn.inverse())
  expect_unskipped_verdict(
    floor,
    today,
    SearchRange { offsets: Area.around(0, 0, 10), turns: [start.turn] },
    20,
  )
}

// The proofs don't rule out a panic, and an index is likeliest to slip where a table is full and
// the maps barely touch. These are the longest sides for a sweep, and for the two grains' tables.
test "skipping blocks changes nothing where two corridors' ends meet, at the tables' limits" {
  set_time_limit(120s)
  length = each(16_384, 32_768, 65_536) + each(0, 1)
  area = each(Area.new(0, 0, length, 3), Area.new(0, 0, 3, length))
  (saved, today) = (corridor(area, 1), corridor(area, 2))
  for turn in Turn.all {
    moved = area.turned(turn)
    for (x, y) in [
      (-moved.right, -moved.bottom),
      (area.right - moved.left, area.bottom - moved.top),
    ] {
      range = SearchRange { offsets: Area.around(x, y, 50), turns: [turn] }
      expect_unskipped_verdict(saved, today, range, 1)
    }
  }
}

// It's known from end to end, and has a no-go zone at each.
fn corridor(area: Area, seed: u32) -> FloorMap {
  var map = patchy(area, seed)
  map.set(area.left, area.top, :forbidden)
  map.set(area.right, area.bottom, :forbidden)
  map
}

fn expect_unskipped_verdict(saved: FloorMap, today: FloorMap, range: SearchRange, margin: Margin) {
  (saved_frame, today_frame) = (Frame.around(saved.area), Frame.around(today.area))
  ranges = ranges_of(saved.area, today.area, range)
  every_one = rank_all(saved, saved_frame, today, today_frame, proof_only(range), ranges, margin)
  ranking = rank(saved, today, range, margin)
  expect ranking.best?.score == every_one.best?.score
  expect ranking.score_to_beat() == every_one.score_to_beat()
  expect winner_if_any(ranking) == winner_if_any(every_one)
}

fn winner_if_any(ranking: Ranking) -> Fit? {
  ranking.winner() catch _ { return none }
}

test "a range of the whole plane only costs as much as the maps' overlap" {
  saved = noise(Area.new(each(0, -max_coordinate), each(0, max_coordinate - 69), 70, 70), 1)
  start = Placement { turn: each(Turn.all), x: saved.area.left + 30, y: saved.area.top + 9 }
  today = seen_from(start, saved, Area.around(start.x, start.y, 8), 2)
  range = SearchRange { offsets: Area.around(0, 0, max_coordinate) }
  expect rank(saved, today, range, 50).winner().placement == start
}

test "maps in any two corners of the plane are matched, if a placement can reach that far" {
  far = max_coordinate - 40
  saved = patchy(Area.new(each(-max_coordinate, far), each(-max_coordinate, far), 41, 41), 3)
  today = patchy(Area.new(each(-max_coordinate, 0, far), each(-max_coordinate, far), 41, 41), 4)
  expect_unskipped_verdict(
    saved,
    today,
    SearchRange { offsets: Area.around(0, 0, max_coordinate) },
    5,
  )
}

test "a placement just outside the range isn't found" {
  saved = noise(Area.new(0, 0, 30, 30), 1)
  offsets = each(
    Area.new(1, -9, 19, 19),
    Area.new(-19, -9, 19, 19),
    Area.new(-9, 1, 19, 19),
    Area.new(-9, -19, 19, 19),
  )

  expect rank(saved, saved, SearchRange { offsets }, 300).winner() fails Refusal.no_match
}

test "a blank map matches nothing" {
  map = noise(Area.new(0, 0, 9, 9), 1)
  range = SearchRange { offsets: Area.around(0, 0, 3) }
  expect rank(map, FloorMap.new(map.area), range, 1).winner() fails Refusal.no_match
  expect rank(FloorMap.new(map.area), map, range, 1).winner() fails Refusal.no_match
}

test "no placement in a block scores more than its ceiling" (
  seeds: (u32, u32),
  turn: Turn,
  x: i8,
  y: i8,
  is_refined: Bool,
) {
  (saved, today) = (speckled(any_area(seeds.0), seeds.0), speckled(any_area(seeds.1), seeds.1))
  saved_area = saved.known_area() else return
  today_area = today.known_area() else return
  (left, top) =
    (saved_area.left - today_area.turned(turn).left, saved_area.top - today_area.turned(turn).top)
  range = SearchRange { offsets: Area.around(left + x / 2, top + y / 2, 20), turns: [turn] }
  pieces = pieces_of(today, today_area, turn)
  scene =
    Scene.new(saved, Frame.around(saved_area), today, Frame.around(today_area), proof_only(range))
  var poses = poses_of(scene, ranges_of(saved_area, today_area, range), 1)
  for edit pose in poses {
    pose.add_patches(scene, Int.min_value(), Int.max_value(), Int.min_value())
    if is_refined { pose.refine(scene, scene.fine_gauge(), -100_000) }

    for offset_y in pose.stance.down.first..=pose.stance.down.last {
      for offset_x in pose.stance.across.first..=pose.stance.across.last {
        (column, row) = (offset_x.floor_div(8), offset_y.floor_div(8))
        patch = pose.patches.first_where(it => 0 <= column - it.x < 8 and 0 <= row - it.y < 8)
          else panic("a patch is missing")
        score = scoring.score(
          saved,
          pieces,
          offset_x + pose.stance.origin.0,
          offset_y + pose.stance.origin.1,
        )
        expect score <= patch.ceilings[column - patch.x][row - patch.y]
      }
    }
  }
}

// The cutoff only decides which patches are looked at first. It's tried at each patch's overlap.
test "a pose finds its best placements wherever the cutoff falls" (seeds: (u32, u32), turn: Turn) {
  saved = speckled(Area.new(0, 0, 40 + seeds.0 % 40, 30), seeds.0)
  today = speckled(Area.new(0, 0, 20, 10 + seeds.1 % 20), seeds.1)
  (saved_frame, today_frame) = (Frame.around(saved.area), Frame.around(today.area))
  range = SearchRange { offsets: Area.around(0, 0, 100), turns: [turn] }
  ranges = ranges_of(saved.area, today.area, range)
  every_one = rank_all(saved, saved_frame, today, today_frame, proof_only(range), ranges, 5)
  scene = Scene.new(saved, saved_frame, today, today_frame, proof_only(range))
  start = poses_of(scene, ranges, 5)[0]
  for across in start.stance.across.spans {
    for down in start.stance.down.spans {
      cutoff = overlap(across.reach, down.reach, start.stance.across.total)
      var pose = copy start
      pose.add_patches(scene, cutoff, Int.max_value(), 0)
      ranking = pose.finish(scene, none, cutoff, 0)
      expect ranking.best?.score == every_one.best?.score
      expect ranking.score_to_beat() == every_one.score_to_beat()
    }
  }
}
