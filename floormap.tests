import random
import ./fixtures { facing_ahead, unturned }
import ./model
import ./samples { cells_of, noise, patchy, seen_from }

const nearby = SearchRange { offsets: Area { left: -10, top: -10, right: 10, bottom: 10 } }

test "a turned map is merged, with the furniture that moved marked" {
  saved = FloorMap.parse("""
    #######
    #.#...#
    #....x#
    #..####
    #..#???
    """)

  today = FloorMap.parse("""
    ######
    #....#
    #....#
    ###..#
    ??#.##
    ??#..#
    ??####
    """)

  merged = merge(saved, today, nearby, 5)
  expect merged.fit.placement == Placement { turn: :three_quarters, x: 0, y: 5 }
  expect merged.map.draw() == "#######\n#...#.#\n#....x#\n#..####\n#..#???\n####???"
  expect merged.changes.draw() == "???????\n??.?#??\n???????\n???????\n???????\n???????"
}

test "a room that looks the same from both ends isn't merged" {
  room = FloorMap.parse("#####\n#...#\n#####")
  expect merge(room, room, nearby, 1) fails Refusal.too_close(_, _)

  // A robot that knows which way it's facing can rule the other end out.
  expect merge(room, room, SearchRange { ..nearby, turns: [:zero] }, 1).map == room
}

test "a no-go zone that the robot sees into doesn't count against a placement" {
  saved = FloorMap.parse("#xxxx....#.")
  today = FloorMap.parse("#........#.")
  merged = merge(saved, today, nearby, 1)
  expect merged.fit.placement == Placement { turn: :zero, x: 0, y: 0 }
  expect merged.map == saved
}

test "a plain merge doesn't check the walls, but its caller can" {
  (saved, today) = (FloorMap.parse("#.......#..#"), FloorMap.parse("#...#.#....#"))
  merged = merge(saved, today, facing_ahead, 2)
  expect merged.fit == unturned(0, 0, 6)
  found = wall_match(saved, today, merged.fit.placement)
  expect found == WallMatch { matched: 4, counted: 7 } and not found.passes(75)
}

// Returns none if the maps are merged.
fn refusal(
  saved: FloorMap,
  today: FloorMap,
  range: SearchRange,
  margin: Margin,
  keep_to_saved_area: Bool = false,
) -> Refusal? {
  _ = merge(saved, today, range, margin, keep_to_saved_area) catch Refusal(why) { return why }
  none
}

test "a no-go zone doesn't send the robot to a similar room that has none" {
  saved = FloorMap.parse("""
    #############
    #.....#.....#
    #.xxx.#.....#
    #.xxx.#.....#
    ##....#.....#
    #############
    """)

  left_room = FloorMap.parse("#######\n#.....#\n#.....#\n#.....#\n##....#\n#######")
  range = SearchRange { offsets: Area.around(0, 0, 8), turns: [:zero] }
  expect merge(saved, left_room, range, 2)
    == Merged { fit: unturned(0, 0, 42), map: saved, changes: FloorMap.new(saved.area) }
  expect refusal(saved, left_room, range, 4) == :too_close(unturned(0, 0, 42), unturned(6, 0, 40))
}

test "a forbidden cell scores as a clear one, but stays forbidden and isn't marked" {
  range = SearchRange { offsets: Area.new(0, 0, 1, 1), turns: [:zero] }
  (saved, today) = each(("#xx.x#", "#.xx##"), ("#.xx##", "#xx.x#"))
  merged = merge(FloorMap.parse(saved), FloorMap.parse(today), range, 1)
  expect merged.fit == unturned(0, 0, 4)
  expect merged.map.draw() == "#xxxx#" and merged.changes.draw() == "??????"
}

test "a no-go zone is no landmark, even if both maps have it" {
  map = FloorMap.parse("#x...#")
  half_turned = Fit { placement: Placement { turn: :half, x: 5, y: 0 }, score: 6 }
  why = refusal(map, map, SearchRange { offsets: Area.around(0, 0, 8) }, 1)
  expect why == :too_close(unturned(0, 0, 6), half_turned)
    or why == :too_close(half_turned, unturned(0, 0, 6))
}

// This also compares which placements a refusal names when several tie, which no claim does.
test "zones over clear floor change no fit and no refusal" (seed: u32, turn: Turn, margin: u8) {
  var rng = random.new(seed)
  floor = patchy(Area.new(0, 0, 20 + rng.below(60), 20 + rng.below(60)), seed)
  start = Placement { turn, x: rng.below(15), y: rng.below(15) }
  seen = seen_from(start, floor, Area.around(start.x, start.y, 5 + rng.below(30)), seed)
  offsets =
    Area.around(start.x + rng.below(7) - 3, start.y + rng.below(7) - 3, [1, 3, 90][rng.below(3)])
  (range, least) = (SearchRange { offsets }, 1 + Int(margin) % 32)
  for (saved, today) in [
    (with_zones(floor, edit rng), seen),
    (floor, with_zones(seen, edit rng)),
    (with_zones(floor, edit rng), with_zones(seen, edit rng)),
  ] {
    why = refusal(saved, today, range, least)
    expect why == refusal(floor, seen, range, least)
    if why is none {
      expect merge(saved, today, range, least).fit == merge(floor, seen, range, least).fit
    }
  }
}

// Forbids the clear cells in a few squares.
fn with_zones(take map: FloorMap, edit rng: random.Rng) -> FloorMap {
  area = map.area
  for _ in 0..3 {
    (middle_x, middle_y) =
      (area.left + rng.below(area.width()), area.top + rng.below(area.height()))
    for (x, y) in cells_of(Area.around(middle_x, middle_y, rng.below(15))) {
      if map.get(x, y) == :clear { map.set(x, y, :forbidden) }
    }
  }

  map
}

fn bare_room() -> FloorMap {
  var room = FloorMap.new(Area.new(0, 0, 30, 20))
  room.fill(room.area, :blocked)
  room.fill(Area.new(1, 1, 28, 18), :clear)
  room
}

test "a range that just misses the true placement doesn't merge at its own edge" {
  (room, range) = (bare_room(), SearchRange { offsets: Area.new(2, -5, 10, 11), turns: [:zero] })
  expect refusal(room, room, range, 15) == :out_of_range(unturned(2, 0, 488), unturned(1, 0, 508))
  expect refusal(room, room, range, 100) == :too_close(unturned(2, 0, 488), unturned(3, 0, 468))
}

test "a range that just misses the true placement doesn't merge at its own corner" {
  (room, range) = (bare_room(), SearchRange { offsets: Area.new(1, 1, 5, 5), turns: [:zero] })
  expect refusal(room, room, range, 15) == :out_of_range(unturned(1, 1, 371), unturned(0, 0, 600))
}

test "the true placement merges at the range's corner, and has to beat only the range" {
  (room, range) = (bare_room(), SearchRange { offsets: Area.new(0, 0, 5, 5), turns: [:zero] })
  expect refusal(room, room, range, 100) == :too_close(unturned(0, 0, 600), unturned(1, 0, 508))
  expect merge(room, room, range, 15).fit == unturned(0, 0, 600)
}

test "a tie with a neighbor outside the range changes nothing" {
  range = SearchRange { offsets: Area.new(1, 0, 1, 1), turns: [:zero] }
  expect merge(FloorMap.parse("......"), FloorMap.parse("..."), range, 1).fit == unturned(1, 0, 3)
}

test "a range of one offset is refused in each direction, and at each turn" {
  (right, down) = (each(-1, 0, 1), each(-1, 0, 1))
  start = Placement { turn: each(Turn.all), x: 4, y: -3 }
  room = bare_room()
  today = room.shifted(-start.x, -start.y).turned(start.turn.inverse())
  missed = Placement { ..start, x: start.x + right, y: start.y + down }
  range = SearchRange { offsets: Area.new(missed.x, missed.y, 1, 1), turns: [start.turn] }
  best = Fit { placement: missed, score: model.score(room, today, missed) }

  // The margin is more than the neighbor's lead, but doesn't apply to it.
  why = refusal(room, today, range, 300)
  if missed == start {
    expect why is none
  } else {
    expect why == :out_of_range(best, Fit { placement: start, score: 600 })
  }
}

test "a better placement at another turn, or two cells away, isn't a neighbor" {
  range = SearchRange { offsets: Area.new(0, 0, 1, 1), turns: [:zero] }
  saved = FloorMap.parse(each("??#.#", "#\n.\n#"))
  expect merge(saved, FloorMap.parse("#.#"), range, 1).fit == unturned(0, 0, 1)
}

test "at the limit on coordinates, only the neighbors within it count" {
  (x, y) = (each(-1, 1), each(-1, 1))
  (far_x, far_y) = (x * geometry.max_coordinate, y * geometry.max_coordinate)
  range = SearchRange { offsets: Area.new(far_x, far_y, 1, 1), turns: [:zero] }

  // Two rooms whose offset is one cell beyond the limit, and then one cell short of it.
  saved = bare_room().shifted(far_x - 100 * x, far_y - 100 * y)
  beyond = bare_room().shifted(-101 * x, -101 * y)
  expect merge(saved, beyond, range, 1).fit == unturned(far_x, far_y, 371)
  short = bare_room().shifted(-99 * x, -99 * y)
  expect refusal(saved, short, range, 1)
    == :out_of_range(unturned(far_x, far_y, 371), unturned(far_x - x, far_y - y, 600))
}

test "a winner is refused exactly when a neighbor scores more" (seed: u32, turn: Turn) {
  var rng = random.new(seed)
  area = Area.new(0, 0, 2 + rng.below(12), 2 + rng.below(12))
  saved = if seed % 2 == 0 { noise(area, seed) } else { patchy(area, seed) }
  today = seen_from(Placement { turn, x: 0, y: 0 }, saved, area, seed / 2)
  offsets = Area.new(rng.below(6) - 3, rng.below(6) - 3, 1 + rng.below(3), 1 + rng.below(3))
  (range, fits) = (SearchRange { offsets }, model.fits(saved, today, offsets, Turn.all))
  (best, why) = (fits[0], refusal(saved, today, range, 1))
  if best.score <= max(fits[1].score, 0) {
    expect why is some(:no_match | :too_close(_, _))
    return
  }

  Placement { turn: best_turn, x, y } = best.placement
  outside = model.fits(saved, today, Area.around(x, y, 1), [best_turn])
    .filter(fit => not offsets.has(fit.placement.x, fit.placement.y))
  if outside.any(fit => fit.score > best.score) {
    expect why is some(:out_of_range(winner, highest))
      and winner == best
      and outside.has(highest)
      and highest.score == outside[0].score
  } else {
    expect merge(saved, today, range, 1).fit == best
  }
}

test "a refusal at the range's edge gives both scores" {
  why = Refusal.out_of_range(unturned(2, 0, 488), unturned(1, 0, 508))
  expect "{why}" == "a placement just outside the range scores 508, and the best in it only 488"
}

test "maps with nothing in common aren't merged, even if there's only one placement" {
  range = SearchRange { offsets: Area.new(each(0, 100), 0, 1, 1), turns: [:zero] }
  expect merge(FloorMap.parse("..#"), FloorMap.parse("##."), range, 1) fails Refusal.no_match
}

test "a range with no turns matches nothing" {
  map = FloorMap.parse("##..#.#")
  expect merge(map, map, SearchRange { ..facing_ahead, turns: [] }, 2) fails Refusal(why)
    and why == :no_match
    and "{why}" == "no placement in the range scores as much as the margin"
}

test "a turn that's listed twice doesn't tie with itself" {
  map = FloorMap.parse("##..#.#")
  range = SearchRange { ..facing_ahead, turns: [:zero, :zero] }
  expect merge(map, map, range, 2).fit == unturned(0, 0, 7)
}

test "merging the same map again changes nothing more" {
  today = FloorMap.parse("#...#.#....#")
  first = merge(FloorMap.parse("#...#......#"), today, facing_ahead, 2)
  expect first
    == Merged { fit: unturned(0, 0, 10), map: today, changes: FloorMap.parse("??????#?????") }
  expect merge(first.map, today, facing_ahead, 2)
    == Merged { fit: unturned(0, 0, 12), map: today, changes: FloorMap.new(today.area) }
}

test "furniture under a no-go zone is only merged in once the zone is lifted" {
  var saved = FloorMap.parse("#...#..xx..#")
  today = FloorMap.parse("#...#..#...#")
  expect merge(saved, today, facing_ahead, 2)
    == Merged { fit: unturned(0, 0, 10), map: saved, changes: FloorMap.new(saved.area) }
  saved.fill(Area.new(7, 0, 2, 1), :clear)
  expect merge(saved, today, facing_ahead, 2)
    == Merged { fit: unturned(0, 0, 10), map: today, changes: FloorMap.parse("???????#????") }
}

test "only today's known cells make the map grow" {
  range = SearchRange { ..nearby, turns: [:zero] }
  merged = merge(FloorMap.parse("#..#x"), FloorMap.parse("????????\n?.#..#x?\n????????"), range, 1)
  expect merged.map == FloorMap.parse(".#..#x", left: -1)
}

test "a merge that would go beyond the limit on coordinates is refused" {
  saved = FloorMap.parse("#.x", left: geometry.max_coordinate - 2)
  range = SearchRange { offsets: saved.area }
  expect merge(saved, FloorMap.parse("#.x"), range, 1).map == saved
  expect merge(saved, FloorMap.parse("#.x."), range, 1) fails BadArea {}
}

test "a week of merges loses no forbidden or known cell" (seed: u16, days: [(Turn, u8, u8); 7]) {
  floor = noise(Area.new(-50, -50, 100, 100), seed)
  unmoved = Placement { turn: :zero, x: 0, y: 0 }
  var saved = seen_from(unmoved, floor, Area.around(0, 0, 20), seed)
  for day, (turn, x, y) in days {
    start = Placement { turn, x: Int(x) % 21 - 10, y: Int(y) % 21 - 10 }
    today =
      seen_from(start, floor, Area.around(start.x, start.y, 14 + 3 * day), u32(seed + day + 1))
    merged = merge(saved, today, nearby, 50)
    expect merged.fit == Fit { placement: start, score: model.score(saved, today, start) }
    expect_nothing_lost(saved, unmoved, merged.map)
    expect_nothing_lost(today, start, merged.map)
    saved = merged.map
  }
}

fn expect_nothing_lost(before: FloorMap, placement: Placement, after: FloorMap) {
  for (x, y) in cells_of(before.area) {
    (to_x, to_y) = model.placed(placement, x, y)
    if before.get(x, y) == :forbidden { expect after.get(to_x, to_y) == :forbidden }
    if before.get(x, y) != :unknown { expect after.get(to_x, to_y) != :unknown }
  }
}

// ## Keeping to the saved area

test "cells outside the saved area are left out, but still place the map" {
  (saved, today) = (FloorMap.parse("##..#.#"), FloorMap.parse("..##..#.#..."))
  expect merge(saved, today, facing_ahead, 2, keep_to_saved_area: true)
    == Merged { fit: unturned(-2, 0, 7), map: saved, changes: FloorMap.parse("???????") }
  expect merge(saved, today, facing_ahead, 2).map == FloorMap.parse("..##..#.#...", left: -2)
}

test "unknown cells inside the saved area are still filled in" {
  (saved, today) = (FloorMap.parse("##..#.#??"), FloorMap.parse("##..#.#..#."))
  merged = merge(saved, today, facing_ahead, 2, keep_to_saved_area: true)
  expect merged.fit == unturned(0, 0, 7) and merged.map == FloorMap.parse("##..#.#..")
  expect merged.changes == FloorMap.new(saved.area)
}

test "an area that grew for a no-go zone is filled in by a later merge" {
  (saved, today) = (FloorMap.parse("##..#.#"), FloorMap.parse("##..#.#....x"))
  first = merge(saved, today, facing_ahead, 2, keep_to_saved_area: true)
  changes = FloorMap.parse("????????????")
  expect first == Merged { fit: unturned(0, 0, 7), map: FloorMap.parse("##..#.#????x"), changes }

  next_day = FloorMap.parse("##..#.#.......")
  expect merge(first.map, next_day, facing_ahead, 2, keep_to_saved_area: true)
    == Merged { fit: unturned(0, 0, 8), map: FloorMap.parse("##..#.#....x"), changes }
}

test "a turned map is kept to the saved area" {
  saved = FloorMap.parse("######\n#x...#\n#..###")
  today = FloorMap.parse("?.??\n###.\n..#.\n..#?\n#.#?\n###?\n###?\n..??")
  range = SearchRange { offsets: Area.around(0, 0, 20) }
  merged = merge(saved, today, range, 3, keep_to_saved_area: true)
  expect merged.fit
    == Fit { placement: Placement { turn: :three_quarters, x: -1, y: 2 }, score: 16 }
  expect merged.map == FloorMap.parse("######\n#x..##\n#..###")
  expect merged.changes == FloorMap.parse("??????\n????#?\n??????")
  expect merge(saved, today, range, 3).map.area == Area.new(-1, -1, 8, 4)
}

fn clear_but_for(area: Area, blocked: [(Int, Int)]) -> FloorMap {
  var map = FloorMap.new(area)
  map.fill(area, :clear)
  for (x, y) in blocked { map.set(x, y, :blocked) }
  map
}

test "the saved area's edge may cut through a tile" {
  saved = clear_but_for(Area.new(-3, -3, 70, 70), [(0, 0)])
  today = clear_but_for(Area.new(-60, -60, 200, 200), [(0, 0), (66, 66), (67, 66)])
  range = SearchRange { ..facing_ahead, offsets: Area.new(0, 0, 1, 1) }
  var changes = FloorMap.new(saved.area)
  changes.set(66, 66, :blocked)
  map = clear_but_for(saved.area, [(0, 0), (66, 66)])
  expect merge(saved, today, range, 2, keep_to_saved_area: true)
    == Merged { fit: unturned(0, 0, 4898), map, changes }
}

test "keeping to the saved area refuses a tie, and names the same placements" {
  (saved, today) = (FloorMap.parse("#..#..#..#"), FloorMap.parse("#..#"))
  why = refusal(saved, today, facing_ahead, 1, keep_to_saved_area: true)
  expect why is some(:too_close(best, next)) and best.score == 4 and next.score == 4
  expect why == refusal(saved, today, facing_ahead, 1)
}

test "a cell beyond the limit on coordinates fails a merge, even if it would be left out" {
  saved = FloorMap.parse("##..#.#", left: 999_999_994)
  range = SearchRange { ..facing_ahead, offsets: Area.new(999_999_994, 0, 1, 1) }
  expect merge(saved, FloorMap.parse("##..#.#."), range, 2, each(true, false)) fails BadArea {}
}

test "the map grows for a no-go zone outside the saved area, and for nothing else" {
  (saved, today) = (FloorMap.parse("##..#.#"), FloorMap.parse("..##..#.#.#x.\n.x..........."))
  merged = merge(saved, today, facing_ahead, 2, keep_to_saved_area: true)
  expect merged.map == FloorMap.parse("?##..#.#??x\nx??????????", left: -1)
  expect merged.changes == FloorMap.new(merged.map.area)
}

test "a no-go zone inside the saved area doesn't make it grow" {
  (saved, today) = (FloorMap.parse("##..#.#"), FloorMap.parse("..##x.#.#..."))
  expect merge(saved, today, facing_ahead, 2, keep_to_saved_area: true).map
    == FloorMap.parse("##x.#.#")
}
