import random
import ./fixtures { facing_ahead, ground, home_of, report, two_floors, unturned, upstairs }
import ./home_model { Outcome }
import ./samples { cells_of, noise, patchy, seen_from }

fn outcome_of(
  home: Home,
  today: Str,
  margin: Margin = 2,
  least_match: LeastMatch = 80,
  range: SearchRange = facing_ahead,
) -> Outcome {
  checked_outcome(home, FloorMap.parse(today), range, margin, least_match)
}

// Asks where the robot is, and checks that a merge says the same, and changes just what it should.
// That holds whether or not it keeps to the saved area.
fn checked_outcome(
  home: Home,
  today: FloorMap,
  range: SearchRange,
  margin: Margin,
  least_match: LeastMatch,
) -> Outcome {
  found = home.locate(today, range, margin, least_match) catch HomeRefusal(why) {
    for keeps in [false, true] {
      var after = copy home
      expect after.merge(today, range, margin, least_match, keeps) fails HomeRefusal(same)
        and same == why
      expect after == home
    }

    return :failed(why)
  }

  saved = home.get(found.name) else panic("no such floor")
  for keeps in [false, true] {
    var after = copy home
    alone = floormap.merge(saved, today, range, margin, keeps)
    expect found.fit == alone.fit
    expect after.merge(today, range, margin, least_match, keeps)
      == HomeMerged { report: found, changes: alone.changes }
    expect after.names() == home.names()
    for Floor { name, map } in home.floors {
      expect after.get(name) == if name == found.name { alone.map } else { map }
    }
  }

  :found(found)
}

// ## Finding the floor

test "the robot is found on the floor whose walls match" {
  expect outcome_of(two_floors(), "#...#.#....#") == :found(report("ground", 10, 6, 7))
}

test "an unknown floor reports those that reach the margin, in order" {
  (home, today) = (two_floors(), "#...#.#....#")
  expect outcome_of(home, today, least_match: 90)
    == :failed(:unknown_floor([report("upstairs", 6, 4, 7), report("ground", 10, 6, 7)]))
  expect outcome_of(home, today, margin: each(7, 10), least_match: 90)
    == :failed(:unknown_floor([report("ground", 10, 6, 7)]))
  expect outcome_of(home, today, margin: 11) == :failed(:unknown_floor([]))
  expect outcome_of(Home.new(), today) == :failed(:unknown_floor([]))
}

test "a floor whose walls don't match is set aside, however high it scores" {
  home = home_of([("ground", ground), ("attic", "#.#.#.")])
  expect outcome_of(home, "#.#.#......#") == :found(report("ground", 10, 6, 7))
  expect outcome_of(home, "#.#.#......#", least_match: 90) == :found(report("attic", 6, 6, 6))
}

test "a zone over furniture lowers the wall match, and can let another floor win" {
  zoned = ("ground", "#..xxx..#....#")
  up = ("up", "#..###..#")
  today = "#..###..#....#"
  expect outcome_of(home_of([zoned]), today, least_match: 75)
    == :failed(:unknown_floor([report("ground", 8, 6, 9)]))
  expect outcome_of(home_of([zoned, up]), today, least_match: 75) == :found(report("up", 9, 10, 10))
  expect outcome_of(home_of([("ground", today), up]), today, least_match: 75)
    == :found(report("ground", 14, 12, 12))
}

test "two candidates that are too close are reported, the higher or else the earlier first" {
  var home = home_of([("twin", "#...#......?"), ("ground", ground)])
  today = "#...#......#"
  expect outcome_of(home, today)
    == :failed(:unsure_which_floor(report("ground", 12, 6, 6), report("twin", 11, 4, 4)))
  expect outcome_of(home, today, margin: 1) == :found(report("ground", 12, 6, 6))
  home.replace("twin", FloorMap.parse(ground))
  expect outcome_of(home, today, margin: 1)
    == :failed(:unsure_which_floor(report("twin", 12, 6, 6), report("ground", 12, 6, 6)))
}

test "names are exact, and a floor that's added again goes last" {
  picture = "##..#.#"
  var home = home_of([("Attic", picture), ("attic", picture), (" ", "?")])
  expect Home.from_bytes(home.to_bytes()) == home
  (upper, lower) = (report("Attic", 7, 8, 8), report("attic", 7, 8, 8))
  expect outcome_of(home, picture, least_match: 75) == :failed(:unsure_which_floor(upper, lower))
  home.remove("Attic")
  home.add("Attic", FloorMap.parse(picture))
  expect home.names() == ["attic", " ", "Attic"]
  expect outcome_of(home, picture, least_match: 75) == :failed(:unsure_which_floor(lower, upper))
}

test "a floor with no walls is only found at a least match of 0" {
  (home, bare) = (home_of([("bare", ".....")]), report("bare", 5, 0, 0))
  expect outcome_of(home, ".....", margin: 1, least_match: 0) == :found(bare)
  expect outcome_of(home, ".....", margin: 1, least_match: 1) == :failed(:unknown_floor([bare]))
}

test "a floor that's chosen and then refuses isn't given up for another" {
  home = home_of([("hall", "#..#..#..#"), ("cellar", "#..")])
  expect outcome_of(home, "#..#", margin: 1) is :failed(:refused("hall", :too_close(best, next)))
    and best.score == 4
    and next.score == 4
  expect floormap.merge(FloorMap.parse("#.."), FloorMap.parse("#..#"), facing_ahead, 1).fit.score
    == 3
}

test "a range that just misses is refused on the floor whose walls match" {
  range = SearchRange { ..facing_ahead, offsets: Area.new(1, 0, 1, 1) }
  today = "#...#......#"
  expect outcome_of(two_floors(), today, range: range)
    == :failed(:refused("ground", :out_of_range(unturned(1, 0, 3), unturned(0, 0, 12))))
  walls = [upstairs, ground].map(
    saved => floormap.wall_match(
      FloorMap.parse(saved),
      FloorMap.parse(today),
      unturned(1, 0, 3).placement,
    )
  )
  expect walls == [WallMatch { matched: 2, counted: 4 }, WallMatch { matched: 4, counted: 4 }]
}

test "a home's refusal is explained" {
  (first, next) = (report("ground", 12, 6, 6), report("twin", 11, 4, 4))
  expect "{HomeRefusal.unknown_floor([first])}" == "no floor of the home matches today's map"
  expect "{HomeRefusal.unsure_which_floor(first, next)}"
    == "the floors ground and twin are too close, with scores of 12 and 11"
  expect "{HomeRefusal.refused("hall", :too_close(first.fit, next.fit))}"
    == "on the floor hall, the two best placements are too close, with scores of 12 and 11"
}

// ## Tied floors

// With `.#...#.` as today's map, several placements here score 3, and no wall is matched.
const hall = "........."

fn beside_the_hall(picture: Str) -> Home { home_of([("hall", hall), ("b", picture)]) }

fn is_of_the_hall(found: FloorReport) -> Bool {
  found.name == "hall" and found.fit.score == 3 and found.walls.matched == 0
}

test "a tied floor that leads is refused, though its walls match at only one of the placements" {
  (a, b, left, right) = each(("......#...", ".#.##", 1, 5), ("...#......", "##.#.", -2, 2))
  tied = [unturned(left, 0, 5), unturned(right, 0, 5)]
  expect outcome_of(home_of([("a", a), ("b", b)]), ".#...#.", least_match: 75)
      is :failed(:refused("a", :too_close(best, next)))
    and [best, next].sorted_by(fit => fit.placement.x) == tied
}

test "a tied floor that's near the leader makes the home unsure, whatever its walls" {
  expect outcome_of(beside_the_hall("#..."), ".#...#.", least_match: 75)
      is :failed(:unsure_which_floor(first, next))
    and first == report("b", 4, 2, 2, x: -1)
    and is_of_the_hall(next)
}

test "of a tied floor and another with the same score, the earlier is reported first" {
  b = report("b", 3, 2, 2, x: -4)
  expect outcome_of(beside_the_hall(".#.##"), ".#...#.", least_match: 75)
      is :failed(:unsure_which_floor(first, next))
    and is_of_the_hall(first)
    and next == b
  expect outcome_of(home_of([("b", ".#.##"), ("hall", hall)]), ".#...#.", least_match: 75)
      is :failed(:unsure_which_floor(earlier, later))
    and earlier == b
    and is_of_the_hall(later)
}

test "a floor that leads a tied one by exactly the margin is merged into" {
  (picture, margin, score, walls) = each(("#...", 1, 4, 2), ("#...#", 2, 5, 4))
  var home = beside_the_hall(picture)
  found = report("b", score, walls, walls, x: -1)
  expect outcome_of(home, ".#...#.", margin, 75) == :found(found)
  _ = home.merge(FloorMap.parse(".#...#."), facing_ahead, margin, 75)
  expect home.get("b") == FloorMap.parse(".#...#.", left: -1)
  expect home.get("hall") == FloorMap.parse(hall)
}

test "a tied floor is unknown if no floor's walls match" {
  expect outcome_of(home_of([("hall", hall)]), ".#...#.", least_match: 75)
      is :failed(:unknown_floor([only]))
    and is_of_the_hall(only)
}

// ## Generated homes

// A row of up to eight cells, of which about one in four is blocked.
fn any_row(edit rng: random.Rng) -> FloorMap {
  var picture = ""
  for _ in 0..1 + rng.below(8) {
    picture.add(if rng.below(4) == 0 { "#" } else { "." })
  }

  FloorMap.parse(picture)
}

// Turning every map by a half reverses the order in which a search meets placements that tie.
test "whether and where a map is merged doesn't depend on which tied placement is named" (
  seed: u32,
) {
  var rng = random.new(seed)
  range = SearchRange { offsets: Area.new(-9, 0, 19, 1), turns: [:zero] }
  for _ in 0..20 {
    var drawn = Home.new()
    for i in 0..2 + rng.below(3) { drawn.add("floor {i}", any_row(edit rng)) }
    (seen, margin, least) = (any_row(edit rng), 1 + rng.below(2), [0, 50, 75, 100][rng.below(4)])
    for turn in [Turn.zero, Turn.half] {
      home = Home { floors: drawn.floors.map(it => Floor { ..it, map: it.map.turned(turn) }) }
      today = seen.turned(turn)
      place: (Text, Fit)? = match checked_outcome(home, today, range, margin, least) {
        :found(found) => (found.name, found.fit)
        :failed(_) => none
      }

      expect place == home_model.right_place(home, today, range, margin, least)
    }
  }
}

// Tiny floors tie often, with each other and from place to place. Larger ones have blocks to skip.
test "a home follows the rules on generated floors" (seed: u32, turn: Turn) {
  var rng = random.new(seed), home = Home.new()
  size = each(4, 40)
  for i in 0..1 + rng.below(5) {
    area = Area.new(0, 0, 1 + rng.below(size), 1 + rng.below(size))
    plan = u32(rng.below(1000))
    home.add("floor {i}", if size == 4 { noise(area, plan) } else { patchy(area, plan) })
  }

  floor = home.floors[rng.below(home.floors.size)].map
  today = seen_from(Placement { turn, x: 1, y: 0 }, floor, floor.area, seed)
  range = SearchRange { offsets: Area.around(0, 0, [0, 1, 50][rng.below(3)]) }
  open = Home { floors: home.floors.map(it => Floor { ..it, map: without_zones(it.map) }) }
  for margin in [1, 2, 1 + rng.below(size)] {
    least = [0, 50, 75, 100][rng.below(4)]
    outcome = checked_outcome(home, today, range, margin, least)
    expect outcome == home_model.outcome(home, today, range, margin, least)
    expect outcome == checked_outcome(open, without_zones(today), range, margin, least)
  }
}

fn without_zones(take map: FloorMap) -> FloorMap {
  for (x, y) in cells_of(map.area) {
    if map.get(x, y) == :forbidden { map.set(x, y, :clear) }
  }

  map
}
