// What a merge does to a home, once its floor is chosen.

import ./fixtures { facing_ahead, ground, home_of, report, two_floors, upstairs }
import ./floormap { Area, FloorMap, Home, HomeRefusal, SearchRange }
import ./geometry { max_coordinate }

test "a merge changes the robot's floor, and no other" {
  var home = two_floors()
  merged = home.merge(FloorMap.parse("#...#.#....#"), facing_ahead, 2, 80)
  expect merged.report == report("ground", 10, 6, 7) and merged.changes.draw() == "??????#?????"
  expect home == home_of([("upstairs", upstairs), ("ground", "#...#.#xx..#")])
}

test "a floor grows to hold what's new" {
  var home = home_of([("ground", ground), ("attic", "#.#.#.")])
  _ = home.merge(FloorMap.parse("#.#.#......#"), facing_ahead, 2, 90)
  expect home == home_of([("ground", ground), ("attic", "#.#.#......#")])
}

test "a merge keeps to the area of the floor that's chosen, and only on the call that asks" {
  wider = ("upstairs", "#.......#..#???")
  var home = home_of([wider, ("ground", ground)])
  today = FloorMap.parse("#...#.#....#...")
  merged = home.merge(today, facing_ahead, 2, 80, keep_to_saved_area: true)
  expect merged.report == report("ground", 10, 6, 7) and merged.changes.draw() == "??????#?????"
  expect home == home_of([wider, ("ground", "#...#.#xx..#")])
  _ = home.merge(today, facing_ahead, 2, 80)
  expect home == home_of([wider, ("ground", "#...#.#xx..#...")])
}

test "a wall that's left out still counts in the wall match" {
  var home = home_of([("ground", ground)])
  merged =
    home.merge(FloorMap.parse("#...#.......#.."), facing_ahead, 2, 100, keep_to_saved_area: true)
  expect merged.report == report("ground", 10, 5, 5) and merged.changes.draw() == "???????????."
  expect home == home_of([("ground", "#...#..xx...")])
}

test "a floor that's kept to its area still gets a no-go zone outside it" {
  var home = home_of([("ground", ground)])
  _ = home.merge(FloorMap.parse("#...#......#.x."), facing_ahead, 2, 100, keep_to_saved_area: true)
  expect home == home_of([("ground", "#...#..xx..#?x")])
}

test "a merge that would go beyond the limit names its floor, and changes none" {
  var home = Home.new()
  home.add("edge", FloorMap.parse("#..", left: max_coordinate - 2))
  home.add("inland", FloorMap.parse("#.", left: max_coordinate - 9))
  before = copy home
  range = SearchRange { ..facing_ahead, offsets: Area.new(max_coordinate - 9, 0, 10, 1) }
  today = FloorMap.parse("#...")
  expect home.merge(today, range, 1, 80, each(false, true)) fails HomeRefusal(why)
    and why is :bad_area("edge", cause)
    and "{why}" == "on the floor edge, {cause}"
  expect home == before
  expect home.locate(today, range, 1, 80).name == "edge"
}
