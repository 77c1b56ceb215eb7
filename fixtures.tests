// What the tests that are worked by hand share.

import ./floormap {
  Area, Coordinate, Fit, FloorMap, FloorReport, Home, Placement, SearchRange, WallMatch,
}

pub const facing_ahead = SearchRange { offsets: Area.around(0, 0, 20), turns: [:zero] }

pub fn unturned(x: Coordinate, y: Coordinate, score: Int) -> Fit {
  Fit { placement: Placement { turn: :zero, x, y }, score }
}

// A report of the unturned placement at (x, 0).
pub fn report(name: Str, score: Int, matched: Int, counted: Int, x: Coordinate = 0) -> FloorReport {
  FloorReport { name, fit: unturned(x, 0, score), walls: WallMatch { matched, counted } }
}

pub const ground = "#...#..xx..#"
pub const upstairs = "#.......#..#"

// Each floor is a name and a picture.
pub fn home_of(floors: [(Str, Str)]) -> Home {
  var home = Home.new()
  for (name, picture) in floors { home.add(name, FloorMap.parse(picture)) }
  home
}

pub fn two_floors() -> Home { home_of([("upstairs", upstairs), ("ground", ground)]) }
