// The robot was carried to the other room, and faces another way. Since yesterday, the chair has
// moved and a closet has been opened.

import floormap { FloorMap, SearchRange }

const yesterday = """
  ################
  #......#.......#
  #.##...#...##..#
  #.##.......##..#
  #......#.......#
  #xx....#....#..#
  #xx....#.......#
  ################
  """

// The robot doesn't know about the no-go zone, and hasn't seen the far corner.
const this_morning = """
  ########??
  #......#??
  #......#??
  #.##...#??
  #.##...#??
  #......#??
  #....#.#??
  #......#??
  ###.####??
  #......#??
  #......###
  #......#.#
  #.##.....#
  ???#...#.#
  ???....###
  ???#####??
  """

fn main() {
  saved = FloorMap.parse(yesterday)
  today = FloorMap.parse(this_morning, left: -4, top: -2)  // The robot started at (0, 0).
  range = SearchRange { offsets: saved.area }
  merged = floormap.merge(saved, today, range, margin: 10)

  start = merged.fit.placement
  Console.print("The robot started at ({start.x}, {start.y}), turned by {start.turn}.")
  Console.print("That scores {merged.fit.score}. Here + is newly blocked, and - is newly clear.")
  for y in merged.map.area.top..=merged.map.area.bottom {
    var line = ""
    for x in merged.map.area.left..=merged.map.area.right {
      line.push_char(match merged.changes.get(x, y) {
        :blocked => '+'
        :clear => '-'
        else => merged.map.get(x, y).symbol
      })
    }

    Console.print(line)
  }
}
