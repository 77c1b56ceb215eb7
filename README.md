# floormap
This Stet package lets a robot vacuum fit today's map onto the one that it saved. A robot that starts from a new spot draws a map that's shifted, and perhaps turned by quarter turns. The package finds where that map belongs, merges it in, and marks the furniture that has moved. It keeps every no-go zone, and refuses to merge unless one placement clearly beats the rest. In a home with several floors, it also finds which floor the robot is on.

Maps stay packed at two bits a cell throughout, so a day's merge takes about a millisecond. The rules of merging are [proved](#whats-proved), but the best fit isn't always where the robot really was, so read the [limits](#limits-and-what-to-do-about-them) before you ship.

## A day's merge
Make a program with `stet new . tool empty`, and add the package with `stet add PATH_TO_THIS_FOLDER robot/floormap`. It uses no ports. Then put this in src/main.stet, and run it with `stet run`.

```stet
import robot/floormap { Area, FloorMap, SearchRange }

fn main() {
  // ? is unknown, . is clear, # is blocked and x is forbidden.
  saved = FloorMap.parse("######\n#x...#\n#..###")
  today = FloorMap.parse("###\n..#\n..#\n#.#\n###\n###")
  range = SearchRange { offsets: Area.around(0, 0, 8) }

  merged = floormap.merge(saved, today, range, margin: 3) catch floormap.Refusal(why) {
    Console.print("Keeping the saved map: {why}")
    return
  }

  // Bare floor can win in the wrong place, so only keep the merged map if the walls match too.
  if not floormap.wall_match(saved, today, merged.fit.placement).passes(75) {
    Console.print("Keeping the saved map: the walls don't match")
    return
  }

  Console.print(merged.map.draw())
  Console.print("Newly blocked: {merged.changes.count(:blocked)}")
}
```
```text
######
#x..##
#..###
Newly blocked: 1
```

There's a longer example in this folder, which `stet run demo/main.stet` runs.

## Maps
A `FloorMap` covers a rectangular `Area`, and everything outside that is unknown. x grows to the right and y grows downward. Coordinates go up to a billion either way, and a call fails with `BadArea` if an area would be empty or go beyond that limit.

| Call | What it does |
|-|-|
| `Area.new(left, top, width, height)`, `Area.around(x, y, radius)` | These make an area. |
| `FloorMap.new(area)` | This makes a map of unknown cells. |
| `FloorMap.from_bytes(area, bytes)`, `to_bytes()` | These read and write [a map's bytes](#the-bytes). The wrong number of them fails with `WrongSize`. |
| `FloorMap.parse(text, left, top)`, `draw()` | These read and write a picture. A bad one fails with `BadPicture`, which names its first bad line. |
| `get(x, y)`, `count(cell)`, `known_area()` | These read a cell, count those of one kind, and find the smallest area that holds the known ones. |
| `set(x, y, cell)`, `fill(area, cell)` | These change cells, which have to be inside the map. They're the only way to lift a no-go zone. |
| `turned(turn)`, `shifted(x, y)` | These turn a map clockwise about the cell (0, 0), and move it. |

## Merging
### Choosing the placement
A `Placement` turns today's map, and then puts its cell (0, 0) at (x, y) on the saved one. So if the robot calls its starting spot (0, 0), the placement says where it started. A `SearchRange` has the `offsets` to try, and the `turns`, which are all four by default. An empty list tries none.

A placement scores a point for each cell that both maps know and agree on, and loses one for each that's clear on one and blocked on the other. A forbidden cell counts as a clear one, since a no-go zone is drawn over floor that the robot still sees. So a zone is no landmark, even if both maps have it.

`floormap.locate(saved, today, range, margin)` returns a `Fit`, which is a placement and its score. The winner has to score at least `margin` points, and lead every other placement in the range by as many. A margin under 1 panics. The call can fail with three kinds of `Refusal`:
- `:no_match` means that nothing scores as much as the margin, as on the first day, when the saved map is blank.
- `:too_close(best, runner_up)` means that the two best are less than the margin apart, as in a room that looks the same from both ends.
- `:out_of_range(best, outside)` means that the range has a winner, but a neighbor outside the range scores more. A neighbor has the same turn, is at most one cell away across and down, and is within the limit on coordinates. `outside` is the highest, so widen the range that way and try again.

### The merged map
`floormap.merge` takes the same arguments, and gives the same refusals. It also fails with `BadArea` if a known cell would land beyond the limit on coordinates. It returns the `fit` and two maps:
- `map` has the saved map's coordinates, and grows just enough to hold today's known cells. A cell that's forbidden on either map is forbidden. Any other is today's cell if that's known, and the saved one if not.
- `changes` is blocked where a cell went from clear to blocked, clear where it went from blocked to clear, and unknown elsewhere.

### Keeping to the saved area
A lidar sees out through windows and open doors, and one stray reading makes a merged map larger for good. With `keep_to_saved_area: true`, that call of `merge` leaves out today's cells that land outside the saved map's area, unless they're forbidden. The map grows just enough to hold those, and the rest of the new part is unknown.

```stet
import robot/floormap { Area, FloorMap, SearchRange }

fn main() {
  // The saved map has a border of unknown cells.
  saved = FloorMap.parse("?#..#.#?")

  // Today the left wall has wavered by a cell, and the robot saw the garden on the right.
  today = FloorMap.parse("##..#.#....#")
  range = SearchRange { offsets: Area.around(0, 0, 20), turns: [:zero] }

  kept = floormap.merge(saved, today, range, margin: 2, keep_to_saved_area: true)
  Console.print(kept.map.draw())
  Console.print(floormap.merge(saved, today, range, margin: 2).map.draw())
}
```
```text
##..#.#.
##..#.#....#
```

Inside the saved area, the cells and marks are the same as without asking, so unknown cells there are still filled in. The placement, the score and any failure are the same too, since they come from the whole of today's map.

### The wall match
Bare floor agrees anywhere, but walls don't. At a placement, each blocked cell on either map is *counted* if it lies on a cell that the other map knows. It's also *matched* if the other map is blocked at that spot or any of the eight around it. So a spot that's blocked on both counts twice.

`floormap.wall_match(saved, today, placement)` returns both numbers. The result `passes(least)` if at least that percentage of the counted cells are matched, and with nothing counted it passes only 0. A least match is from 0 to 100, and any other panics. We suggest 75.

## Several floors
A `Home` holds a saved map for each floor. It merges today's map into one of them, and leaves the others alone.

```stet
import robot/floormap { Area, FloorMap, Home, HomeRefusal, SearchRange }

fn main() {
  var home = Home.new()
  home.add("upstairs", FloorMap.parse("#.......#..#"))
  home.add("ground", FloorMap.parse("#...#..xx..#"))
  today = FloorMap.parse("#...#.#....#")
  range = SearchRange { offsets: Area.around(0, 0, 20), turns: [:zero] }

  merged = home.merge(today, range, margin: 2, least_match: 75) catch HomeRefusal(why) {
    // If it's an unknown floor, ask the user before you add it.
    Console.print("No floor was changed: {why}")
    return
  }

  report = merged.report
  Console.print("On {report.name}, {report.walls.matched} of {report.walls.counted} walls match.")

  restored = Home.from_bytes(home.to_bytes())
  if restored.get(report.name) is some(map) { Console.print(map.draw()) }
}
```
```text
On ground, 6 of 7 walls match.
#...#.#xx..#
```

| Call | What it does |
|-|-|
| `Home.new()`, `names()`, `get(name)` | These make a home with no floors, list the names in the order added, and read a floor's map, which is none if it's absent. |
| `add(name, map)`, `replace(name, map)`, `remove(name)` | These change one floor. A replaced floor keeps its place. They fail with `BadName`, and change nothing, if a new name is `:empty` or `:in_use`, or an old one is `:absent`. |
| `locate(today, range, margin, least_match)` | This says where the robot is, in a `FloorReport` with the floor's `name`, the `fit` and the `walls`. |
| `merge(today, range, margin, least_match)` | This also merges today's map into that floor, and returns the `report` and the `changes`. It takes `keep_to_saved_area` too, which changes neither the report nor a refusal. |
| `to_bytes()`, `Home.from_bytes(bytes)` | These write and read a whole home. Damaged bytes fail with `BadHome`. |

Each floor's best placement is found as if that floor were alone. The floor is a *candidate* if that placement scores at least the margin, and passes the least match. If there's one such floor, every *tied* floor is a candidate too, whatever its walls. That's a floor where more than one placement has the best score, and that score reaches the margin. Other floors are set aside, however high they score.

The candidate that leads all the others by the margin is chosen, and the outcome is that of merging with it alone. A call that fails changes nothing, and gives a `HomeRefusal`:
- `:unknown_floor(reports)` means that there's no candidate. It reports each floor that reaches the margin, in order. A merge never adds a floor.
- `:unsure_which_floor(first, next)` means that the two highest candidates are less than the margin apart. Among equal scores, the earlier floor comes first.
- `:refused(name, refusal)` means that the chosen floor gives a `Refusal`, as a tied one always does. No other floor is tried.
- `:bad_area(name, failure)` means that the chosen floor's map would go beyond the limit on coordinates. It's the only one that `merge` gives and `locate` doesn't.

## What's proved
These hold for every map, range and margin. They're proved of the code that runs, with its vector instructions, its skipping and its threads.

- **The placement follows the rules above.** If one wins by the margin and no neighbor beats it, it's chosen, with its true score. Otherwise the call is refused, with a true reason and true scores. So a tie never merges.
- **So do the merged map's area, cells and marks,** and whether the merge fails, with or without keeping to the saved area. So no forbidden cell is lost, and no known cell is forgotten unless you asked to leave it out.
- **A no-go zone over clear floor changes no score.** On two plain maps, it doesn't change the placement that `merge` chooses, whether it fails, or a refusal's reason and scores.
- **A wall match has the right numbers** at any placement, and `passes` follows its rule.
- **A home chooses, reports, merges and refuses by the rules above.** Whether a map is merged, and where, never depends on which of several tied placements is reported.
- **A home keeps its floors.** No name is empty or repeated, and `get`, `add`, `replace` and `remove` do what's described, and fail exactly when described.
- **A home reads back equal from its bytes.** Any copy of them that's cut short, has more at the end or has one byte changed is refused. No bytes make `Home.from_bytes` panic, unless memory runs out.
- **The calls on maps and areas do what their table says.** Four quarter turns give back an equal map, and maps with the same area and cells are `==`, however they were made.

The proofs stop at these points:
- They're about calls that return. Apart from `Home.from_bytes`, it isn't proved that a call never panics, and some indexes and sums are only checked at run time.
- They say nothing about time or memory.
- They take as given Stet's standard library, and that work shared among cores has the result of a plain loop.
- A tied floor's report has the walls at just one of its best placements, and the proofs allow any. If no untied floor is a candidate, that can decide which refusal you get.

## What's only tested
- `parse` reads back what `draw` wrote, each cell has the symbol shown above, and a range has all four turns by default.
- When placements tie, a call names the same ones on one to four cores, and with or without zones over clear floor. A home's `locate` and `merge` both name the ones that a plain merge does, and so give the same refusal. Such zones change none of a home's outcomes.
- `names` lists the floors in order, a failure gives the right `BadName` or `WrongSize`, and failures explain themselves in words.
- A home's bytes have the layout below, at about two bits a cell.
- The search doesn't panic on 600 drawn homes, on noise, in the far corners of the plane, or in corridors that fill its tables.
- A program that imports the package can be released, and can rely on the package's claims.

The tests also compare generated maps and homes with slow models, and 200 days of full-size merges with a search that scores every placement.

## Limits, and what to do about them
The counts here are from the benchmarks' simulated homes.

### A merge can go to the wrong place
- **A plain `locate` or `merge` ignores the wall match.** One room was merged in another 5 times in 1,000 at a margin of 50, and a different home was merged 328 times in 1,000 at a margin of 100. None of those passed a match of 75. So check the walls, as the first example does, or use a `Home`.
- **A false placement can pass the wall match.** One room of a floor that wasn't in the home passed 75 in 4 of 1,000 tries. So trust a map of one room less than one of several.
- **A range that misses the true placement by far can still merge,** away from its edge. So leave the range some room on each side.
- **Floors with the same plan can be confused,** since only their furniture differs. If just one of them is in the home, the other is likely to be merged into it. So add both, and use a margin of about 100, though more maps of a single room are then refused.
- **A no-go zone over furniture or walls lowers the score and the match,** since nothing can tell what it hides. That can let another floor win. With zones over half the furniture, a known floor was unknown in 371 of 1,000 tries. So draw zones around furniture, and not over it.

### A good map can be refused
- **The runner-up is usually the winner moved by one cell,** which only loses points along walls and edges. So choose a margin that's well under the length in cells of the walls that the robot has seen.
- **A known floor can seem unknown** if the range misses the true placement, the maps barely overlap, or today's map has just one room. So don't add a floor just because of `:unknown_floor`.
- **A quarter turn has to be exact to about a quarter of a degree.** Half a degree of error made 154 of 200 known floors unknown. So correct the robot's heading before you draw today's map.

### Keeping to the saved area has two catches
- **An outer wall that wavers over the area's edge is left out.** So leave a border of unknown cells around the home in the saved map.
- **An area that grew for a no-go zone is filled in by later merges,** since it's then in the saved area. If the map must never grow, draw zones on the saved map and not on today's.

### Some calls cost much more time or memory
- **Memory grows with the maps.** Even a blank map takes 8 bytes for each 64 × 64 cells, so don't ask for the whole plane. A search needs up to about four bytes for each cell in the two maps' known areas. Those are rectangles, so one stray cell that's 16,000 cells away both across and down costs 100 to 600 MB.
- **Memory can grow with the range too,** by about a third of a byte for each placement at which the known areas overlap. A clear map of 40 × 65,000 on one of 65,000 × 40, at the zero turn and every offset, took 1.2 GB and over a minute. So keep the range modest.
- **A search is slow if nothing fits well, or both maps have long stray rays.** Time then grows with the number of placements times the number of corners in today's map. With 400 rays of 1,300 cells on each map, a clear fit took 9 to 20 s to find, but under 0.2 s within 64 cells, and under 1 s with rays on today's map alone. So drop the lidar's failed readings before you draw a map, and keep to the saved area.
- **A very ragged or very long map is slower still.** If today's map has too many corners, or either known area is over 16,384 cells long, time grows with the cells instead. The whole length of a corridor of 65,000 cells can take minutes, so search only part of it.
- **Some homes are costly to read.** Reading 1,000 floors takes 1 ms, but 100,000 take 20 s, and a map that's one cell wide can need 130 times the memory of its bytes. So limit the size of bytes that you don't trust.
- **Your program's first `stet release` takes a few minutes,** since it proves much of the package again.

## Speed
These are bench/daily.stet's times for a day's merge, from bytes to bytes, at every turn and offset. Its maps are 1024 × 1024 cells, which is 51 m at 5 cm a cell, and hold a floor of 300 × 250 to 600 × 500. It ran on a shared Xeon, where times vary by a third. The package hasn't been tried on ARM.

| Today's map | AVX-512, 4 cores | AVX-512, 1 core | AVX2, 4 cores |
|-|-:|-:|-:|
| The whole floor | 0.35 ms | 0.35 ms | 0.8 ms |
| One to three rooms | 0.5 ms | 0.65 ms | 0.9 ms |
| A different floor | 1.5 ms | 3.6 ms | 4 ms |

A long search gives each turn a core of its own, unless you set `STET_CORES=1`. The benchmark peaks at about 10 MB on four cores, and 5 MB on one. A merge into a home costs one search of each floor. Keeping to the saved area costs next to nothing, or up to about 10% if the map has to grow for a distant zone.

## The bytes
A map's bytes hold four cells each, where 0 is unknown, 1 is clear, 2 is blocked and 3 is forbidden. The leftmost cell is in a byte's lowest bits. Rows go from top to bottom, and each starts a new byte. The bytes don't say what the area is, and a merge can grow it, so save `map.area` with them.

A home's bytes are as follows. Numbers have their lowest byte first.

| Bytes | What they hold |
|-|-|
| 4 | `FLH1` in ASCII |
| 8 | The size of the whole, in bytes |
| Any | The floors, in order, with nothing between them |
| 4 | The CRC-32 of all the bytes before these, as in zlib |

Each floor is:

| Bytes | What they hold |
|-|-|
| 1 or more | The size of its name, as an unsigned LEB128 number, which is one byte up to 127 |
| That size | Its name, in UTF-8 |
| 4 × 4 | Its area's left, top, width and height, in two's complement |
| Any | Its cells, four to a byte, as `FloorMap.to_bytes` writes them. A map that's taller than it's wide is first turned a quarter clockwise, so that few bits are spare at the ends of rows. |

A home with an empty or repeated name is refused. Damaged bytes can't be mended, so write to a new file, and only then let go of the old one.

## The files
- floormap.stet is what you import, and has the main claims. They're written in the terms of rules.stet, which says cell by cell what a score, a merge and a wall match are. Laws about several calls are in proved.stet, and lemmas are in proofs/.
- grid.stet stores a map, using geometry.stet, cells.stet and tiles.stet. moving.stet turns and shifts it, and packing.stet and pictures.stet read and write it.
- overlay.stet merges two maps by the rules in overlay_rules.stet, and walls.stet works out the wall match.
- floors.stet holds a home. choosing.stet finds the floor by the rules in choosing_rules.stet, and saving.stet and sealing.stet read and write its bytes.
- Tests are in the .tests files, with the slow models in model.tests and home_model.tests. test/ has the scripts that `stet test --scripts` runs, and bench/ has the benchmarks. Run slow/importer.sh by hand after changing a proof or this page. It releases and runs the three examples above.

The search puts a ceiling on the scores of each block of 8 by 8 offsets, and only scores the blocks that could change its answer. Read its files in this order. `stet doc FILE --code` prints one without its proofs.
1. ranking.stet keeps the two best fits, and says what score is left to beat.
2. sheets.stet lays out a map for the search, and scores it the plain way.
3. search.stet runs the whole search. It finds the promising blocks with patches.stet, and has them scored by runs.stet.
4. overlaps.stet gives each block its first ceiling, which ceilings.stet lowers with the counts from summaries.stet.
5. sweeps.stet works out most scores from their neighbors'. It only looks under the corners and stray cells that outlines.stet finds, and ground.stet adds up what's there.
6. places.stet and vectors.stet have the small tools that those last two steps share.
