# floormap
A Stet package that turns, shifts and merges two-bit floor maps while they stay packed, so a robot vacuum can fit today's map onto yesterday's. It tries the placements in a range, and merges only if one beats the rest by your margin. A `Home` keeps several floors, and finds the one that the robot is on.

Add it to your program with `stet add PATH_TO_THIS_FOLDER robot/floormap`. It uses no ports. Your program's first `stet release` takes a few minutes, since it proves much of the package again.

```stet
import robot/floormap { Area, FloorMap, SearchRange }

fn main() {
  // ? is unknown, . is clear, # is blocked and x is forbidden.
  saved = FloorMap.parse("######\n#x...#\n#..###")
  today = FloorMap.parse("###\n..#\n..#\n#.#\n###\n###")
  range = SearchRange { offsets: Area.around(0, 0, 8) }

  merged = floormap.merge(saved, today, range, margin: 3) catch floormap.Refusal(why) {
    Console.print("Keeping the saved map: {why}")
    return
  }

  // Bare floor can win in the wrong place, so only keep the merged map if the walls match too.
  if not floormap.wall_match(saved, today, merged.fit.placement).passes(75) {
    Console.print("Keeping the saved map: the walls don't match")
    return
  }

  Console.print(merged.map.draw())
  Console.print("Newly blocked: {merged.changes.count(:blocked)}")
}
```
```text
######
#x..##
#..###
Newly blocked: 1
```
demo/main.stet is a longer example, which `stet build demo/main.stet -o tmp/demo && tmp/demo` builds and runs.

## Maps
A `FloorMap` covers an `Area`, and everything outside that is unknown. x grows to the right and y grows downward. Coordinates may be negative, and go up to a billion either way.

| Call | What it does |
|-|-|
| `Area.new(left, top, width, height)`, `Area.around(x, y, radius)` | Make an area. They fail with `BadArea` if it's empty or beyond the limit. |
| `FloorMap.new(area)` | Makes a map of unknown cells. Even that takes 8 bytes for each 64 × 64 cells, so don't ask for the whole plane. |
| `FloorMap.from_bytes(area, bytes)`, `to_bytes()` | Read and write four cells to a byte. |
| `FloorMap.parse(text, left, top)`, `draw()` | Read and write a picture. `parse` fails with `BadPicture`, which names the first bad line. |
| `get(x, y)`, `count(cell)`, `known_area()` | Look at cells. |
| `set(x, y, cell)`, `fill(area, cell)` | Change cells, which have to be inside the map. This is the only way to lift a no-go zone. |
| `turned(turn)` | Turns a map clockwise about the cell (0, 0). |
| `shifted(x, y)` | Moves a map, or fails with `BadArea` if its area would go beyond the limit. |

In bytes, a cell is 0 for unknown, 1 for clear, 2 for blocked and 3 for forbidden. The leftmost cell is in a byte's lowest bits, and each row starts a new byte. The bytes don't say what the area is, and a merge can grow it, so save `map.area` with them.

## Merging
A `Placement` turns today's map, and then puts its cell (0, 0) at (x, y) on the saved one. So if the robot calls its starting spot (0, 0), the placement says where it started. A `SearchRange` has the `offsets` to try, and the `turns`, which are all four by default. An empty list tries none. Keep the range modest, and drop failed readings, since a wide range and stray rays can [cost seconds or gigabytes](#what-makes-a-search-costly).

A placement's score is 1 for each cell that both maps know and agree on, less 1 for each that's clear on one and blocked on the other. A no-go zone is drawn over floor that the robot still sees, so in a score a forbidden cell counts exactly as a clear one, on either map. A zone is then no landmark, even if both maps have it. And nothing can tell what a zone hides, so one that's drawn over walls or furniture still costs the true placement points.

`locate(saved, today, range, margin)` returns the placement that scores at least `margin`, and at least `margin` more than any other in the range. The margin has to be 1 or more, and a smaller one panics. If there's no such placement, it fails with a `Refusal`:
- `:no_match` if nothing scores as much as the margin, as on the first day, when the saved map is blank.
- `:too_close(best, runner_up)` if the two best are nearer than that, as in a room that looks the same from both ends.

Those two only speak of the range. If a placement does win there, `locate` also scores its neighbors outside the range, which have the same turn, are at most one cell away across and down, and are within the limit on coordinates. That gives a third refusal:
- `:out_of_range(best, outside)` if one of them scores more than the winner, by however little. `outside` is the highest, so widen the range that way and try again. A neighbor that only ties changes nothing, and a range of one offset is like any other.

The runner-up is usually the best placement moved by one cell, which only loses points along walls and edges. So choose a margin that's well under the length in cells of the walls that the robot has seen. And leave the range some room on each side, since one that misses the true placement by far can still merge wrongly, away from its edge.

**`locate` and `merge` can choose the wrong place, even with the true one in the range,** since they don't look at the wall match. In the benchmarks' simulated homes, one room was merged in another 5 times in 1,000 at a margin of 50, and a different home was merged 328 times in 1,000 at a margin of 100. None of those passed a [wall match](#the-wall-match) of 75. So check it before you keep the merged map, as the first example does, or use a `Home`, which checks it for you.

`merge` takes the same arguments, and returns:
- `fit`, the placement and its score.
- `map`, in the saved map's coordinates, and grown to hold what's new, unless you ask it to keep to the saved area. A cell that's forbidden on either map is forbidden. Otherwise it's today's cell if that's known, and the saved one if not.
- `changes`, a map that's blocked where furniture has appeared, clear where it has gone, and unknown elsewhere.

### Keeping to the saved area
A lidar sees out through windows and open doors, and one stray reading makes a merged map larger for good. With `keep_to_saved_area: true`, `merge` leaves out today's cells that land outside the saved map's area. That's its whole area, so unknown cells inside it are still filled in.

```stet
import robot/floormap { Area, FloorMap, SearchRange }

fn main() {
  // The saved map has a border of unknown cells.
  saved = FloorMap.parse("?#..#.#?")

  // Today the left wall has wavered by a cell, and the robot saw the garden on the right.
  today = FloorMap.parse("##..#.#....#")
  range = SearchRange { offsets: Area.around(0, 0, 20), turns: [:zero] }

  kept = floormap.merge(saved, today, range, margin: 2, keep_to_saved_area: true)
  Console.print(kept.map.draw())
  Console.print(floormap.merge(saved, today, range, margin: 2).map.draw())
}
```
```text
##..#.#.
##..#.#....#
```

You ask on each call. The placement and the score still come from the whole of today's map, and a merge fails just as it would without asking, even for a cell beyond the limit on coordinates that would be left out.

- **Leave a border of unknown cells around the home** in the saved map, since an outer wall that wavers over the area's edge is left out too.
- **A no-go zone is never left out.** If today's map has forbidden cells that land outside the saved area, `map` and `changes` grow just enough to hold them, and the rest of the new part is unknown. Later merges fill that in, since it's then in the saved area. If the map must never grow, draw zones on the saved map and not on today's.

## Several floors
A `Home` holds a saved map for each floor. It merges today's map into the floor whose walls match, and leaves the others alone.

```stet
import robot/floormap { Area, FloorMap, Home, HomeRefusal, SearchRange }

fn main() {
  var home = Home.new()
  home.add("upstairs", FloorMap.parse("#.......#..#"))
  home.add("ground", FloorMap.parse("#...#..xx..#"))
  today = FloorMap.parse("#...#.#....#")
  range = SearchRange { offsets: Area.around(0, 0, 20), turns: [:zero] }

  merged = home.merge(today, range, margin: 2, least_match: 75) catch HomeRefusal(why) {
    // If it's an unknown floor, ask the user before you add it.
    Console.print("No floor was changed: {why}")
    return
  }

  report = merged.report
  Console.print("On {report.name}, {report.walls.matched} of {report.walls.counted} walls match.")

  restored = Home.from_bytes(home.to_bytes())
  if restored.get(report.name) is some(map) { Console.print(map.draw()) }
}
```
```text
On ground, 6 of 7 walls match.
#...#.#xx..#
```

| Call | What it does |
|-|-|
| `Home.new()`, `names()`, `get(name)` | Make a home with no floors, list the names in the order added, and read a floor's map, which is none if it's absent. |
| `add(name, map)`, `replace(name, map)`, `remove(name)` | Change the floors. A replaced floor keeps its place. They fail with `BadName`, and change nothing, if a new name is `:empty` or `:in_use`, or an old one is `:absent`. |
| `locate(today, range, margin, least_match)` | Says where the robot is, in a `FloorReport` with the floor's `name`, the `fit` and the `walls`. |
| `merge(today, range, margin, least_match)` | Also replaces that floor's map with the merged one, and returns the `report` and the `changes`. With `keep_to_saved_area: true`, it keeps to that floor's area, as above. The floor and the wall numbers still come from the whole of today's map, and the home doesn't remember that you asked. |
| `to_bytes()`, `Home.from_bytes(bytes)` | Write and read a whole home. `from_bytes` fails with `BadHome`. |

### The wall match
Bare floor agrees anywhere, but walls don't. At a placement, each blocked cell on either map is *counted* if it lies on a cell that the other map knows. It's also *matched* if the other map is blocked at that spot or any of the eight around it. So a spot that's blocked on both counts twice. Forbidden cells count as clear.

`floormap.wall_match(saved, today, placement)` returns both numbers, for any placement. The result `passes(least)` if matched × 100 ≥ least × counted, and with nothing counted it passes only 0. A least match is from 0 to 100, and any other panics. **We suggest 75.** In the simulated homes, nearly every true placement passes that.

- **A false placement can pass too.** One room of a floor that wasn't in the home passed 75 in 4 of 1,000 tries. So trust a map of one room less than one of several.
- **A no-go zone over furniture lowers the match,** since nothing can tell it from a zone over floor where new furniture stands. That can make a floor unknown, or let another floor win. With zones over half the furniture, a whole known floor was unknown in 371 of 1,000 tries. So draw zones around furniture, and not over it.

### Choosing the floor
Each floor's best placement is found as if that floor were alone. The floor is a *candidate* if that placement scores at least the margin, and passes the least match. If there's at least one, every *tied* floor is a candidate too, whatever its walls. That's a floor where more than one placement has the best score, and that score reaches the margin. Other floors are set aside, however high they score. The candidate that leads all the others by the margin is chosen, and the outcome is that of merging with it alone. Otherwise nothing changes, and the call fails with a `HomeRefusal`:
- `:unknown_floor(reports)` if there's no candidate. It reports each floor that reaches the margin, in order. Only you add floors.
- `:unsure_which_floor(first, next)` if the two highest candidates are less than the margin apart. Among equal scores, the earlier floor comes first.
- `:refused(name, refusal)` if the chosen floor gives one of the refusals above, as a tied one always does. No other floor is tried.
- `:bad_area(name, failure)`, only from `merge`, if the chosen floor's map would go beyond the limit on coordinates.

Three warnings:
- **Floors with the same plan can be confused.** Their walls match equally well, so only the furniture tells them apart. Use a margin of about 100 for them, though more maps of a single room are then refused. If just one of them is in the home, the other is likely to be merged into it.
- **A known floor can seem unknown** if the range misses the true placement, the maps barely overlap, today's map has just one room, or zones cover furniture. So don't add a floor just because of `:unknown_floor`.
- **A quarter turn has to be exact to about a quarter of a degree.** Half a degree of error made 154 of 200 known floors unknown, and a quarter of a degree none. So correct the robot's heading before you draw today's map.

### A home's bytes
Numbers have their lowest byte first.

| Bytes | What they hold |
|-|-|
| 4 | `FLH1` in ASCII |
| 8 | The size of the whole, in bytes |
| Any | The floors, in order, with nothing between them |
| 4 | The CRC-32 of all the bytes before these, as in zlib |

Each floor is:

| Bytes | What they hold |
|-|-|
| 1 or more | The size of its name, as an unsigned LEB128 number, which is one byte up to 127 |
| That size | Its name, in UTF-8 |
| 4 × 4 | Its area's left, top, width and height, in two's complement |
| Any | Its cells, four to a byte, as `FloorMap.to_bytes` writes them. A map that's taller than it's wide is first turned a quarter clockwise, so that few bits are spare at the ends of rows. |

Bytes that are cut short, are too long or have any one byte changed are refused, and so is an empty or repeated name. A refusal can't bring the home back, so write to a new file, and only then let go of the old one.

## Speed
A map is kept as tiles of 64 by 64 cells, each with two planes of bits, and tiles that are all unknown aren't stored. Tiles are transposed, shifted and scored with vector instructions. The search gives the same verdict as scoring every placement would, in two steps:
- It puts a ceiling on the scores of each block of 8 by 8 offsets, and skips the blocks that can't change its answer (ceilings.stet).
- It works out most of the remaining scores from their neighbors', which only takes a look under the corners of today's walls and furniture (sweeps.stet).

When many blocks remain, each turn gets a core of its own. `STET_CORES=1` keeps it on one. A winner on the range's edge takes a second search of 3 by 3 offsets, which adds about 0.05 ms for a whole home.

bench/daily.stet times a robot's daily merges, from bytes to bytes. Its maps are 1024 × 1024 cells, which is 51 m at 5 cm a cell, and hold a home of 300 × 250 to 600 × 500. It tries every turn and offset. These are its times on a shared Xeon, where they vary by a third from run to run:

| Today's map | AVX-512, 4 cores | AVX-512, 1 core | AVX2, 4 cores |
|-|-:|-:|-:|
| The whole home | 0.35 ms | 0.35 ms | 0.8 ms |
| One to three rooms | 0.5 ms | 0.65 ms | 0.9 ms |
| A different floor | 1.5 ms | 3.6 ms | 4 ms |

That program peaks at about 10 MB on four cores, and 5 MB on one. These times are from bench/main.stet, on four cores, with all four turns and maps that are known nearly everywhere:

| Job | AVX-512 | AVX2 |
|-|-:|-:|
| Turn a map of 1024 × 1024 | 0.2 ms | 0.2 ms |
| Merge 8 × 8, within 4 cells | 0.01 ms | 0.02 ms |
| Merge 256 × 256, at any offset | 0.1 ms | 0.2 ms |
| Merge 1024 × 1024, within 64 cells or at any offset | 2 ms | 3 ms |
| Two different homes of that size, within 64 cells | 5 ms | 14 ms |
| Two maps of random cells of that size, within 8 cells | 5 ms | 25 ms |
| Merge 4096 × 4096, within 64 cells | 70 ms | 80 ms |

In bench/garden.stet, a merge that keeps to the saved area takes the same time as one that doesn't, to within about 1%. One that has to grow for a no-go zone 16,000 cells away takes up to 10% longer.

A merge into a home searches each floor once, and takes 1 to 2% longer than those searches do. In bench/floors.stet, whose homes have three of the daily benchmark's floors, that's 2 to 5 ms on four cores. Writing or reading a floor of 1024 × 1024 takes 0.2 ms. Names are looked up one by one, so reading 1,000 floors takes 1 ms, but 100,000 take 20 s. A map that's only a cell wide still fills whole tiles, so reading one can need some 130 times the memory of its bytes.

### What makes a search costly
**Memory grows with the maps and with the range.** A search needs up to about four bytes for each cell in the two maps' known areas, however small the range is. Those are rectangles, so one stray cell that's 16,000 cells away both across and down costs 100 to 600 MB. If little can be skipped, it also needs about a third of a byte for each placement in the range at which those areas overlap. A clear map of 40 × 65,000 on one of 65,000 × 40, at the zero turn and every offset, took 1.2 GB and over a minute.

**A search can be slow even when one placement clearly fits.** Little is skipped if nothing fits well, or if both maps have long stray rays. Time then grows with the number of placements times the number of corners in today's map. If that map is too ragged to have few corners, or either map's known area is over 16,384 cells long, it grows with the number of cells instead, so the whole length of a corridor of 65,000 cells can take minutes. With 400 stray rays of 1,300 cells on each map, a search took 9 to 20 s instead of 1 ms. Within 64 cells it took 54 to 160 ms, and with rays on today's map alone, 0.2 to 0.9 s.

So drop the lidar's failed readings before you draw a map, keep to the saved area so that rays don't grow the saved one, and keep the range modest.

## What's proved
These hold for every map, range and margin. They're proved of the code that runs, with its vector instructions, its skipping and its threads. rules.stet says cell by cell what a score, a merge and a wall match are. The main claims are in floormap.stet, and a home's in floors.stet, choosing.stet and saving.stet. Those about several calls are in proved.stet, and the lemmas are in proofs/.

Choosing a placement, on two plain maps:
- A placement that `locate` or `merge` returns is in your range, and has the score described above. It reaches the margin, and beats every other placement in the range by the margin. So a tie never merges.
- No placement next to that one, with the same turn, scores more, in your range or out of it.
- If a placement meets both of those rules, neither call gives a `Refusal`.
- Each refusal is given only when described above, and its scores are true. `:too_close` names the range's two best placements. `:out_of_range` names the range's winner and the winner's highest neighbor.
- Drawing no-go zones over clear floor, on either map, changes no score. Nor does it change the placement that `merge` chooses, whether it fails, or a refusal's reason and scores.

Merging:
- Every cell of the merged map is as described above. So a cell that's forbidden on either map stays forbidden, and no cell that's known on either becomes unknown, apart from those of today's that you asked to leave out.
- A cell is marked in `changes` exactly when it went from clear to blocked, or from blocked to clear.
- The merged map's area is the smallest that holds the saved area and today's known cells. If you keep to the saved area, it grows only for today's forbidden cells. `merge` fails with `BadArea` only if one of today's known cells would land beyond the limit.
- Keeping to the saved area never changes the placement, the score, or whether and why a merge fails, down to the placements that a refusal names. Inside that area, the merged map and its marks are the same with it as without. Outside it, only today's forbidden cells are known, and nothing is marked.

A home:
- A wall match has the two numbers described above, at any placement, and `passes` follows its rule.
- No name is empty or repeated. `add`, `replace` and `remove` change just the floor that you name, keep the order, and fail exactly when described, with nothing changed. `get` returns the named floor's map.
- A merge changes at most one floor, and gives it the map that merging with it alone would, with the same fit and changes. A refusal changes none.
- The chosen floor's walls match as well as you asked. Every other floor scores less than the margin, or trails the chosen one by the margin, or has just one best placement, where its walls don't match. So the chosen floor leads every tied floor by the margin.
- If a floor meets those rules, and a plain merge with it would succeed, the map is merged there. So whether it's merged, and where, never depends on which of several tied placements is reported.
- Keeping to the saved area doesn't change the chosen floor, the report or a refusal. Inside that floor's area, it changes no cell or mark.
- A report has a best placement of its floor, with its true score and wall numbers.
- A home's `locate` and `merge` give each refusal only when described above. It has the reports described there, in that order, or the chosen floor's name and a reason that's true of that floor.
- A home reads back equal from its bytes. Any copy of them that's cut short, has more at the end or has one byte changed is refused.
- No bytes make `Home.from_bytes` panic, unless memory runs out.

Maps:
- `Area.new`, `Area.around` and `shifted` give the area that you asked for, and fail only if it's empty or beyond the limit.
- `turned` and `shifted` take every cell to its place, and four quarter turns give back an equal map.
- `from_bytes` and `to_bytes` keep every cell in its place, in the layout described above.
- `draw` puts each cell's symbol in its place, and `parse` reads each from its place. `parse` only refuses a picture that's beyond the limit or has a bad line, and then names the first such line.
- `set` and `fill` change just the cells that you name, `count` is right, and `known_area` is the smallest area that holds every known cell.
- Maps with the same area and cells are `==`, however they were made.

Where the proofs stop:
- They're about calls that return. Apart from `Home.from_bytes`, it isn't proved that a call never panics: `stet add` counts 55 indexes, sums and other guards that are only checked at run time.
- They're about scores and wall matches, so they don't say that the winner is where the robot really was. A map of just one room can win in the wrong room, a false placement can pass the wall match, and a no-go zone over walls or furniture can make another floor win.
- They say nothing about time or memory. A search that skipped nothing would meet them too.
- They take as given Stet's standard library, and that work shared among cores has the result of a plain loop.
- A tied floor's report has the walls at just one of its best placements, and the proofs allow any. If no untied floor is a candidate, that can decide which refusal you get.

## What's only tested
- That `parse` reads back what `draw` wrote, which symbol stands for which cell, and that a range has all four turns by default.
- That a call names the same placements on one to four cores, when several tie (test/cores.sh), and that zones over clear floor don't change which of those a refusal names.
- That `names` lists a home's floors in order, and which `BadName` a failure gives.
- That where placements on a floor tie, a home's `locate` and `merge` take and name the ones that a plain merge does, and that zones over clear floor change none of a home's outcomes. Generated homes are compared with a plain merge of each floor.
- That a home's bytes have the layout above, at about two bits a cell.
- That the search doesn't panic. test/many_homes.sh runs test/verdicts.stet on 600 drawn homes of five styles, some large enough for threads, which checks each verdict against the scores of all the placements, and of the winner's neighbors. Other tests try noise, maps in the far corners of the plane, and corridors that fill the search's tables.
- That a program which imports the package passes `stet prove` (test/importer.sh), and that it can be released and can rely on these claims (slow/importer.sh, which you run by hand after changing a proof).

The tests also compare turning, shifting, packing, scoring, wall matches and merging with cell-by-cell versions, on generated maps. test/daily.sh checks 200 days of full-size merges against the answers of slow/daily_answers.stet, which scores every placement and shares no code with the search.
