# Reviews

## 2027-01-07, at d9f2a0d
**I found no bug.** There are five things for the owner to decide, below.

### What I tried
- 605,000 generated pairs of maps, of which 135,000 ran without AVX-512, against a cell-by-cell model of my own. It checked scores, wall matches, and every merged cell and mark, with and without keeping to the saved area. On some 500,000 small pairs it also scored every placement. Maps were up to 600 × 600, or up to 70,000 cells long, and included noise, checkerboards and the corners of the plane. Ranges went from one offset to the whole plane, with empty and repeated turns, and margins went up to the largest Int. Nothing differed, and nothing panicked.
- Pictures with CR LF, a byte order mark, blank lines or other symbols. Floors with odd or very long names. A home's bytes twice over.
- 1,000 of bench/homes.stet's homes, with today's map built from a known start, of one to three rooms or the whole floor.
- Times and memory, as I changed the margin, the range, the noise and the distance to a stray cell. The slowest calls took 20 to 35 s, on maps of 16,000 cells or more on a side.
- slow/importer.sh, which runs README.md's three examples. It passes.

### For the owner to decide
Each merge here follows the rules as they're written. The small maps are at (0, 0), with the zero turn, offsets within 20, a margin of 2 and a least match of 75.

1. **A map of one room can be merged in the wrong room, even with the true placement in the range.** Bare floor can outscore the true room, whose walls waver. With bench/homes.stet, take `random.new(97)`, then `Home.new`, `saved_map` and `todays_map(1, …)`, with offsets `Area.new(0, 0, 1024, 1024)` and a margin of 50. `floormap.merge` merges at a quarter turn and (584, 525), with 6082, and marks 667 cells as changed. The true placement, at the zero turn and (398, 559), scores 5948. The walls match 56% at the first, and 82% at the second. Of 1,000 one-room maps, 17 went to the wrong place at a margin of 20, 4 at 50 and none at 100. None of two or more rooms did. A `Home` never chose a wrong place, but gave `:unknown_floor` for 42 of those 1,000, which is a cause that README.md's warning doesn't list. Should a plain merge be able to ask that the walls match?
2. **A no-go zone over furniture can send a merge to another floor.** The home is "ground", `#..###..#....#`, and "up", `#..###..#`. Today's map equals ground, and merges into it. Once ground is `#..xxx..#....#`, the same map is merged into "up", which becomes `#..###..#....#`. README.md says that such a zone costs points, and that floors with one plan can be confused, but not that a zone can decide the floor. Should walls under a zone be left out of the count?
3. **A tie on one floor can hand the merge to a floor that scores less.** The home is "a", `......#...`, and "b", `.#.##`, and today is `.#...#.`. Two placements on "a" score 5, and the walls pass at only one. The search names the other, so "a" is set aside, and the map is merged into "b" with a score of 3. With all three maps turned by a half, the call is refused as too close on "a". Should a floor be a candidate if any of its best placements passes?
4. **Keeping to the saved area can still let the garden in.** This is NOTES.md's open question. Today's `##..#.#....x` on a saved `##..#.#` gives `##..#.#????x`. The next day, `##..#.#.....` gives `##..#.#....x`. Both calls asked to keep to the saved area, and nothing refuses a map that outgrows the robot's space.
5. **Two of README.md's figures are too hopeful.**
   - It says that the wall match was under 72% at every false placement. With bench/homes.stet, one room of a floor that isn't in a home of three passed 75% in 5 of 1,000 tries. The wrong floor was then chosen in 3 of them at a margin of 20, and in 1 at 50.
   - It says that a search needs up to about four bytes a cell, but memory also grows with the range. A clear map of 40 × 65,000 on one of 65,000 × 40, at the zero turn and every offset, peaked at 1.2 GB, where that gives 21 MB. A stray cell at (16000, 16000) on the saved map, with another floor as today's, peaked at 611 MB, where it says 100 to 500.

## 2027-01-07, at 6739457
**I found no bug.** This review looked where the one above didn't. There are four more things for the owner to decide, below.

### What I tried
All of it ran in a separate program that imports the package.
- Two years of daily merges into each of 20 homes of three floors, saved and read back each day, half of them keeping to the saved area. None of the 14,600 days merged into the wrong floor or room, and no zone was lost. Merging the same map again changed and marked nothing.
- A home's bytes, against a writer in Python made from README.md's tables. All 3,000 homes read and wrote as expected. Repeated or bad names, bad areas and a home inside a home were refused. 50,000 altered homes with a correct CRC caused no panic.
- 200 merges run from several threads at once, and in `--dev`, `--min` and `--no-avx512` builds. All gave the same answers, down to the ties named.
- A floor merged into itself, or replaced by its own map, and copies of a home and a floor that were then changed.
- Maps drawn by casting lidar rays, square or at 30°. Halls, shelves and lanes of up to 2048 × 2048, full of ties, which took under 0.1 s. Twice the benchmark's misread cells.
- Times with and without keeping to the saved area. Asking cost up to 11% more where a zone grew the map, and otherwise nothing.
- I read the search's guards in `stet review --guards`, and saw no input that fails one.

I couldn't try ARM, which a robot is likely to have, since the toolchain here can't build for it. RISC-V and Wasm build, but I didn't run them.

### For the owner to decide
The homes are bench/homes.stet's. Unless it says otherwise, today's map is the whole floor, with all four turns, offsets `Area.new(0, 0, 1024, 1024)`, a margin of 100 and a least match of 75.

1. **Long stray rays can take a search from a millisecond to minutes, even when one placement clearly fits.** Take `random.new(1)`, then `Home.new`, `saved_map` and `todays_map(none, …)`. On each map, draw straight rays from the robot's start at random angles, making unknown cells clear, and growing the map to hold them. Then call `floormap.locate` with the offsets `saved.area`, as the demo does. It finds the true placement, in these times:

   | Rays on each map | AVX-512, 4 cores | AVX2, 1 core |
   |-|-:|-:|
   | None | 1 ms | |
   | 400 of 240 cells (12 m) | 4 ms | |
   | 400 of 800 cells (40 m) | 3 s | |
   | 100 of 1,300 cells (65 m) | 5 s | 40 s |
   | 400 of 1,300 cells | 19 s | 147 s |

   I don't call it a bug, since README.md warns about ragged maps, and the minutes need readings far beyond a vacuum's usual reach. But a failed reading of 65,535 mm would draw such a ray, and README.md's warning opens with "If nothing fits well". With the last row's rays on today's map alone, it takes 0.8 s on four cores with AVX-512. Should README.md tell callers to drop long readings, or should the search cope with them?
2. **Half a degree of error in the robot's heading makes a known floor unknown.** I turned today's map about the start by a small angle, in 200 homes. A `Home` gave `:unknown_floor` for none at 0.25°, 160 at 0.5° and all at 1°. At 1°, a plain merge accepted 119, and marked about 13,400 cells each, against 8,300 with no error. SPEC.md only asks for quarter turns, but README.md doesn't say how exact they must be, or list this among the causes of `:unknown_floor`. Should it?
3. **The wrong plain merges that README.md warns of are common.** A map of a different home was merged in 315 of 1,000 tries. With offsets within 64 cells of a center that leaves the true placement 40 cells outside the range, 69 of 1,000 were merged. One of those turned the home by a half, and overwrote 19,822 cells. Misses of 1 to 10 cells were all refused, and a `Home` refused every miss. This adds weight to the first question of the review above.
4. **Floors with one plan can be confused even when both are in the home.** I gave two floors the same walls and different furniture. At a margin of 50, a map of one room chose the other floor in 3 of 1,000 tries, and a merge would overwrite that room's furniture. None did at a margin of 100, or with three rooms or more. README.md names this gap. Should it advise a higher margin for such homes?
