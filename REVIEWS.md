# Reviews

## 2027-01-07, at d9f2a0d
**I found no bug.** There are five things for the owner to decide, below.

### What I tried
- 605,000 generated pairs of maps, of which 135,000 ran without AVX-512, against a cell-by-cell model of my own. It checked scores, wall matches, and every merged cell and mark, with and without keeping to the saved area. On some 500,000 small pairs it also scored every placement. Maps were up to 600 × 600, or up to 70,000 cells long, and included noise, checkerboards and the corners of the plane. Ranges went from one offset to the whole plane, with empty and repeated turns, and margins went up to the largest Int. Nothing differed, and nothing panicked.
- Pictures with CR LF, a byte order mark, blank lines or other symbols. Floors with odd or very long names. A home's bytes twice over.
- 1,000 of bench/homes.stet's homes, with today's map built from a known start, of one to three rooms or the whole floor.
- Times and memory, as I changed the margin, the range, the noise and the distance to a stray cell. The slowest calls took 20 to 35 s, on maps of 16,000 cells or more on a side.
- slow/importer.sh, which runs README.md's three examples. It passes.

### For the owner to decide
Each merge here follows the rules as they're written. The small maps are at (0, 0), with the zero turn, offsets within 20, a margin of 2 and a least match of 75.

1. **A map of one room can be merged in the wrong room, even with the true placement in the range.** Bare floor can outscore the true room, whose walls waver. With bench/homes.stet, take `random.new(97)`, then `Home.new`, `saved_map` and `todays_map(1, …)`, with offsets `Area.new(0, 0, 1024, 1024)` and a margin of 50. `floormap.merge` merges at a quarter turn and (584, 525), with 6082, and marks 667 cells as changed. The true placement, at the zero turn and (398, 559), scores 5948. The walls match 56% at the first, and 82% at the second. Of 1,000 one-room maps, 17 went to the wrong place at a margin of 20, 4 at 50 and none at 100. None of two or more rooms did. A `Home` never chose a wrong place, but gave `:unknown_floor` for 42 of those 1,000, which is a cause that README.md's warning doesn't list. Should a plain merge be able to ask that the walls match?
2. **A no-go zone over furniture can send a merge to another floor.** The home is "ground", `#..###..#....#`, and "up", `#..###..#`. Today's map equals ground, and merges into it. Once ground is `#..xxx..#....#`, the same map is merged into "up", which becomes `#..###..#....#`. README.md says that such a zone costs points, and that floors with one plan can be confused, but not that a zone can decide the floor. Should walls under a zone be left out of the count?
3. **A tie on one floor can hand the merge to a floor that scores less.** The home is "a", `......#...`, and "b", `.#.##`, and today is `.#...#.`. Two placements on "a" score 5, and the walls pass at only one. The search names the other, so "a" is set aside, and the map is merged into "b" with a score of 3. With all three maps turned by a half, the call is refused as too close on "a". Should a floor be a candidate if any of its best placements passes?
4. **Keeping to the saved area can still let the garden in.** This is NOTES.md's open question. Today's `##..#.#....x` on a saved `##..#.#` gives `##..#.#????x`. The next day, `##..#.#.....` gives `##..#.#....x`. Both calls asked to keep to the saved area, and nothing refuses a map that outgrows the robot's space.
5. **Two of README.md's figures are too hopeful.**
   - It says that the wall match was under 72% at every false placement. With bench/homes.stet, one room of a floor that isn't in a home of three passed 75% in 5 of 1,000 tries. The wrong floor was then chosen in 3 of them at a margin of 20, and in 1 at 50.
   - It says that a search needs up to about four bytes a cell, but memory also grows with the range. A clear map of 40 × 65,000 on one of 65,000 × 40, at the zero turn and every offset, peaked at 1.2 GB, where that gives 21 MB. A stray cell at (16000, 16000) on the saved map, with another floor as today's, peaked at 611 MB, where it says 100 to 500.
