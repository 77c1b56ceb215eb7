# Notes

## Open questions about the spec
- **What does the best placement have to beat if the rest are hopeless, or there are no others?** Here it also has to beat a score of 0, which is what maps that don't overlap get. Otherwise a range that misses the true placement could merge maps that have nothing in common.
- **Should a winner be refused if much of it disagrees?** Here only the margin decides. So in bench/daily.stet, 5 of 20 maps of a different floor are merged into the saved one, and overwrite its cells. The alternative is a limit on the share of cells that conflict.
- **Should a winner at the edge of the range be refused?** Here it isn't. So a range that misses the true placement by two cells can merge two cells off, and mark walls as moved furniture (floormap.tests has a case). The alternative is to score the offsets just outside the range too, and refuse if one is better.
- **Should there be a limit on a map's size or a search's work?** Here there's none, and running out of memory stops the program. README.md says what a search costs.
- **What is the margin's unit?** Here it's points of score, which are cells, and not a share of the map.

## Rules that must always hold
1. A place that I forbade, on either map, is still forbidden after a merge.
2. A place that the robot knew isn't forgotten because it didn't see it today.
3. My maps are merged only when one placement beats all the rest by the margin. A tie never merges.
4. The placement that's chosen is the best one in the range that I gave.
5. Four quarter turns give back exactly the map that I had.
6. A cell is marked as changed furniture exactly when it went from clear to blocked, or from blocked to clear.
7. Drawing a no-go zone over clear floor, on either map, never changes a score, the placement that's chosen, or whether and why a merge is refused.

## Other rules
- Which of several placements with the same score is reported isn't specified, but the same call always gives the same answer, on any number of cores.
