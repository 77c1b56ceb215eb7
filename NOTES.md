# Notes

## Open questions about the spec
- **Is a forbidden cell that the other map sees as clear or blocked a disagreement?** Here it counts neither way. A no-go zone is drawn on the saved map, and the robot still sees the floor there. If that counted against a placement, a large zone would push the best one away from the true one.
- **What does the best placement have to beat if the rest are hopeless, or there are no others?** Here it also has to beat a score of 0, which is what maps that don't overlap get. Otherwise a range that misses the true placement could merge maps that have nothing in common.
- **What is the margin's unit?** Here it's points of score, which are cells, and not a share of the map.

## Rules that must always hold
1. A place that I forbade, on either map, is still forbidden after a merge.
2. A place that the robot knew isn't forgotten because it didn't see it today.
3. My maps are merged only when one placement beats all the rest by the margin. A tie never merges.
4. The placement that's chosen is the best one in the range that I gave.
5. Four quarter turns give back exactly the map that I had.
6. A cell is marked as changed furniture exactly when it went from clear to blocked, or from blocked to clear.

## Other rules
- Which of several placements with the same score is reported isn't specified, but the same call always gives the same answer, on any number of cores.
