# Notes

## Open questions about the spec
None.

## Rules that must always hold
1. A place that I forbade, on either map, is still forbidden after a merge.
2. A place that the robot knew isn't forgotten because it didn't see it today.
3. My maps are merged only when one placement on that floor beats all the rest by the margin. A tie never merges.
4. The placement that's chosen is the best one on that floor in the range that I gave.
5. Four quarter turns give back exactly the map that I had.
6. A cell is marked as changed furniture exactly when it went from clear to blocked, or from blocked to clear.
7. Drawing a no-go zone over clear floor, on either map, never changes a score, the placement that's chosen, or whether and why a merge is refused.
8. My maps are never merged at a placement when one next to it, with the same turn, scores more, in my range or out of it.
9. A merge into my home changes at most one floor, exactly as merging with that floor alone would. A refusal changes none.
10. A floor is never merged into unless its walls match as well as I asked, and it leads every other candidate by the margin.
11. A home that I save reads back exactly as it was.
12. Keeping to the saved area never changes where my map is placed, or whether and why a merge fails.
13. Inside the saved area, my merged map and its marks are the same with it as without.
14. When I keep to the saved area, nothing outside it is added but the places that I forbade, and my map grows no more than those need.
15. My map is never merged into a floor unless it leads every tied floor by the margin. A floor is tied if more than one placement in the range has its best score, and that score reaches the margin.
16. Whether my map is merged, and where, never depends on which of several tied placements is reported.

## Other rules
- Which of several placements with the same score is reported, in the range or outside it, isn't specified, but the same call always gives the same answer, on any number of cores.
- The margin is in points of score, which are cells, and not a share of the map.
- On two plain maps, `locate` and `merge` set no limit on the share of cells that disagree, so a map of a different floor is merged if it wins by the margin. Only a home asks that the walls match.
- Floors' names are compared byte for byte, so "Attic" and "attic" are two floors, and a name that's only a space isn't empty.
- Asking a home where the robot is gives every refusal that a merge would, except that the merged map would go beyond the limit on coordinates. That's how `locate` differs from `merge` too.
- In a wall match, a wall of today's that lands just beyond the limit on coordinates still matches a saved wall next to it.
