# Notes

## Rules that must always hold
1. A place that I forbade, on either map, is still forbidden after a merge.
2. A place that the robot knew isn't forgotten because it didn't see it today.
3. The placement that's chosen is the best one on its floor in the range that I gave, and my maps are merged only if it beats all the rest there by the margin. A tie never merges.
4. My maps are never merged at a placement when one next to it, with the same turn, scores more, in my range or out of it.
5. Four quarter turns give back exactly the map that I had.
6. A cell is marked as changed furniture exactly when it went from clear to blocked, or from blocked to clear.
7. Drawing a no-go zone over clear floor, on either map, never changes a score, the placement that's chosen, or whether and why a merge is refused.
8. Keeping to the saved area never changes where my map is placed, whether and why a merge fails, or any cell or mark inside that area.
9. When I keep to the saved area, nothing outside it is added but the places that I forbade, and my map grows no more than those need.
10. A merge into my home changes at most one floor, exactly as merging with that floor alone would. A refusal changes none.
11. A floor is never merged into unless its walls match as well as I asked, and it leads every other candidate by the margin, which includes every tied floor. A floor is tied if more than one placement in the range has its best score, and that score reaches the margin.
12. Whether my map is merged, and where, never depends on which of several tied placements is reported.
13. A home that I save reads back exactly as it was.

## Other rules
- Which of several placements with the same score is reported, in the range or outside it, isn't specified, but the same call always gives the same answer, on any number of cores.
- Floors' names are compared byte for byte, so "Attic" and "attic" are two floors, and a name that's only a space isn't empty.
- In a wall match, a wall of today's that lands just beyond the limit on coordinates still matches a saved wall next to it.
- A turn that's listed twice in a range is tried once, so a placement never ties with itself.
- A picture's lines may end in LF or CR LF, and the last needs neither. An empty line is refused, even at the end.
