# Notes

## Open questions about the spec
None.

## Rules that must always hold
1. While my grids stay the same, another pass never makes any window's match worse. A fill changes
   its grid between rounds, so this doesn't apply from one round to the next.
2. A source window lies inside its grid, and never touches a hole or a forbidden cell.
3. Every window gets a match, and within one grid that match is somewhere else.
4. A fill never changes a cell that I knew.
5. A fill leaves no hole, and each filled value is an exact copy of the cell that's recorded as its
   origin, which is neither a hole nor forbidden. The match of a window over the hole leads there.
6. Whatever was lying in a hole has no effect on the answer, and is never given to my distance or rule.
7. In a search, a window that's all holes is matched at a cost of 0, and is in no region. Every other
   matched window, and every window of a fill's field, is in exactly one. It shares that with the
   windows beside, above and below it that have exactly its offset.
8. Erasing and forbidding mark the cells that I asked for, and no others.
9. A call is only refused if it can't be done.
10. A fill's report lists exactly the bad joins of the grid that I get. If it's empty, every filled
    cell fits all its neighbors.
11. With a rule for joins, each separate hole ends with fewer bad joins than it would have had without
    it, or else with the same values and origins.
12. Each match's cost is its real one, on the grids and by the distance that I give now, whatever
    field the search started from.
13. In a search from an earlier field, a window starts with its earlier source, however poor that is
    now, and only gives it up for one that costs less. If rule 2 or 3 rules that source out, the
    window has none.

## Other rules that a user would notice
Grids
- A grid has at least one cell.
- A rectangle that's erased or forbidden may hang over the grid's edge.
- A forbidden cell is compared when its own window looks for a match.

Searches
- When two matches tie, a window takes the offset of a neighbor that the pass has already visited, so
  flat ground forms large regions. Rule 13 comes first, until the window has left its earlier source.
- A search from an earlier field takes no random number to start a window that has an earlier source.
  It counts its passes from 0, so the first one goes forward.
- A region's bounds cover its windows' cells, so the bounds of two regions may overlap. Regions of
  one size are in the order of their first windows, a row at a time.

Fills
- A fill of a grid with no holes succeeds whatever the window, and its field is empty.
- A fill never copies from a cell that it filled. In its result those cells are known, so a second
  fill may copy them, though not the forbidden ones.
- A hole gets the value that's nearest to all that its windows' matches propose.
- If any hole is deep, each separate hole is filled twice, and keeps the fill whose windows cost less
  in total. One fill grows from the rim, and wins a tie. The other starts from smaller grids, which get
  all the `passes` and a third of the `rounds`, rounded up.
- In both of those choices, the sum with the fewest infinite terms is the lower, and then the exact
  sum of the rest decides. So a huge distance doesn't drown the small ones.
- `fill_from` favors the source's ground around a hole's own position, as `fill` does. So filling a
  grid from itself is the same as `fill`.

Joins
- Fewer bad joins come before a lower cost, and before the value that a hole's windows would choose.
  Bad joins add nothing to a cost.
- Mending only takes random numbers if some join is bad. `rounds` smooth the ground around the cells
  that it changed.
- Within the limit that README.md gives, mending finds a tile that can be copied to a hole wherever it
  lies, whatever other copies it has, and whether or not the distance tells it from other tiles.
- A rule from a sample allows a pair only in the order and direction that it's shown in. Forbidden
  cells count as part of the sample.
