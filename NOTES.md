# Notes

## Open questions about the spec
None.

## Rules that must always hold
1. While my grids stay the same, another pass never makes any window's match worse.
2. A source window lies inside its grid, and never touches a hole or a forbidden cell.
3. Every window gets a match, and within one grid that match is somewhere else.
4. A fill never changes a cell that I knew.
5. A fill leaves no hole, and each filled value is an exact copy of the cell that's recorded as its
   origin, which is neither a hole nor forbidden. The match of a window over the hole leads there.
6. Whatever was lying in a hole has no effect on the answer.
7. In a search, a window that's all holes is in no region. Every other matched window, and every
   window of a fill's field, is in exactly one, with those of its neighbors that moved as it did.
8. Erasing and forbidding mark the cells that I asked for, and no others.
9. A call is only refused if it can't be done.
10. A fill's report lists exactly the bad joins of the grid that I get. If it's empty, every filled
    cell fits all its neighbors.
11. Giving a rule for joins never leaves a separate hole with more bad joins than it would have had
    without it. One that would have had none gets the same values and origins.
12. Each match's cost is its real one, on the grids and by the distance that I give now, whatever
    field the search started from.
13. A window gives up its earlier source, if that's still allowed, only for one that costs less.

## Other rules that a user would notice
- A grid has at least one cell, and its cells have to make its width times its height.
- A rectangle that's erased or forbidden may hang over the grid's edge. Forbidding a hole leaves it
  a hole.
- Within one grid, "elsewhere" means that a match doesn't overlap its window, unless the caller asks
  for a smaller `min_shift`. It's never the window itself.
- Windows "moved together" if they're side by side, or one above the other, at exactly one offset.
- A forbidden cell is compared when its own window looks for a match, but it's never copied.
- A window's cost is a plain sum, so one infinite or huge distance makes all its matches tie.
- A fill accepts a window of 1. Nothing is then compared, so the holes get arbitrary source cells.
- When two matches tie, a window takes the offset of a neighbor that the pass has already visited.
  So a match may move in a pass without getting better, and flat ground forms large regions. By
  rule 13, a window that still has its earlier source keeps it. Once it has found a cheaper one, it
  settles ties like any other.
- In a search, a window that's all holes still gets a match, at a cost of 0.
- A search may start from any earlier field, which is left as it was. A window starts with the source
  that its corner had there, however poor that is now, and then takes no random number.
- Rules 2 and 3 come first. If that source is now outside its grid, on a hole or a forbidden cell, or
  too near, the window has nothing to start from. It gets a guess, like one that the field lacks.
- A search from an earlier field counts its passes from 0, so the first one goes forward.
- A region's bounds cover its windows' cells, so the bounds of two regions may overlap. Regions of
  one size are in the order of their first windows, a row at a time.
- Filling a grid that has no holes returns it as it is, with an empty field, whatever the window.
- Joins aside, a hole gets the value that's nearest to all that its windows' matches propose. If some
  distances are infinite, it gets the one that's infinitely far from the fewest, and then nearest to
  the rest.
- If any hole is deep, each is filled twice, and keeps the fill whose windows cost less in total. If
  some costs are infinite, that's the fill with the fewest of those, and then the lower sum of the
  rest. A tie goes to the one that was grown from the rim. Holes that are less than a window apart
  count as one.
- In both of those choices the sums are exact, so a huge distance doesn't drown the small ones.
- More ground far away doesn't make a fill less likely to find a good match near a hole. `fill_from`
  favors the same places in its source, so filling a grid from itself is the same as `fill`.
- Whether a thin line lies on an odd or an even row or column doesn't decide how well it's carried
  across a hole.
- A deep hole's second fill starts from smaller grids, which get all the `passes` and a third of the
  `rounds`, rounded up.
- A fill never copies from a cell that it filled. In its result those cells are known, so a second
  fill may copy them, and forbidden cells are still forbidden.
- A fill changes its grid between passes, so rule 1 doesn't apply from one of its rounds to the next.
- A join is two cells side by side, or one above the other. It's bad if at least one of them was
  filled and the rule refuses it. The rule is never given what lay in a hole.
- With a rule, fewer bad joins come before a lower cost, and before the value that a hole's windows
  would choose. Bad joins add nothing to a cost, and are never a reason to refuse a fill.
- In rule 11 too, holes that are less than a window apart count as one. So mending one of them may
  change cells of the other.
- A separate hole whose bad joins can't be made fewer also keeps its values and origins.
- Mending joins searches longer with more `passes`, and `rounds` smooth the ground around the cells
  that it changed. It only takes random numbers if some join is bad.
- Whether mending finds a tile that can be copied to a hole doesn't depend on where it lies, on its
  other copies, or on whether the distance tells it from other tiles. README.md gives that search's limit.
- A rule from a sample allows just the pairs that are joined in it, in that order and direction. A
  pair with a hole in it shows nothing, and forbidden cells count.
