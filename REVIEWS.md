# Reviews

## 2027-01-09, at eca2123
One bug, and four limits for the owner to decide. Everything was run from a separate project that
imports the package. Settings are the defaults, and the distance is 0 for equal cells and otherwise
1, unless it's said. Seed k means `random.new(k)`.

### Bug: searching again moves up to 89% of the matches of a tile map that hasn't changed
**Input.** A map of 200 by 200 whose cell is 1 if `x % 3 == 0 or y % 3 == 2`, and otherwise 0. That's
the pattern of README.md's first example. With seed 3, and no change to the map:

```stet
earlier = match_within(map, distance, () => rng.next()).field
again = match_within(map, distance, () => rng.next(), passes: 1, start_from: earlier).field
```

**Right answer.** Most windows keep their sources. README.md says of this call that "most matches
stay where they were", and the ticket was filed because "matches jump about in ground that I never
touched". Every earlier match here costs 0, so there's no better one to find.

**What it did.** 22,873 of the 37,636 windows (60%) got another source, at the same cost. It happens
wherever ground is flat or repeats. These are for seeds 1 to 20, on unchanged maps of 200 by 200:

| Map | Windows that got another source |
|-|-|
| The one above | 19% to 89%, and 51% on average |
| All 0, with a road of 1s on row 70 and on column 50 | 39% to 80%, and 54% on average |
| Height map 1, with a sea: each cell is at least 1500, by the squared difference | 34% to 43% |
| Coast map 1 of trials/joins.stet | 17% to 22% |

The ticket's own height maps move 2%. Raising 10 by 10 cells gives much the same figures, and
searching yet again from the second field moves 5% at most.

NOTES.md does let a tied match move in a pass, and the ticket asks for passes "as in any new search".
If the owner wants that even here, then the bug is README.md's promise, which only warns that a pass
may find a *better* match. I left that sentence as it is.

### For the owner to decide
1. **Whether a rare tile is found for a join depends on where it lies.** Take a map of 500 by 500
   whose cell is `(x + 5y) % 16`. Put a frame (100) at (23, 24) and erase (24, 24). Put another frame
   at (9, Y), and a door (101) at (10, Y). The rule is that only a door may be to the right of a frame.
   With Y at 10 or 250, all of seeds 1 to 20 put a door in the hole. With Y at 290 or 490 none does,
   even with 60 passes. Ground of 16 random tiles also fails at 490. The bad join is reported, and the
   ticket for joins allowed a random search to miss. But the tile can be copied, and README.md's
   advice of another seed or more passes doesn't help.
2. **Nor is it found if its distance from another tile is 0,** as when a distance goes by looks and
   the rule by shape. Take that map at 200 by 200, with Y at 100. All 20 seeds find the door, but none
   does once a door and a frame are at a distance of 0. README.md doesn't warn of this.
3. **A thin line can break in a deep hole, with no warning from the call.** README.md gives this limit,
   and its table is right where I tried it. Of 20 seeds, the road on row 69 came back for 20, on row
   100 for 10, on column 88 for none, and along `x - y == 30` for 2.
4. **An infinite distance can spoil an easy fill.** Take a map of 48 by 48 whose cell is
   `(x + 2y) % 5`, put 99 at (23, 24) and (25, 24), and erase the cell between. With unequal cells at
   infinity, 10 of 20 seeds fill it wrongly. At 1e6, none does. README.md and NOTES.md give this limit.

### What else was tried, with nothing found
- 49,000 random cases on grids of up to 80 by 80, of which 38,000 could be filled. They had holes over
  the edges, targets that were all holes, forbidden cells, windows of 1 to 6, random rules and rules
  from samples. Distances were also zero, infinite, huge or one-sided, and some generators were stuck
  at 0. Searches then started from those fills' fields, and from each other's. Nothing panicked, no
  placeholder was compared or mattered, no rule added bad joins, and the regions' order and bounds and
  the total costs were right.
- Known answers: eight patterns with holes in the middle, in corners and right across, which came back
  exactly wherever the rest of the map showed the answer, in all but 1 of 940 fills.
- Times: a million windows, holes in 4000 by 3000, two holes in opposite corners, long thin grids,
  windows of up to 31, scattered holes, rules that can't be met, and a distance with a large table as
  its setting. README.md's times for large grids held, and the slowest call took 20 s.
- README.md's two whole examples, and a program whose cells are `[u8; 3]`, run and pass `stet prove`
  as importers.
