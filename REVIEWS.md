# Reviews

## 2027-01-09, at eca2123
One bug, and four limits for the owner to decide. Everything was run from a separate project that
imports the package. Settings are the defaults, and the distance is 0 for equal cells and otherwise
1, unless it's said. Seed k means `random.new(k)`.

### Bug: searching again moves up to 89% of the matches of a tile map that hasn't changed
**Input.** A map of 200 by 200 whose cell is 1 if `x % 3 == 0 or y % 3 == 2`, and otherwise 0. That's
the pattern of README.md's first example. With seed 3, and no change to the map:

```stet
earlier = match_within(map, distance, () => rng.next()).field
again = match_within(map, distance, () => rng.next(), passes: 1, start_from: earlier).field
```

**Right answer.** Most windows keep their sources. README.md says of this call that "most matches
stay where they were", and the ticket was filed because "matches jump about in ground that I never
touched". Every earlier match here costs 0, so there's no better one to find.

**What it did.** 22,873 of the 37,636 windows (60%) got another source, at the same cost. It happens
wherever ground is flat or repeats. These are for seeds 1 to 20, on unchanged maps of 200 by 200:

| Map | Windows that got another source |
|-|-|
| The one above | 19% to 89%, and 51% on average |
| All 0, with a road of 1s on row 70 and on column 50 | 39% to 80%, and 54% on average |
| Height map 1, with a sea: each cell is at least 1500, by the squared difference | 34% to 43% |
| Coast map 1 of trials/joins.stet | 17% to 22% |

The ticket's own height maps move 2%. Raising 10 by 10 cells gives much the same figures, and
searching yet again from the second field moves 5% at most.

NOTES.md does let a tied match move in a pass, and the ticket asks for passes "as in any new search".
If the owner wants that even here, then the bug is README.md's promise, which only warns that a pass
may find a *better* match. I left that sentence as it is.

### For the owner to decide
1. **Whether a rare tile is found for a join depends on where it lies.** Take a map of 500 by 500
   whose cell is `(x + 5y) % 16`. Put a frame (100) at (23, 24) and erase (24, 24). Put another frame
   at (9, Y), and a door (101) at (10, Y). The rule is that only a door may be to the right of a frame.
   With Y at 10 or 250, all of seeds 1 to 20 put a door in the hole. With Y at 290 or 490 none does,
   even with 60 passes. Ground of 16 random tiles also fails at 490. The bad join is reported, and the
   ticket for joins allowed a random search to miss. But the tile can be copied, and README.md's
   advice of another seed or more passes doesn't help.
2. **Nor is it found if its distance from another tile is 0,** as when a distance goes by looks and
   the rule by shape. Take that map at 200 by 200, with Y at 100. All 20 seeds find the door, but none
   does once a door and a frame are at a distance of 0. README.md doesn't warn of this.
3. **A thin line can break in a deep hole, with no warning from the call.** README.md gives this limit,
   and its table is right where I tried it. Of 20 seeds, the road on row 69 came back for 20, on row
   100 for 10, on column 88 for none, and along `x - y == 30` for 2.
4. **An infinite distance can spoil an easy fill.** Take a map of 48 by 48 whose cell is
   `(x + 2y) % 5`, put 99 at (23, 24) and (25, 24), and erase the cell between. With unequal cells at
   infinity, 10 of 20 seeds fill it wrongly. At 1e6, none does. README.md and NOTES.md give this limit.

### What else was tried, with nothing found
- 49,000 random cases on grids of up to 80 by 80, of which 38,000 could be filled. They had holes over
  the edges, targets that were all holes, forbidden cells, windows of 1 to 6, random rules and rules
  from samples. Distances were also zero, infinite, huge or one-sided, and some generators were stuck
  at 0. Searches then started from those fills' fields, and from each other's. Nothing panicked, no
  placeholder was compared or mattered, no rule added bad joins, and the regions' order and bounds and
  the total costs were right.
- Known answers: eight patterns with holes in the middle, in corners and right across, which came back
  exactly wherever the rest of the map showed the answer, in all but 1 of 940 fills.
- Times: a million windows, holes in 4000 by 3000, two holes in opposite corners, long thin grids,
  windows of up to 31, scattered holes, rules that can't be met, and a distance with a large table as
  its setting. README.md's times for large grids held, and the slowest call took 20 s.
- README.md's two whole examples, and a program whose cells are `[u8; 3]`, run and pass `stet prove`
  as importers.

## 2027-01-09, a second review, at 4ca353a
Two bugs, and four more limits for the owner to decide. It looked where the first review didn't, from
a separate importing project, built by `stet build`. The defaults, distance and seeds are as above.

### Bug 1: a rule that's given a table takes minutes to fill two cells
**Input.** A map of 2000 by 1500 whose cell is `(x + 5y) % 256`. Erase the two cells (20, 20) and
(1980, 1480). `pairs` is the Set of the 32,768 pairs of tiles from 0 to 255 whose sum is odd. With
seed 1:

```stet
fn is_listed(a: Int, b: Int, _: JoinDirection, pairs: Set<(Int, Int)>) -> Bool { pairs.has((a, b)) }

filled = fill(map, distance, () => rng.next(), fits: is_listed(_, _, _, pairs))
```

**Right answer.** A fill in well under a second. There are eight joins to judge, and none is bad.
README.md says that a rule is a named function like a distance, shows this way to give a distance a
setting, and says that a fill's time goes by the windows that touch a hole. A list of allowed pairs
is an ordinary way to describe a tile set.

**What it did.** It gave a fill with no bad join, after 128 s. With the same Set in a `Frozen`, it
took 0.07 s, but README.md never mentions that. These have the same kind of map and table:

| Map | Tiles | Holes | With the Set | In a `Frozen` |
|-|-|-|-|-|
| 1000 by 1000 | 256 | One cell at (20, 20), and one at (40, 40) | 0.06 s | 0.003 s |
| 1000 by 1000 | 256 | One cell at (20, 20), and one at (980, 980) | 38 s | 0.02 s |
| 1000 by 1000 | 256 | 500 by 500 at (20, 20) | 12 s | 1.3 s |
| 4000 by 3000 | 64 | One cell at (20, 20), and one at (3980, 2980) | 23 s | 0.3 s |

A table that's a List of Maps of Sets is as slow. A distance with a table isn't slowed, even in a
deep hole that needs mending.

### Bug 2: in a large map, a hole of one cell cuts a straight road
**Input.** A map of 4000 by 3000 that's all 0, but for a road of 1s on row 120, in columns 20 to 219.
Erase the one cell (120, 120), and `fill` it.

**Right answer.** The hole gets a 1. Each of its 49 windows then has a match at a cost of 0, at most
7 cells along the road, and the same road is always mended in a small map. README.md gives times for
maps of this size. It only warns that a line can break "if the hole is many windows deep and has
little ground around it", and here the hole is as shallow as can be, and more ground makes it worse.

**What it did.** For 19 of seeds 1 to 20, the hole got a 0, at a total cost of 294 and with no
warning. With the road and the hole left where they are, these are the right fills out of 20:

| Map | Default passes | 60 passes |
|-|-|-|
| 250 by 250 | 20 | 20 |
| 1000 by 1000 | 11 | 19 |
| 2000 by 1500 | 4 | 15 |
| 4000 by 3000 | 1 | 7 |
| 4000 by 3000, with the road right across it | 11 | 20 |

Holes of 3 by 3 and 10 by 10 fail too, as do a road at 45 degrees and the wall of a yard of 40 by 31.
A straight edge between two kinds of ground was always mended. README.md does say that a random search
may miss the best match. But in the ticket for roads, the owner called 9 misses in 20 a fault, and
accepted 3, in a far deeper hole.

### For the owner to decide
1. **A rule that can't quite be met takes far longer than README.md's "3 to 6 times".** Take height
   map 1 at 1000 by 1000, erase 500 by 500 at (250, 250), and use the squared difference and seed 1.
   With no rule it takes 2.5 s. With `rule_from` of the erased map it takes 115 s, or 46 times as
   long, and leaves 1,293 bad joins at 94 times the cost. If heights may differ by 300, it takes 50 s,
   and leaves 180 at 473 times the cost. A rule that refuses everything takes 27 s. With a limit of
   700, which can be met, it takes no longer than with no rule.
2. **A second copy of a rare tile can stop a join at the grid's edge from being mended.** Take the
   first review's map with frames and doors at 200 by 200, with Y at 100. Move the lone frame to
   (23, 199) and the hole to (24, 199). All 20 seeds put a door there. Add another frame and door at
   (9, 2) and (10, 2), and only 1 does. With the hole on row 150, all 20 do either way. The bad join
   is reported.
3. **An exact clone is usually missed in a large, noisy grid.** In random numbers from 0 to 999, by
   the squared difference, a clone of 30 by 30 was the largest region for 10 of 10 seeds at 134 by
   134, for 6 at 262 by 262, and for 2 at 518 by 518. README.md only says that a search may miss.
4. **A generator with few bits misses the lower part of a map.** With `rng.next() & 0x7fff`, like some
   versions of C's `rand`, a hole of 8 by 8 in a road near the bottom of a map of 518 by 518 was mended
   for none of 10 seeds, against 8. README.md asks for a u64, and doesn't say how many bits must vary.

### What else was tried, with nothing found
- Cells of `Int?`, a variant, Text, a List and a tuple, through a deep fill with `rule_from` and a
  search from its field. A checksum of the origins, the costs and the count of regions were as with Int.
- Three linear congruential generators, and one whose low 11 bits are 0. They matched a little worse
  at some sizes, and still closed every coast.
- Every row from 30 to 87 of README.md's table of roads, which is right.
- Filling a target of all holes from a small coast, at up to 512 by 512 and 20,000 by 7, which left no
  bad join. Fills with no passes or no rounds, where the slowest took 15 s, at a window of 31.
- A known offset under each of five values of `min_shift`, up to the first that's refused. The largest
  Int as a window, a `min_shift`, a width, a point and a rectangle's edge.
