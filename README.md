# patchmatch
This Stet package fills the holes in a grid with copies of the grid's own cells, so that each hole
looks like its surroundings. The grid may be a height map, a tile map or a picture, since cells can be
of any type. They're compared by your own distance function, and are only ever copied, never blended.

It works by PatchMatch, a random search that finds a similar patch elsewhere for every small window
of the grid. You can also ask for those matches themselves, for instance to find a cloned piece.

## Fill a hole
Make a project and add the package to it. DIR is the folder that this file is in.

```sh
stet new streets tool empty
cd streets
stet add DIR scope/patchmatch
```

Put this program in src/main.stet, and run it with `stet run`.

```stet
import random
import scope/patchmatch { Distance, Grid, Rect, fill, match_within }

fn tile_distance(a: Char, b: Char) -> Distance { if a == b { 0.0 } else { 1.0 } }

fn main() {
  rows = ["#..#..#..#..#..#", "#..#..#????.#..#", "#######????#####", "#..#..#..#..#..#"]
  var map = Grid.new(16, 4, rows.flat_map(row => row.char_list()))
  map.erase_where((_, tile) => tile == '?')
  map.forbid(Rect.sized(0, 0, 1, 4))  // Nothing may be copied from the first column.

  var rng = random.new(1)
  filled = fill(map, tile_distance, () => rng.next(), window: 3)
  for row in filled.grid.cells().chunks(16) { Console.print(row.map(tile => "{tile}").join("")) }

  search = match_within(filled.grid, tile_distance, () => rng.next(), window: 3)
  largest = search.field.regions()[0]
  Console.print("{largest.windows.size} windows moved by {largest.offset}")
}
```

It prints:

```text
#..#..#..#..#..#
#..#..#..#..#..#
################
#..#..#..#..#..#
20 windows moved by Point { x: -3, y: 0 }
```

The program makes a grid, turns each `?` into a hole, and calls `fill`, which puts the missing streets
back. It then matches every window of the result to another. The largest group of windows that moved
together found its matches three cells to the left, which is how often the streets repeat.

For a longer example, demo/main.stet mends a town, a height map and a coast, and finds a cloned
piece. In this folder, build it with `stet build demo/main.stet -o tmp/demo`, and run `tmp/demo`.

## What you supply
- **A grid.** Make one with `Grid.new(width, height, cells)`, which takes the cells a row at a time,
  or with `Grid.filled_by(width, height, point => cell)`. Then `erase(rect)` and `erase_where(test)`
  make holes, and `forbid(rect)` and `forbid_where(test)` mark cells that stay as they are but mustn't
  be copied.
- **A distance,** which says how unlike a cell is to a source cell. It's a named function that returns
  a `Distance`, which is an F64 of 0 or more. It may be infinite, and your function panics if it's
  negative or NaN. To give it a setting, pass `my_distance(_, _, setting)`.
- **Random numbers,** as a closure that returns a u64 in which at least the low 32 bits vary. The same
  numbers give the same answer.

## What you can ask for
A *window* is a square that lies inside its grid, and is named by its top left corner. Its *source* is
the window that it's matched to. The match's *cost* is the sum of the distances over the window's
cells, apart from its holes. A *field* holds the matches of all the windows.

Choose `window` a little larger than the smallest pattern that matters. A window of 1 is accepted,
but it gives a fill nothing to compare, so the holes get arbitrary source cells.

| Call | What it does |
|-|-|
| `fill(grid, distance, random, window: 7, passes: 6, rounds: 8)` | Fills the holes from the rest of the grid. More `passes` search harder, and more `rounds` smooth the seams. |
| `fill_from(target, source, …)` | Fills them from another grid. The target may be all holes. |
| `filled.grid`, `filled.origin(cell)` | Give the grid with no holes, and the source cell that a value was copied from. |
| `match_within(grid, distance, random, window: 7, passes: 6, min_shift: none)` | Matches every window to another in the same grid, at least `min_shift` cells away across or down. By default the two don't overlap. |
| `match_between(target, source, distance, random, window: 7, passes: 6)` | Matches every window to one in another grid. |
| `search.improve(random, passes: 1)` | Makes more passes of the Search that those two return. |
| `search.field`, `filled.field` | Give the matches. A fill's field has only the windows that touched a hole. |
| `field.get(corner)`, `field.offset(corner)`, `field.total_cost()` | Give a window's source and cost, how far it moved, and the sum of all costs. |
| `field.regions()` | Lists the groups of neighboring windows that have one offset, largest first. In a search, a window that's all holes is in none. |

Matching and filling fail with a `Problem` if the window doesn't fit, if no window is free of holes
and forbidden cells, or if some window has no source far enough away.

## Tiles that join up
If only some tiles may be neighbors, give `fill` or `fill_from` a rule as `fits`. A *join* is two
cells that are side by side (`:across`), or one above the other (`:down`). The rule gets the left or
upper value first, and says whether the two fit. Like a distance, it's a named function. To give it a
table, pass `is_listed(_, _, _, pairs)`, which costs only the time of your lookups.

```stet
fn is_gentle(first: Int, second: Int, _: JoinDirection) -> Bool { (first - second).abs() <= 700 }

filled = fill(heights, height_distance, () => rng.next(), fits: is_gentle)
for join in filled.bad_joins { Console.print("a cliff at {join.cell}, going {join.direction}") }

// Or show the rule. This one allows just the pairs that are already joined in the map.
mended = fill(map, tile_distance, () => rng.next(), fits: rule_from(map))
```

A join is bad if the rule refuses it and at least one of its cells was filled. `bad_joins` lists
them a row at a time, with across before down, and names each by its left or upper `cell`. **Look at
that list,** since a fill succeeds even if it couldn't close a hole. `rule_from` is meant for tiles,
and needs cells that can be a Map's keys, which floats can't.

The holes are first filled as they would be without the rule. Then cells are changed, starting from
the bad joins. Holes that are less than a window apart count as one *separate hole*, and each of those
either ends with fewer bad joins, or keeps the values and origins that it had.

If bad joins remain, try these:
- Check that the tile you need can be copied. It has to lie in a whole window that has no hole and no
  forbidden cell, at the place that the hole has in one of its own windows. So a hole on the bottom
  row can't get a tile from the top six. Try a smaller `window`, forbid less, or use `fill_from` with
  a richer source.
- If the rule is from a sample, use a larger one. A pair that was only in the hole isn't allowed.
- Erase a little more around them. The known cells on the rim may leave no way to close the hole.
- Try another seed, or more `passes`, which also make the mending search longer.
- Fill fewer holes at a time, if they need rare tiles from a large source.

## Searching again after a change
Keep a search's field, change your grid, and pass the field to `match_within` or `match_between` as
`start_from`. After a small change one pass is often enough, and most matches stay where they were.

```stet
import random
import scope/patchmatch { Distance, Grid, Rect, match_within }

fn height_distance(a: F64, b: F64) -> Distance { (a - b) * (a - b) }

fn main() {
  var heights = List.filled_by(64 * 64, i => (F64(i % 64) / 4.0).sin() + (F64(i / 64) / 3.0).sin())
  var map = Grid.new(64, 64, heights), rng = random.new(1)
  earlier = match_within(map, height_distance, () => rng.next()).field

  for cell in Rect.sized(30, 30, 4, 4).points() { heights[cell.y * 64 + cell.x] += 0.2 }
  map = Grid.new(64, 64, heights)
  search = match_within(map, height_distance, () => rng.next(), passes: 1, start_from: earlier)

  corners = search.field.area().points()
  moved = corners.count(corner => search.field.offset(corner) != earlier.offset(corner))
  Console.print("{moved} of {corners.size} windows have another source")
}
```

It prints:

```text
31 of 3364 windows have another source
```

- Each window starts with the source that the window at the same corner had. With `passes: 0` you
  see just that start.
- It gives that source up only for one that costs less, even in passes that you make later. So flat
  ground may stay in smaller regions than more passes of a new search would give.
- A window gets a guess if the earlier field has no such corner, or if that source isn't allowed
  now. It may be outside the grid, touch a hole or a forbidden cell, or be nearer than `min_shift`.
- The field may be any search's or any fill's, with other sizes of grid and window, and another
  distance. Only its sources are used, so the costs and regions are the new search's. It's left as
  it was, and is never a reason for a refusal. Fills don't take one.

## What's proved
These are about calls that don't panic or run forever. They hold for any distance, rule and random
numbers. The proofs are checked for cells of Int, and some also for F64 and Char. Your own
`stet prove` checks a few again for your cell type, which takes about a minute the first time.
slow/importer.sh tries that from a separate project, so run it after changing a claim.
- `Grid.new` accepts just the cells that make its shape, and `get` finds them a row at a time. Every
  cell of a new grid is known.
- Erasing and forbidding mark exactly the cells that you asked for, except that a hole stays a hole,
  and they change no value. For `erase_where` and `forbid_where`, that's proved for a test that
  goes by just the cell's position and value.
- A search or a fill is refused only if it can't be done, for one of the three reasons above.
- A search matches every window of its grid, and each match's recorded cost is its real one. In
  `match_within`, each match is at least `min_shift` away.
- Starting from an earlier field breaks none of these rules. If a window's earlier source is still
  allowed, then with no passes the window keeps it. After any passes, including later ones, it has
  either that source or one that costs less on today's grids.
- No window's match gets worse from one pass of a search to the next, though unless it has its
  earlier source, it may move to another that's just as good. A search borrows its grids, so they
  can't change under it.
- A source window, in a search or a fill, lies inside its grid and touches no hole and no forbidden
  cell.
- A fill leaves every cell that wasn't a hole as it was. Every hole gets an exact copy of the cell
  that's recorded as its origin, and that cell is neither a hole nor forbidden.
- A fill's field has exactly the windows that touched a hole, with their real costs on the filled
  grid. Each filled cell comes from the match of one of the windows that cover it.
- `bad_joins` has exactly the bad joins of the grid that you get, once each and in order. So if it's
  empty, every filled cell fits all its neighbors.
- In a search, a window that's all holes is in no region. Every other matched window, in a search or
  a fill, is in exactly one. A region's windows are connected and all have its offset. Two neighbors
  that have the same offset are never in different regions.

Mending bad joins isn't proved. Instead, its answer is checked on every call that mends, and the fill
panics unless:
- Every source window is allowed, and every filled cell comes from the match of a window that covers
  it. So after mending, the rules above about sources and origins rest on this check.
- Each separate hole has fewer bad joins than before the mending, or else the same origins.

## What's only tested
The tests check the following things, and no proof does.
- Which holes are separate and which joins each one has, and that the mending starts from the fill
  that you'd get without the rule.
- Which pairs `rule_from` allows, and that a rule is never given what lay in a hole.
- That bad joins get mended, and at what cost. test/joins.sh tries 20 maps for each of the first four
  rows of the table of mended joins below. The other rows were measured once.
- That a rare tile is found, by test/rare_tiles.sh, and that a table costs only its lookups, by
  test/tables.sh.
- That a search from an earlier field guesses and makes its passes as a new one does, and that one
  pass then gives good matches and moves few of them. test/restarts.sh tries ten height maps, and
  allows 1.25 times the cost and a tenth of the windows.
- That `Grid.filled_by` puts each value in the right cell, and which cells a `Rect` has. The claims
  about marks take `Rect.has` at its word.
- That what lies in a hole is never compared, and changes no part of any call's answer.
- Which `Problem` a refusal gives, a field's `total_cost`, and the regions' order and bounds.
- That `passes` and `rounds` are all made at full size, in alternate directions, and that a pass tries
  its neighbors' offsets and random sources. The proofs would also hold of a pass that did nothing.
- Which of its windows' proposals a hole gets, and that each separate hole keeps the better of its
  two fills.
- That the matches and fills are good. PatchMatch is a random search, and may miss the best match.
  That includes all that's said below about thin lines. test/roads.sh tries roads on rows and columns
  near the middle of a deep hole, and allows 3 misses in 20. test/nearby.sh tries matches near a hole
  in a large map, and allows 2.
- That the two whole examples above print what's shown, by test/readme.sh.
- That a call ends without a panic. Indexes and sums are checked at run time, and so are that a
  distance is 0 or more, and that a fill has matched a window before it relies on it.

## Limits and measurements
### Time
On one core, with the defaults and F32 cells, matching a million windows takes about 8 s. In a grid
of 4000 by 3000, a hole of 50 by 50 takes 0.4 s to fill, and one of 500 by 500 takes 9 s. A fill's
time goes by the number of windows that touch a hole, so scattered holes cost more than one of the
same area.

If any join is bad, looking through a source of 4000 by 3000 for tiles takes up to a second, or more
with a slow rule. A rule that refuses everything took about 5 times as long as none at window 7. One
that can't quite be met can take about 50 times as long, as `rule_from` does on a large hole in a
height map. A smaller window makes the fill quicker, but hardly the mending.

### Distances and random numbers
For cells that mustn't stand in for each other, a penalty such as 1e6 works better than infinity or
1e30. If a window has a cell that's that far from every source, all its matches cost the same, and it
may get any of them.

A place is picked by a remainder. So if only 15 random bits vary, as with some versions of C's `rand`,
the lower part of a large map is seldom tried.

### Scattered holes
Scattered holes leave few whole source windows. In a height map of 200 by 160 with the defaults, the
fill's root mean square error was 13 with 5% of the cells missing, 26 with 10%, and 237 with 20%. The
mean of a cell's four true neighbors was off by about 11.

### Large grids
A search gives every source the same chance, so a clone is often missed in a large, noisy grid. One
of 30 by 30 was found for all of 10 seeds in noise of 134 by 134, and for 2 at 518 by 518.

A fill also looks around each hole, so its chance of finding a match goes by how near that is, and
not by the size of the grid. In an empty map of 4000 by 3000, a road of 200 cells came back for all of
20 seeds, across holes of up to 10 by 10. A match that's the only one of its kind may still be missed:

| The only good match of a hole of one cell is | Found, of 20 seeds | Among hundreds of other holes |
|-|-|-|
| 20 cells away | 20 | About 5 |
| 45 cells away | 18 | About 2 |
| 100 cells away | 11 | About 1 |

Most of that looking is shared among all the windows that touch a hole, so one very large hole has
the same effect as many small ones.

### Thin lines in deep holes
A line along a row or a column is carried across a hole equally well on an odd one or an even one.
It can still break if the hole is many windows deep and has little ground around it. These are the
times that a road came back exactly, for 20 seeds, in a map of 200 by 140 with a hole of 80 by 80 at
(60, 30):

| The road | Exact fills |
|-|-|
| On row 30 or 31, at the hole's upper edge | 16 or 17 |
| On any row from 32 to 87 | 20 |
| On a row from 88 to 109, toward the hole's lower edge | 8 to 14 |
| On column 88 or 89, with only 30 cells of it on each side of the hole | 2 or 3 |
| At 45 degrees | 1 to 12 |

A road at 45 degrees does better with more ground around the hole, but there it still matters which
diagonal it lies on. In a map of 200 by 200 with a hole of 60 by 60, it was 17 to 20.

### One pass from an earlier field
In ten height maps of 200 by 200 with 10 by 10 cells raised, one pass from the earlier field matched
as well as a new search with six, and 4% of the windows got another source. A pass still visits
every window, so it may also find a better match in ground that you didn't touch.

One pass is too few to find a piece that was cloned since the earlier field. A clone of 30 by 30 in a
map of 128 by 128 came out as one region in 2 of 10 maps with one pass, in 6 with two, and in all with
six.

### Mending joins
These are the fills that had no bad join, on maps like those in trials/joins.stet. Cost and time are
multiples of those without the rule, and the window is 7 unless it's said.

| Maps | Side, and the hole's | No bad join | Cost | Time |
|-|-|-|-|-|
| Coasts, at each of windows 3, 5 and 7 | 48, 12 | 200 of 200 | 0.9 to 1.1 | 1.1 |
| Coasts, by a rule from the erased map | 48, 12 | 197 of 200 | 1.1 | 1.1 |
| Coasts | 96, 40 | 60 of 60 | 1.1 | 1.1 |
| Heights | 48, 20 | 200 of 200 | 1.1 | 1.2 |
| Four kinds of ground, with up to 256 tiles | 96, 24 | 60 of 60 | 1.2 | 1.3 |
| The same, by a rule from the erased map | 96, 12 | 42 of 60 | 1.3 | 2.7 |
| Pipes that may not end | 96, 40 | 20 of 20 | 2.2 | 1.4 |
| The same at window 3 | 96, 40 | 20 of 20 | 9.1 | 3.5 |

So large tile sets are harder to close. And a loose pipe has to be led to another, however far off
that is, by a path that may not look like its surroundings.

`rule_from` suits tiles, and not heights. For holes of 4 by 4 in 20 height maps of 48 by 48, it raised
the fill's root mean square error from 144 to 898.

A rare tile is looked for in a list of the source's kinds, and then in the source itself. That list
can miss one, above all in noisy ground. A fill may try as many cells as its source has, and 10
million more. That's 40 whole searches at 500 by 500 but under two at 4000 by 3000, and joins that
can't be mended use them up.
