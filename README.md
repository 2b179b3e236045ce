# patchmatch
A Stet package that finds a similar patch elsewhere for every small window of a grid, by PatchMatch,
and uses those matches to fill holes. Cells can be of any type, such as heights, tiles or pixels.
They're compared by your own distance and are only ever copied, never blended.

Add it with `stet add DIR scope/patchmatch`, where DIR is this folder.

```stet
import random
import scope/patchmatch { Distance, Grid, Rect, fill, match_within }

fn tile_distance(a: Char, b: Char) -> Distance { if a == b { 0.0 } else { 1.0 } }

fn main() {
  rows = ["#..#..#..#..#..#", "#..#..#????.#..#", "#######????#####", "#..#..#..#..#..#"]
  var map = Grid.new(16, 4, rows.flat_map(row => row.char_list()))
  map.erase_where((_, tile) => tile == '?')
  map.forbid(Rect.sized(0, 0, 1, 4))  // Nothing may be copied from the first column.

  var rng = random.new(1)
  filled = fill(map, tile_distance, () => rng.next(), window: 3)
  for row in filled.grid.cells().chunks(16) { Console.print(row.map(tile => "{tile}").join("")) }

  search = match_within(filled.grid, tile_distance, () => rng.next(), window: 3)
  largest = search.field.regions()[0]
  Console.print("{largest.windows.size} windows moved by {largest.offset}")
}
```

demo/main.stet mends a tile map and a height map, and finds a cloned piece. Build it with
`stet build demo/main.stet -o tmp/demo`, and run `tmp/demo`.

## What you supply
- **Grids.** `Grid.new(width, height, cells)` or `Grid.filled_by(width, height, point => cell)`.
  `erase(rect)` and `erase_where(test)` make holes. `forbid(rect)` and `forbid_where(test)` mark
  cells that stay as they are but mustn't be copied.
- **A distance** from a cell to a source cell. It's a named function that returns a `Distance`, which
  is an F64 of 0 or more. It may be infinite, and your function panics if it's negative or NaN. To
  give it a setting, pass `my_distance(_, _, setting)`. For cells that mustn't stand in for each
  other, a penalty such as 1e6 works better than infinity or 1e30. If a window has a cell that's
  that far from every source, all its matches cost the same, and it may get any of them.
- **Random numbers,** as a closure that returns a u64. The same numbers give the same answer.

## What you can ask for
A window is a square that lies inside its grid, and is named by its top left corner. Choose `window`
a little larger than the smallest pattern that matters. A window of 1 gives a fill nothing to go on.

| Call | What it does |
|-|-|
| `match_within(grid, distance, random, window: 7, passes: 6, min_shift: none)` | Matches every window to another in the same grid, at least `min_shift` cells away across or down. By default the two don't overlap. |
| `match_between(target, source, distance, random, window: 7, passes: 6)` | Matches every window to one in another grid. |
| `search.improve(random, passes: 1)` | Makes more passes of the Search that those return. |
| `fill(grid, distance, random, window: 7, passes: 6, rounds: 8)` | Fills the holes from the rest of the grid. More `passes` search harder, and more `rounds` smooth the seams. |
| `fill_from(target, source, …)` | Fills them from another grid. The target may be all holes. |
| `filled.grid`, `filled.origin(cell)` | The grid with no holes, and the source cell that a value was copied from. |
| `search.field`, `filled.field` | The matches. A fill's field has only the windows that touched a hole. |
| `field.get(corner)`, `field.offset(corner)`, `field.total_cost()` | A window's source and cost, how far it moved, and the sum of all costs. A cost is the sum of the distances over the window's cells, apart from its holes. |
| `field.regions()` | The groups of neighboring windows that have one offset, largest first. In a search, a window that's all holes shows nothing, so it's in none. |

Matching and filling fail with a `Problem` if the window doesn't fit, if no window is free of holes
and forbidden cells, or if some window has no source far enough away.

On one core, with the defaults and F32 cells, matching a million windows takes about 8 s. In a grid
of 4000 by 3000, a hole of 50 by 50 takes 0.4 s to fill, and one of 500 by 500 takes 9 s. A fill's
time goes by the number of windows that touch a hole, so scattered holes cost more than one of the
same area.

## Thin lines in deep holes
A line along a row or a column is carried across a hole equally well on an odd one or an even one.
It can still break if the hole is many windows deep and has little ground around it. These are the
times that a road came back exactly, for 20 seeds, in a map of 200 by 140 with a hole of 80 by 80 at
(60, 30):

| The road | Exact fills |
|-|-|
| On any row from 30 to 87 | 19 or 20 |
| On a row from 88 to 109, toward the hole's lower edge | 9 to 18 |
| On column 88 or 89, with only 30 cells of it on each side of the hole | 0 |
| At 45 degrees | 2 to 11 |

A road at 45 degrees does better with more ground around the hole, but there it still matters which
diagonal it lies on. In a map of 200 by 200 with a hole of 60 by 60, it was 13 to 20.

## What's proved
These are about calls that don't panic or run forever. They hold for any distance and any random
numbers. The proofs are checked for cells of Int, and some also for F64 and Char. Your own
`stet prove` checks a few again for your cell type, which takes about a minute the first time.
slow/importer.sh tries that from a separate project, so run it after changing a claim.
- `Grid.new` accepts just the cells that make its shape, and `get` finds them a row at a time. Every
  cell of a new grid is known.
- Erasing and forbidding mark exactly the cells that you asked for, except that a hole stays a hole,
  and they change no value. For `erase_where` and `forbid_where`, that's proved for a test that
  goes by just the cell's position and value.
- A search or a fill is refused only if it can't be done, for one of the three reasons above.
- A search matches every window of its grid, and within one grid each match is at least `min_shift`
  away. A match's recorded cost is its real one.
- No window's match gets worse from one pass of a search to the next. A search borrows its grids, so
  they can't change under it.
- A source window, in a search or a fill, lies inside its grid and touches no hole and no forbidden
  cell.
- A fill leaves every cell that wasn't a hole as it was. Every hole gets an exact copy of the cell
  that's recorded as its origin, and that cell is neither a hole nor forbidden.
- A fill's field has exactly the windows that touched a hole, with their real costs on the filled
  grid. Each origin is where the match of a window that covers the hole puts that cell.
- In a search, a window that's all holes is in no region. Every other matched window, in a search or
  a fill, is in exactly one. A region's windows are joined and have its offset, and it has every
  neighbor of theirs that has that offset too, apart from those that are all holes.

## What's only tested
- That `Grid.filled_by` puts each value in the right cell, and which cells a `Rect` has. The claims
  about marks take `Rect.has` at its word.
- That what lies in a hole is never compared, and changes no part of any call's answer.
- Which `Problem` a refusal gives, a field's `total_cost`, and the regions' order and bounds.
- That `passes` and `rounds` are all made at full size, in alternate directions, and that a pass tries
  its neighbors' offsets and random sources. The proofs would also hold of a pass that did nothing.
- Which of its windows' proposals a hole gets, and that each separate hole keeps the better of its
  two fills.
- That the matches and fills are good. PatchMatch is a random search, and may miss the best match.
  That includes all that's said above about thin lines. test/roads.sh tries roads on rows and columns
  near the middle of that hole, and allows 3 misses in 20.
- That a call ends without a panic. Indexes and sums are checked at run time, and so are that a
  distance is 0 or more, and that a fill has matched a window before it relies on it.
