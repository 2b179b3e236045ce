// This file is only here for its proofs, and the package's users can't import it.
//
// A function that takes a closure is proved for the closures that it's given. These functions give
// it one that can return anything at all, so that no proof leans on a good generator or a plain
// test.
import ./patchmatch { Distance, Field, Filled, Grid, JoinRule, Point, Search, Side }

pub fn erase_where(edit grid: Grid<Int>, chosen: [(Point, Int)]) {
  grid.erase_where((cell, value) => chosen.has((cell, value)))
}

pub fn forbid_where(edit grid: Grid<Int>, chosen: [(Point, Int)]) {
  grid.forbid_where((cell, value) => chosen.has((cell, value)))
}

pub fn match_within(
  grid: Grid<Int>,
  take distance: fn(Int, Int) -> Distance,
  edit draws: List<u64>,
  window: Side,
  passes: Size,
  min_shift: Side?,
  start_from: read Field?,
) -> Search<Int> {
  patchmatch.match_within(
    grid,
    distance,
    () => draws.pop() else 0,
    window,
    passes,
    min_shift,
    start_from,
  )
}

pub fn match_between(
  target: Grid<Int>,
  source: Grid<Int>,
  take distance: fn(Int, Int) -> Distance,
  edit draws: List<u64>,
  window: Side,
  passes: Size,
  start_from: read Field?,
) -> Search<Int> {
  patchmatch.match_between(
    target,
    source,
    distance,
    () => draws.pop() else 0,
    window,
    passes,
    start_from,
  )
}

pub fn improve(edit search: Search<Int>, edit draws: List<u64>, passes: Size) {
  search.improve(() => draws.pop() else 0, passes)
}

pub fn fill(
  grid: Grid<Int>,
  take distance: fn(Int, Int) -> Distance,
  edit draws: List<u64>,
  window: Side,
  passes: Size,
  rounds: Size,
  take fits: JoinRule<Int>,
) -> Filled<Int> {
  patchmatch.fill(grid, distance, () => draws.pop() else 0, window, passes, rounds, fits)
}

pub fn fill_from(
  target: Grid<Int>,
  source: Grid<Int>,
  take distance: fn(Int, Int) -> Distance,
  edit draws: List<u64>,
  window: Side,
  passes: Size,
  rounds: Size,
  take fits: JoinRule<Int>,
) -> Filled<Int> {
  patchmatch.fill_from(
    target,
    source,
    distance,
    () => draws.pop() else 0,
    window,
    passes,
    rounds,
    fits,
  )
}
