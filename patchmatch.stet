// Finds a similar patch elsewhere for every small window of a grid, by PatchMatch (Barnes and
// others, 2009), and uses those matches to fill holes with the grid's own values.
//
// A window is a square of `window` by `window` cells that lies inside its grid, and is named by its
// top left corner. `distance` says how unlike a cell is to a source cell, and is never given a
// hole's placeholder. `random` returns random bits, of which at least the low 32 have to vary. The
// same bits give the same answer.

pub module

import ./field
import ./filling
import ./geometry
import ./grid as grids
import ./job { Effort }
import ./joins { Judge, allows_all }
import ./matcher { Measure }
import ./problem
import ./regions
import ./samples
import ./search

pub type Point = geometry.Point
pub type Rect = geometry.Rect

pub type Grid<T: Owned> = grids.Grid<T>
pub type Mark = grids.Mark
pub type Side = grids.Side
pub type BadShape = grids.BadShape

pub type Distance = matcher.Distance
pub type Match = field.Match
pub type Field = field.Field
pub type Region = regions.Region
pub type Search<T: Owned> = search.Search<T>
pub type Filled<T: Owned> = filling.Filled<T>
pub type Problem = problem.Problem

pub type Join = joins.Join
pub type JoinDirection = joins.JoinDirection
pub type JoinRule<T: Owned> = joins.JoinRule<T>

// Matches every window of a grid to one elsewhere in that grid. A match is at least `min_shift`
// cells to the side of its window, or above or below it. By default that's the window's size, so
// the two never overlap.
//
// Each window starts with the source that its corner had in `start_from`, which may be any search's
// or fill's field. If it had none, or that source isn't allowed in this search, it gets a guess.
// Otherwise it only gives that source up for one that costs less, in these passes or later ones.
pub fn match_within<T: Owned>(
  grid: Grid<T>,
  take distance: fn(T, T) -> Distance,
  random: fn() -> u64,
  window: Side = 7,
  passes: Size = 6,
  min_shift: Side? = none,
  start_from: read Field? = none,
) -> Search<T> fails Problem {
  from grid  // The search doesn't borrow `start_from`, so it can replace the one that owns it.

  claim succeeds == search.can_match(grid, grid, window, min_shift else window)
  claim if succeeds {
    result.is_search_of(grid, grid, window, min_shift else window)
  }

  claim if succeeds { identical(result.distance(), old distance) }
  claim if succeeds { result.remembers(start_from) }
  claim if succeeds and passes == 0 { result.is_at_earlier_sources() }

  var found = Search.start(grid, grid, distance, random, window, min_shift else window, start_from)
  found.improve(random, passes)
  found
}

// Matches every window of `target` to one in `source`, which may have another size. `start_from` is
// as in `match_within`.
pub fn match_between<T: Owned>(
  target: Grid<T>,
  source: Grid<T>,
  take distance: fn(T, T) -> Distance,
  random: fn() -> u64,
  window: Side = 7,
  passes: Size = 6,
  start_from: read Field? = none,
) -> Search<T> fails Problem {
  from target, source

  claim succeeds == search.can_match(target, source, window, 0)
  claim if succeeds { result.is_search_of(target, source, window, 0) }
  claim if succeeds { identical(result.distance(), old distance) }
  claim if succeeds { result.remembers(start_from) }
  claim if succeeds and passes == 0 { result.is_at_earlier_sources() }

  var found = Search.start(target, source, distance, random, window, 0, start_from)
  found.improve(random, passes)
  found
}

// Fills a grid's holes with copies of its own cells. A grid with no holes is returned as it is.
//
// The holes are first closed from the rim inward, with `passes` passes for each layer, and more for
// the rim. Then come `rounds` rounds of refining, each of which makes one pass and chooses the
// cells again. Deep holes are also filled by way of smaller grids, and each separate hole keeps the
// better of its two fills.
//
// `fits` says which cells may be neighbors. The holes are first filled as they would be without it.
// Then the joins that it refuses are mended, and the result lists any that are left.
pub fn fill<T: Owned + Copy>(
  grid: Grid<T>,
  take distance: fn(T, T) -> Distance,
  random: fn() -> u64,
  window: Side = 7,
  passes: Size = 6,
  rounds: Size = 8,
  take fits: JoinRule<T> = allows_all<T>,
) -> Filled<T> fails Problem {
  claim succeeds == filling.can_fill(grid, grid, window)
  claim if succeeds { result.is_fill_of(grid, grid, window) }
  claim if succeeds {
    Judge { filled: result.grid, target: grid, fits: old fits }.is_report(result.bad_joins)
  }

  claim if succeeds {
    result.field.has_costs_by(Measure {
      target: result.grid,
      source: grid,
      distance: old distance,
      window,
    })
  }

  Filled.of(grid, grid, distance, random, window, Effort { passes, rounds }, fits)
}

// Fills the holes of `target` with copies of the cells of `source`, which may have another size.
pub fn fill_from<T: Owned + Copy>(
  target: Grid<T>,
  source: Grid<T>,
  take distance: fn(T, T) -> Distance,
  random: fn() -> u64,
  window: Side = 7,
  passes: Size = 6,
  rounds: Size = 8,
  take fits: JoinRule<T> = allows_all<T>,
) -> Filled<T> fails Problem {
  claim succeeds == filling.can_fill(target, source, window)
  claim if succeeds { result.is_fill_of(target, source, window) }
  claim if succeeds {
    Judge { filled: result.grid, target, fits: old fits }.is_report(result.bad_joins)
  }

  claim if succeeds {
    result.field.has_costs_by(Measure {
      target: result.grid,
      source,
      distance: old distance,
      window,
    })
  }

  Filled.of(target, source, distance, random, window, Effort { passes, rounds }, fits)
}

// A rule for joins that allows just the pairs of values that are joined somewhere in `sample`, in
// that order and direction. A pair with a hole in it shows nothing, and forbidden cells count.
pub fn rule_from<T: Owned + Copy + Key>(sample: Grid<T>) -> JoinRule<T> {
  samples.rule_from(sample)
}
