// Says which matches are allowed between two grids, and what each one costs.
import ./geometry { Point, is_apart }
import ./grid { Grid, Side }
import ./problem { Problem }
import ./sources { Sources, has_clear_window, is_clear }

// How unlike two cells or two windows are. It can be infinite, but not negative or NaN, since the
// search stops adding up a window as soon as the sum is too high.
pub type Distance = F64 where it >= 0.0

// A match has to be at least `min_shift` steps from its window, so 0 allows any.
pub type Matcher<T: Owned> {
  pub readonly target: read Grid<T>,
  pub readonly source: read Grid<T>,
  pub readonly sources: Frozen<Sources>,
  pub readonly distance: fn(T, T) -> Distance,
  pub readonly min_shift: Int,
}
  claim every corner: Point {
    @sources.has(corner) == is_clear(@source.marks, corner, @sources.window)
  }

pub fn Matcher.new(
  target: Grid<T>,
  source: Grid<T>,
  take distance: fn(T, T) -> Distance,
  window: Side,
  min_shift: Int,
) -> Matcher<T> fails Problem {
  claim succeeds
    == (window <= target.width()
      and window <= target.height()
      and has_clear_window(source.marks, window))
  claim if succeeds {
    identical(result.target, target)
      and identical(result.source, source)
      and identical(result.distance, old distance)
      and result.sources.window == window
      and result.min_shift == min_shift
  }

  if not target.fits(window) { fail :window_too_large }
  sources = Sources.of(source.marks, window) else fail :no_source
  Matcher { target, source, sources: Frozen.of(sources), distance, min_shift }
}

pub fn Matcher.allows(self, corner: Point, source: Point) -> Bool {
  claim result == @is_allowed(corner, source)

  @sources.has(source) and source.steps_to(corner) >= @min_shift
}

// The sum of the distances from a target window's cells, apart from its holes, to a source
// window's.
pub fn Matcher.cost(self, corner: Point, source: Point) -> Distance {
  claim identical(result, @exact_cost(corner, source))

  @cost_up_to(corner, source, F64.infinity())
}

// Returns the cost if it's at most `limit`, and otherwise some number above `limit`.
pub fn Matcher.cost_up_to(self, corner: Point, source: Point, limit: Distance) -> Distance {
  require @target.has_window(corner, @sources.window), @source.has_window(source, @sources.window)
  claim result > limit or identical(result, @exact_cost(corner, source))

  window = @sources.window
  var total = 0.0
  var at = corner.y * @target.width() + corner.x, from = source.y * @source.width() + source.x
  for down in 0..window {
    invariant at == (corner.y + down) * @target.width() + corner.x
    invariant from == (source.y + down) * @source.width() + source.x
    invariant identical(total, @measure().cost_before(corner, source, down, 0))

    marks = @target.marks.items[at..at + window]
    ours = @target.values.items[at..at + window]
    theirs = @source.values.items[from..from + window]
    for across in 0..window {
      invariant identical(total, @measure().cost_before(corner, source, down, across))

      if marks[across] != :hole { total += @distance(ours[across], theirs[across]) }
    }

    if total > limit { return total }
    at += @target.width()
    from += @source.width()
  }

  total
}

pub spec fn Matcher.is_allowed(self, corner: Point, source: Point) -> Bool {
  @sources.has(source) and is_apart(source, corner, @min_shift)
}

pub spec fn Matcher.exact_cost(self, corner: Point, source: Point) -> F64 {
  @measure().cost(corner, source)
}

pub spec fn Matcher.measure(self) -> Measure<T> {
  Measure { target: @target, source: @source, distance: @distance, window: @sources.window }
}

// All that a cost depends on.
pub spec data Measure<T: Owned> {
  target: Grid<T>,
  source: Grid<T>,
  distance: fn(T, T) -> Distance,
  window: Int,
}

// What a match really costs, with nothing cut short and nothing remembered.
pub spec fn Measure.cost(self, corner: Point, source: Point) -> F64 {
  opaque

  @cost_before(corner, source, @window, 0)
}

// The sum over a window's first `down` rows, and the first `across` cells of the next. Cells are
// indexed as in the claim of `Grid.get`, and the window is taken to be inside both grids.
spec fn Measure.cost_before(self, corner: Point, source: Point, down: Int, across: Int) -> F64 {
  decreases (max(down, 0), max(across, 0))

  if across <= 0 {
    return if down <= 0 { 0.0 } else { @cost_before(corner, source, down - 1, @window) }
  }

  before = @cost_before(corner, source, down, across - 1)
  at = (corner.y + down) * @target.width() + corner.x + across - 1
  from = (source.y + down) * @source.width() + source.x + across - 1
  (marks, ours, theirs) = (@target.marks.items, @target.values.items, @source.values.items)
  if not (0 <= at < marks.size and at < ours.size and 0 <= from < theirs.size) { return before }
  if marks[at] == :hole { return before }
  before + (known_distance(@distance, ours[at], theirs[from]) else 0.0)
}

// To a proof, this is none if the user's distance panics or never returns, and then so does the
// search.
fn known_distance<T: Owned>(take distance: fn(T, T) -> Distance, ours: T, theirs: T) -> F64? {
  distance(ours, theirs)
}

// The same sources and distance, for another target.
pub fn Matcher.with_target(self, target: Grid<T>) -> Matcher<T> { Matcher { ..self, target } }
