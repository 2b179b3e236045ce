// Says which matches are allowed between two grids, and what each one costs.
import ./geometry { Point }
import ./grid { Grid, Side }
import ./problem { Problem }
import ./sources { Sources }

// How unlike two cells or two windows are. It can be infinite, but not negative or NaN, since the
// search stops adding up a window as soon as the sum is too high.
pub type Distance = F64 where it >= 0.0

// A match has to be at least `min_shift` steps from its window, so 0 allows any.
pub data Matcher<T: Owned> {
  target: read Grid<T>,
  source: read Grid<T>,
  sources: Frozen<Sources>,
  distance: fn(T, T) -> Distance,
  min_shift: Int = 0,
}

pub fn Matcher.new(
  target: Grid<T>,
  source: Grid<T>,
  take distance: fn(T, T) -> Distance,
  window: Side,
  min_shift: Int,
) -> Matcher<T> fails Problem {
  if not target.fits(window) { fail :window_too_large }
  sources = Sources.of(source.marks, window) else fail :no_source
  Matcher { target, source, sources: Frozen.of(sources), distance, min_shift }
}

pub fn Matcher.allows(self, corner: Point, source: Point) -> Bool {
  @sources.has(source) and source.steps_to(corner) >= @min_shift
}

// The sum of the distances from a target window's cells, apart from its holes, to a source
// window's.
pub fn Matcher.cost(self, corner: Point, source: Point) -> Distance {
  @cost_up_to(corner, source, F64.infinity())
}

// Returns the cost if it's at most `limit`, and otherwise some number above `limit`.
pub fn Matcher.cost_up_to(self, corner: Point, source: Point, limit: Distance) -> Distance {
  window = @sources.window
  var total = 0.0
  var at = corner.y * @target.width() + corner.x, from = source.y * @source.width() + source.x
  for _ in 0..window {
    marks = @target.marks.items[at..at + window]
    ours = @target.values.items[at..at + window]
    theirs = @source.values.items[from..from + window]
    for across in 0..window {
      if marks[across] != :hole { total += @distance(ours[across], theirs[across]) }
    }

    if total > limit { break }
    at += @target.width()
    from += @source.width()
  }

  total
}

// The same sources and distance, for another target.
pub fn Matcher.with_target(self, target: Grid<T>) -> Matcher<T> { Matcher { ..self, target } }
