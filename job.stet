// All that stays the same while one grid's holes are filled.
import ./grid { Grid, Side }
import ./holes { Holes, are_among, are_holes_of, are_windows_of }
import ./matcher { Distance, Matcher }
import ./problem { Problem }
import ./sources { has_clear_window }

// How many passes each layer gets as a hole is closed, and how many rounds of refining follow.
pub data Effort { passes: Size, rounds: Size }

// The matcher's target is the grid as it was given, with its holes.
pub type Job<T: Owned> {
  pub readonly matcher: Matcher<T>,
  pub readonly holes: Holes,
  pub readonly effort: Effort,
}
  claim @holes.window == @matcher.sources.window
  claim are_holes_of(@holes.cells, @matcher.target.marks)
  claim are_windows_of(@holes.windows, @matcher.target.marks, @matcher.sources.window)
  claim are_among(@holes.layers, @holes.windows)

// The target has to have a hole.
pub fn Job.new(
  target: Grid<T>,
  source: Grid<T>,
  take distance: fn(T, T) -> Distance,
  window: Side,
  effort: Effort,
) -> Job<T> fails Problem {
  claim succeeds
    == (window <= target.width()
      and window <= target.height()
      and has_clear_window(source.marks, window))
  claim if succeeds {
    identical(result.matcher.target, target)
      and identical(result.matcher.source, source)
      and identical(result.matcher.distance, old distance)
      and result.matcher.sources.window == window
  }

  matcher = Matcher.new(target, source, distance, window, 0)
  holes = Holes.of(target.marks, window) else panic("there's nothing to fill")
  Job { matcher, holes, effort }
}

// Whether some hole is deep enough to be worth filling at half the size too.
pub fn Job.is_deep(self) -> Bool { @holes.layers.size > @matcher.sources.window / 2 + 1 }
