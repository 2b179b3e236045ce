// All that stays the same while one grid's holes are filled.
import ./grid { Grid, Side }
import ./holes { Holes }
import ./matcher { Distance, Matcher }
import ./problem { Problem }

// How many passes each layer gets as a hole is closed, and how many rounds of refining follow.
pub data Effort { passes: Size, rounds: Size }

// The matcher's target is the grid as it was given, with its holes.
pub data Job<T: Owned> { matcher: Matcher<T>, holes: Holes, effort: Effort }

// The target has to have a hole.
pub fn Job.new(
  target: Grid<T>,
  source: Grid<T>,
  take distance: fn(T, T) -> Distance,
  window: Side,
  effort: Effort,
) -> Job<T> fails Problem {
  matcher = Matcher.new(target, source, distance, window, 0)
  holes = Holes.of(target.marks, window) else panic("there's nothing to fill")
  Job { matcher, holes, effort }
}
