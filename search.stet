// A search for every window's match, on grids that stay as they are.
import ./field { Direction, Field }
import ./geometry { Point }
import ./grid { Grid, Side }
import ./matcher { Distance, Matcher }
import ./problem { Problem }

// It borrows its grids and keeps its distance, so nothing can change what a recorded cost means.
pub type Search<T: Owned> {
  matcher: Matcher<T>,
  corners: List<Point>,
  pub readonly field: Field,
  pub readonly passes_made: Size = 0,
}

// Guesses a source for every window of the target.
internal fn Search.guess(
  target: Grid<T>,
  source: Grid<T>,
  take distance: fn(T, T) -> Distance,
  random: fn() -> u64,
  window: Side,
  min_shift: Int,
) -> Search<T> fails Problem {
  matcher = Matcher.new(target, source, distance, window, min_shift)
  area = target.area().corners(window)
  var field = Field.unmatched(area, window)
  corners = area.points()
  for corner in corners {
    guess = matcher.sources.pick_away_from(corner, min_shift, random)
      else fail :no_source_elsewhere(corner)

    field.assign(corner, guess, matcher)
  }

  Search { matcher, corners, field }
}

// Makes more passes. In each, every window tries its neighbors' offsets and then some random ones.
pub fn Search.improve(edit self, random: fn() -> u64, passes: Size = 1) {
  for _ in 0..passes {
    @field.pass(@corners, Direction.of_pass(@passes_made), @matcher, random)
    @passes_made += 1
  }
}
