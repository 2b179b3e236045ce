// A search for every window's match, on grids that stay as they are.
import ./field { Field, has_true_cost }
import ./geometry { Point, is_apart, is_in_window }
import ./grid { Grid, Side }
import ./matcher { Distance, Matcher }
import ./passes { Direction, is_step_from, make_pass }
import ./problem { Problem }
import ./sources { is_clear }
import ./windows { windows_where_all }

// It borrows its grids and keeps its distance, so nothing can change what a recorded cost means.
pub type Search<T: Owned> {
  matcher: Matcher<T>,
  corners: List<Point>,
  // The field that it started from. A window's "earlier source" is the one that its corner has
  // there.
  earlier: Field?,
  pub readonly field: Field,
  pub readonly passes_made: Size = 0,
}
  claim @field.window == @matcher.sources.window
  // Every match is allowed, and its recorded cost is its real one.
  claim every corner: Point {
    if @field.get(corner) is some(found) {
      @matcher.is_allowed(corner, found.source) and has_true_cost(corner, found, @matcher)
    }
  }
  // The windows that the regions leave out are just those that are all holes.
  claim every corner: Point {
    if @field.get(corner) is not none {
      @field.is_all_holes(corner) == is_all_holes(@matcher.target, corner, @field.window)
    }
  }
  // A window gives up its earlier source, if that's still allowed, only for one that costs less.
  claim is_at_earlier_or_cheaper_sources(@field, @earlier, @matcher)

// Gives each window of the target its source in `earlier` if that's allowed now, or else a guess.
internal fn Search.start(
  target: Grid<T>,
  source: Grid<T>,
  take distance: fn(T, T) -> Distance,
  random: fn() -> u64,
  window: Side,
  min_shift: Int,
  earlier: read Field?,
) -> Search<T> fails Problem {
  from target, source

  claim succeeds == can_match(target, source, window, min_shift)
  claim if succeeds { result.is_search_of(target, source, window, min_shift) }
  claim if succeeds { identical(result.distance(), old distance) }
  claim if succeeds { result.remembers(earlier) and result.is_at_earlier_sources() }

  matcher = Matcher.new(target, source, distance, window, min_shift)
  area = target.area().corners(window)
  all_holes = windows_where_all(target.marks, target.area(), window, mark => mark == :hole)
  var field = Field.unmatched(area, window, all_holes)
  corners = area.points()
  for done, corner in corners {
    invariant every i in 0..done { field.get(corners[i]) is not none }
    invariant every at: Point {
      if field.get(at) is some(found) {
        matcher.is_allowed(at, found.source) and has_true_cost(at, found, matcher)
      }
    }

    first = if earlier?.get(corner) is some(was) and matcher.allows(corner, was.source) {
      was.source
    } else {
      matcher.sources.pick_away_from(corner, min_shift, random)
        else fail :no_source_elsewhere(corner)
    }

    field.assign(corner, first, matcher)
  }

  Search { matcher, corners, earlier, field }
}

// Makes more passes. In each, every window tries its neighbors' offsets and then some random ones.
pub fn Search.improve(edit self, random: fn() -> u64, passes: Size = 1) {
  claim identical(@matcher, old @matcher) and identical(@earlier, old @earlier)
  claim is_step_from(@field, old @field, @matcher)
  claim passes > 0 or identical(@field, old @field)

  // No match gets worse, going by the cells themselves and not by the recorded costs.
  claim every corner: Point {
    if (old @field).get(corner) is some(was) {
      @field.get(corner) is some(now)
        and @matcher.exact_cost(corner, now.source) <= @matcher.exact_cost(corner, was.source)
    }
  }

  for _ in 0..passes {
    make_pass(edit @field, @corners, Direction.of_pass(@passes_made), @matcher, random, @earlier)
    @passes_made += 1
  }
}

// Whether the target has a window, and each of its windows has a source that's far enough away.
internal spec fn can_match<T: Owned>(
  target: Grid<T>,
  source: Grid<T>,
  window: Int,
  min_shift: Int,
) -> Bool {
  window <= target.width() and window <= target.height() and every corner: Point {
    if 0 <= corner.x <= target.width() - window and 0 <= corner.y <= target.height() - window {
      any from: Point {
        is_clear(source.marks, from, window) and is_apart(from, corner, min_shift)
      }
    }
  }
}

spec fn is_all_holes<T: Owned>(grid: Grid<T>, corner: Point, window: Int) -> Bool {
  every cell: Point {
    if is_in_window(cell, corner, window) { grid.mark_at(cell) == :hole }
  }
}

internal spec fn Search.distance(self) -> fn(T, T) -> Distance { @matcher.distance }

// Whether this is a search of these grids, in which exactly the target's windows have matches, and
// each source is clear and far enough away.
internal spec fn Search.is_search_of(
  self,
  target: Grid<T>,
  source: Grid<T>,
  window: Int,
  min_shift: Int,
) -> Bool {
  identical(@matcher.target, target)
    and identical(@matcher.source, source)
    and @matcher.min_shift == min_shift
    and @field.window == window
    and every corner: Point {
      is_inside =
        0 <= corner.x <= target.width() - window and 0 <= corner.y <= target.height() - window
      match @field.get(corner) {
        some(found) => is_inside
          and is_clear(source.marks, found.source, window)
          and is_apart(found.source, corner, min_shift)
        none => not is_inside
      }
    }
}

// Whether this is the search's earlier field, which the last of Search's claims then binds it to.
internal spec fn Search.remembers(self, earlier: read Field?) -> Bool {
  identical(@earlier, earlier)
}

// Whether each window is at its earlier source, wherever that's allowed now. That's how it starts.
internal spec fn Search.is_at_earlier_sources(self) -> Bool {
  every corner: Point {
    if @field.get(corner) is some(now)
        and @earlier?.get(corner) is some(was)
        and @matcher.is_allowed(corner, was.source) {
      now.source == was.source
    }
  }
}

// Whether each window is at its earlier source, wherever that's allowed now, or else at one that
// costs less than that would now. That's what stays true through the passes.
spec fn is_at_earlier_or_cheaper_sources<T: Owned>(
  field: Field,
  earlier: read Field?,
  matcher: Matcher<T>,
) -> Bool {
  every corner: Point {
    if field.get(corner) is some(now)
        and earlier?.get(corner) is some(was)
        and matcher.is_allowed(corner, was.source) {
      now.source == was.source or now.cost < matcher.exact_cost(corner, was.source)
    }
  }
}
