// One pass of PatchMatch. Each window tries its neighbors' offsets, and then random sources.
import ./draws { pick_in }
import ./field { Field, Match, has_true_cost }
import ./geometry { Point, window_at }
import ./matcher { Matcher }
import ./ties { Rival }

// The order in which a pass visits its windows. A good match can cross the whole grid in one pass,
// but only in that direction, so passes take turns.
pub type Direction = forward | backward

pub fn Direction.of_pass(index: Int) -> Direction {
  if index % 2 == 0 { :forward } else { :backward }
}

// Makes one pass over some matched windows, which are listed a row at a time. A window that's at
// its source in the `earlier` field only gives that up for one that costs less.
pub fn make_pass<T: Owned>(
  edit field: Field,
  corners: [Point],
  direction: Direction,
  matcher: Matcher<T>,
  random: fn() -> u64,
  earlier: read Field? = none,
) {
  claim is_step_from(field, old field, matcher)
  claim no_tie_dislodges(earlier, field, old field)

  for i in 0..corners.size {
    // Each step replaces one match by one that's no worse, and such steps add up to one.
    invariant is_step_from(field, old field, matcher)

    corner = corners[if direction == :forward { i } else { corners.size - 1 - i }]
    current = field.match_of(corner)
    candidate = best_candidate(field, corner, current, direction, matcher, random)
    if Rival.of_move(corner, current, earlier).beats(candidate.cost, current.cost) {
      field.put(corner, candidate)
    }
  }
}

// The best match that one window finds in its turn, which may be `current` itself.
pub fn best_candidate<T: Owned>(
  field: Field,
  corner: Point,
  current: Match,
  direction: Direction,
  matcher: Matcher<T>,
  random: fn() -> u64,
) -> Match {
  claim may_replace(corner, result, current, matcher)

  spread = best_of_neighbors(field, corner, current, direction, matcher)
  best_of_random(corner, spread, matcher, random)
}

// Tries the offsets of the four neighbors' matches, ending with the two that have been visited.
fn best_of_neighbors<T: Owned>(
  field: Field,
  corner: Point,
  current: Match,
  direction: Direction,
  matcher: Matcher<T>,
) -> Match {
  claim may_replace(corner, result, current, matcher)

  ahead = if direction == :forward { 1 } else { -1 }
  var best = current
  for (x, y) in [(ahead, 0), (0, ahead), (-ahead, 0), (0, -ahead)] {
    step = Point { x, y }
    neighbor = field.get(corner.plus(step)) else continue
    rival = if x + y == ahead { Rival.unvisited_neighbor } else { :visited_neighbor }
    best = better(corner, best, neighbor.source.minus(step), rival, matcher)
  }

  best
}

// Tries one source from anywhere, and then sources around the best so far, at half the distance
// each time.
fn best_of_random<T: Owned>(
  corner: Point,
  current: Match,
  matcher: Matcher<T>,
  random: fn() -> u64,
) -> Match {
  claim may_replace(corner, result, current, matcher)

  if current.cost == 0.0 { return current }
  area = matcher.sources.area()
  var best = better(corner, current, matcher.sources.pick(random), :random_try, matcher)
  var radius = max(area.width(), area.height()) / 2
  while radius >= 1 {
    near = window_at(best.source, 1).grown(radius).overlap(area)
    best = better(corner, best, pick_in(near, random), :random_try, matcher)
    radius /= 2
  }

  best
}

// Returns the match to `source` if that's allowed and beats `best`, and otherwise `best`. It's
// inline since most tries end at its first line, and calls cost a search up to 15% more work.
inline fn better<T: Owned>(
  corner: Point,
  best: Match,
  source: Point,
  rival: Rival,
  matcher: Matcher<T>,
) -> Match {
  claim may_replace(corner, result, best, matcher)

  if source == best.source or not matcher.allows(corner, source) { return best }
  cost = matcher.cost_up_to(corner, source, best.cost)
  if rival.beats(cost, best.cost) { Match { source, cost } } else { best }
}

// The claims are written in terms of these definitions, which are never compiled.

// A window keeps its match, or gets one that's allowed, truly measured and no worse.
spec fn may_replace<T: Owned>(corner: Point, now: Match, was: Match, matcher: Matcher<T>) -> Bool {
  now.cost <= was.cost
    and (identical(now, was)
      or (matcher.is_allowed(corner, now.source) and has_true_cost(corner, now, matcher)))
}

// The same windows are matched as before, and each by a match that may replace its old one.
pub spec fn is_step_from<T: Owned>(field: Field, before: Field, matcher: Matcher<T>) -> Bool {
  field.has_layout_of(before) and every corner: Point {
    match before.get(corner) {
      some(was) => field.get(corner) is some(now) and may_replace(corner, now, was, matcher)
      none => field.get(corner) is none
    }
  }
}

// Whether each window that was at its earlier source in `before` still is, or has a cheaper one.
spec fn no_tie_dislodges(earlier: read Field?, field: Field, before: Field) -> Bool {
  every corner: Point {
    if before.get(corner) is some(was) and earlier?.get(corner)?.source == was.source {
      field.get(corner) is some(now) and (now.source == was.source or now.cost < was.cost)
    }
  }
}
