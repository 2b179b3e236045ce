// One pass of PatchMatch. Each window tries its neighbors' offsets, and then random sources.
import ./draws { pick_in }
import ./field { Field, Match, has_true_cost }
import ./geometry { Point, window_at }
import ./matcher { Matcher }

// The order in which a pass visits its windows. A good match can cross the whole grid in one pass,
// but only in that direction, so passes take turns.
pub type Direction = forward | backward

pub fn Direction.of_pass(index: Int) -> Direction {
  if index % 2 == 0 { :forward } else { :backward }
}

// Makes one pass over some matched windows, which are listed a row at a time. A window that has the
// same source as in `earlier` only gives it up for one that costs less.
pub fn make_pass<T: Owned>(
  edit field: Field,
  corners: [Point],
  direction: Direction,
  matcher: Matcher<T>,
  random: fn() -> u64,
  earlier: read Field? = none,
) {
  claim is_step_from(field, old field, matcher)
  claim if earlier is some(held) { holds_ties(field, old field, held) }

  for i in 0..corners.size {
    // Each step replaces one match by one that's no worse, and such steps add up to one.
    invariant is_step_from(field, old field, matcher)

    corner = corners[if direction == :forward { i } else { corners.size - 1 - i }]
    current = field.match_of(corner)
    found = best_candidate(field, corner, current, direction, matcher, random)
    is_held = earlier?.get(corner)?.source == current.source
    if found.cost < current.cost or not is_held { field.put(corner, found) }
  }
}

// The match that a pass would give one window, in place of `current`.
pub fn best_candidate<T: Owned>(
  field: Field,
  corner: Point,
  current: Match,
  direction: Direction,
  matcher: Matcher<T>,
  random: fn() -> u64,
) -> Match {
  claim may_replace(corner, result, current, matcher)

  spread = best_of_neighbors(field, corner, current, direction, matcher)
  best_of_random(corner, spread, matcher, random)
}

// Tries the offsets of the four neighbors' matches. The two that this pass has already visited win
// a tie, so that flat or repeating ground moves as one region, and not as specks.
fn best_of_neighbors<T: Owned>(
  field: Field,
  corner: Point,
  current: Match,
  direction: Direction,
  matcher: Matcher<T>,
) -> Match {
  claim may_replace(corner, result, current, matcher)

  ahead = if direction == :forward { 1 } else { -1 }
  var best = current
  for (x, y) in [(ahead, 0), (0, ahead), (-ahead, 0), (0, -ahead)] {
    step = Point { x, y }
    neighbor = field.get(corner.plus(step)) else continue
    best = better(corner, best, neighbor.source.minus(step), matcher, wins_tie: x + y != ahead)
  }

  best
}

// Tries one source from anywhere, and then sources around the best so far, at half the distance
// each time.
fn best_of_random<T: Owned>(
  corner: Point,
  current: Match,
  matcher: Matcher<T>,
  random: fn() -> u64,
) -> Match {
  claim may_replace(corner, result, current, matcher)

  if current.cost == 0.0 { return current }
  area = matcher.sources.area()
  var best = better(corner, current, matcher.sources.pick(random), matcher)
  var radius = max(area.width(), area.height()) / 2
  while radius >= 1 {
    near = window_at(best.source, 1).grown(radius).overlap(area)
    best = better(corner, best, pick_in(near, random), matcher)
    radius /= 2
  }

  best
}

// Returns the match to `source` if that's allowed and better than `best`, and otherwise `best`.
fn better<T: Owned>(
  corner: Point,
  best: Match,
  source: Point,
  matcher: Matcher<T>,
  wins_tie: Bool = false,
) -> Match {
  claim may_replace(corner, result, best, matcher)

  if source == best.source or not matcher.allows(corner, source) { return best }
  cost = matcher.cost_up_to(corner, source, best.cost)
  if cost < best.cost or (wins_tie and cost == best.cost) { Match { source, cost } } else { best }
}

// The claims are written in terms of these definitions, which are never compiled.

// A window keeps its match, or gets one that's allowed, truly measured and no worse.
spec fn may_replace<T: Owned>(corner: Point, now: Match, was: Match, matcher: Matcher<T>) -> Bool {
  now.cost <= was.cost
    and (identical(now, was)
      or (matcher.is_allowed(corner, now.source) and has_true_cost(corner, now, matcher)))
}

// The same windows are matched as before, and each by a match that may replace its old one.
pub spec fn is_step_from<T: Owned>(field: Field, before: Field, matcher: Matcher<T>) -> Bool {
  field.has_layout_of(before) and every corner: Point {
    match before.get(corner) {
      some(was) => field.get(corner) is some(now) and may_replace(corner, now, was, matcher)
      none => field.get(corner) is none
    }
  }
}

// Each window whose source in `before` was the one in `held` still has it, or one that costs less.
spec fn holds_ties(field: Field, before: Field, held: Field) -> Bool {
  every corner: Point {
    if before.get(corner) is some(was) and held.get(corner)?.source == was.source {
      field.get(corner) is some(now) and (now.source == was.source or now.cost < was.cost)
    }
  }
}
