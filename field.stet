// The field of matches, and the PatchMatch steps that make it better.
import ./balance { Balance }
import ./draws { pick_in }
import ./geometry { Point, Rect, is_in_window, window_at }
import ./grid { Side }
import ./matcher { Distance, Matcher, Measure }
import ./plane { Plane }
import ./regions { Region, are_regions_of, regions_of }
import ./sources { Sources }

// `source` is the top left corner of the source window. `cost` is the sum of the distances from the
// window's cells, apart from its holes, to the source's.
pub data Match { source: Point, cost: Distance }

// A match for each window, which is named by its top left corner.
pub type Field {
  pub readonly window: Side,
  internal matches: Plane<Match?>,
  // Which windows are all holes. A fill's field is about the filled grid, so it has none.
  internal all_holes: Plane<Bool>?,
}

internal fn Field.unmatched(
  area: Rect,
  window: Side,
  take all_holes: Plane<Bool>? = none,
) -> Field {
  claim result.window == window and result.area() == area
  claim identical(result.all_holes, old all_holes)
  claim every corner: Point { result.get(corner) is none }

  Field { window, matches: Plane<Match?>.filled(area, none), all_holes }
}

// A rectangle that has the corner of every matched window.
pub fn Field.area(self) -> Rect { @matches.area }

// The match of the window that has this top left corner, or none if the field has no such window.
pub fn Field.get(self, corner: Point) -> Match? {
  if @area().has(corner) { @matches.at(corner) } else { none }
}

// The match of a window that's known to have one.
internal fn Field.match_of(self, corner: Point) -> Match {
  claim identical(@get(corner), some(result))

  @get(corner) else panic("a window was relied on before it had a match")
}

// How far a window's source is from it.
pub fn Field.offset(self, corner: Point) -> Point? { (try @get(corner)).source.minus(corner) }

// Whether a window is all holes. It shows nothing, so its match says nothing of how the ground
// moved.
internal fn Field.is_blank(self, corner: Point) -> Bool {
  @all_holes is some(plane) and plane.area.has(corner) and plane.at(corner)
}

// The sum of all the matches' costs.
pub fn Field.total_cost(self) -> Distance {
  var total = 0.0
  for slot in @matches.items {
    if slot is some(found) { total += found.cost }
  }

  total
}

// Whether some windows' matches cost less here than in another field.
internal fn Field.is_better_than(self, other: Field, corners: [Point]) -> Bool {
  var balance = Balance.new()
  for corner in corners {
    balance.weigh(@match_of(corner).cost, other.match_of(corner).cost)
  }

  balance.is_ours_lower()
}

// The regions that moved together, largest first. Each matched window is in exactly one, unless
// it's a search's window that's all holes, which is in none.
pub fn Field.regions(self) -> List<Region> {
  claim are_regions_of(result, self)

  regions_of(self)
}

// Matches a window to a source and records the cost, whatever match it had before.
internal fn Field.assign<T: Owned>(edit self, corner: Point, source: Point, matcher: Matcher<T>) {
  claim @get(corner) is some(found)
    and found.source == source
    and has_true_cost(corner, found, matcher)
  claim @differs_only_at(corner, old self)

  @put(corner, Match { source, cost: matcher.cost(corner, source) })
}

internal fn Field.put(edit self, corner: Point, found: Match) {
  claim identical(@get(corner), some(found)) and @differs_only_at(corner, old self)

  @matches.set(corner, found)
}

// The order in which a pass visits its windows. A good match can cross the whole grid in one pass,
// but only in that direction, so passes take turns.
internal type Direction = forward | backward

internal fn Direction.of_pass(index: Int) -> Direction {
  if index % 2 == 0 { :forward } else { :backward }
}

// Makes one pass over some matched windows, which are listed a row at a time. A window that has the
// same source as in `earlier` only gives it up for one that costs less.
internal fn Field.pass<T: Owned>(
  edit self,
  corners: [Point],
  direction: Direction,
  matcher: Matcher<T>,
  random: fn() -> u64,
  earlier: read Field? = none,
) {
  claim @is_step_from(old self, matcher)
  claim if earlier is some(held) { @holds_ties(old self, held) }

  for i in 0..corners.size {
    // Each step replaces one match by one that's no worse, and such steps add up to one.
    invariant @is_step_from(old self, matcher)

    corner = corners[if direction == :forward { i } else { corners.size - 1 - i }]
    current = @match_of(corner)
    found = @improved(corner, current, direction, matcher, random)
    is_held = earlier?.get(corner)?.source == current.source
    if found.cost < current.cost or not is_held { @put(corner, found) }
  }
}

// The match that a pass would give one window, in place of `current`.
internal fn Field.improved<T: Owned>(
  self,
  corner: Point,
  current: Match,
  direction: Direction,
  matcher: Matcher<T>,
  random: fn() -> u64,
) -> Match {
  claim may_replace(corner, result, current, matcher)

  spread = @best_of_neighbors(corner, current, direction, matcher)
  best_of_random(corner, spread, matcher, random)
}

// Tries the offsets of the four neighbors' matches. The two that this pass has already visited win
// a tie, so that flat or repeating ground moves as one region, and not as specks.
fn Field.best_of_neighbors<T: Owned>(
  self,
  corner: Point,
  current: Match,
  direction: Direction,
  matcher: Matcher<T>,
) -> Match {
  claim may_replace(corner, result, current, matcher)

  ahead = if direction == :forward { 1 } else { -1 }
  var best = current
  for (x, y) in [(ahead, 0), (0, ahead), (-ahead, 0), (0, -ahead)] {
    step = Point { x, y }
    neighbor = @get(corner.plus(step)) else continue
    best = better(corner, best, neighbor.source.minus(step), matcher, wins_tie: x + y != ahead)
  }

  best
}

// Tries one source from anywhere, and then sources around the best so far, at half the distance
// each time.
fn best_of_random<T: Owned>(
  corner: Point,
  current: Match,
  matcher: Matcher<T>,
  random: fn() -> u64,
) -> Match {
  claim may_replace(corner, result, current, matcher)

  if current.cost == 0.0 { return current }
  area = matcher.sources.area()
  var best = better(corner, current, matcher.sources.pick(random), matcher)
  var radius = max(area.width(), area.height()) / 2
  while radius >= 1 {
    near = window_at(best.source, 1).grown(radius).overlap(area)
    best = better(corner, best, pick_in(near, random), matcher)
    radius /= 2
  }

  best
}

// Returns the match to `source` if that's allowed and better than `best`, and otherwise `best`.
fn better<T: Owned>(
  corner: Point,
  best: Match,
  source: Point,
  matcher: Matcher<T>,
  wins_tie: Bool = false,
) -> Match {
  claim may_replace(corner, result, best, matcher)

  if source == best.source or not matcher.allows(corner, source) { return best }
  cost = matcher.cost_up_to(corner, source, best.cost)
  if cost < best.cost or (wins_tie and cost == best.cost) { Match { source, cost } } else { best }
}

// The claims are written in terms of these definitions, which are never compiled.

internal spec fn has_true_cost<T: Owned>(corner: Point, found: Match, matcher: Matcher<T>) -> Bool {
  identical(found.cost, matcher.exact_cost(corner, found.source))
}

internal spec fn Field.has_costs_by<T: Owned>(self, measure: Measure<T>) -> Bool {
  opaque

  every corner: Point {
    if @get(corner) is some(found) { identical(found.cost, measure.cost(corner, found.source)) }
  }
}

// The prover is slow to see this for itself, where two measures are built in different ways.
internal proof fn same_costs<T: Owned>(field: Field, a: Measure<T>, b: Measure<T>) {
  require identical(a, b), field.has_costs_by(a)
  claim field.has_costs_by(b)
}

internal spec fn Field.uses_only(self, sources: Sources) -> Bool {
  @window == sources.window and every corner: Point {
    if @get(corner) is some(found) { sources.has(found.source) }
  }
}

internal spec fn Field.is_within(self, corners: [Point]) -> Bool {
  every corner: Point {
    if @get(corner) is not none { corners.has(corner) }
  }
}

// Whether some window covers the cell, and its match has `origin` at the same place.
internal spec fn Field.leads_to(self, cell: Point, origin: Point) -> Bool {
  any corner: Point {
    is_in_window(cell, corner, @window)
      and @get(corner) is some(found)
      and origin.x - found.source.x == cell.x - corner.x
      and origin.y - found.source.y == cell.y - corner.y
  }
}

// The same windows are matched to the same sources, whatever their costs.
internal spec fn Field.has_sources_of(self, other: Field) -> Bool {
  @window == other.window
    and every corner: Point { @get(corner)?.source == other.get(corner)?.source }
}

// A window keeps its match, or gets one that's allowed, truly measured and no worse.
spec fn may_replace<T: Owned>(corner: Point, now: Match, was: Match, matcher: Matcher<T>) -> Bool {
  now.cost <= was.cost
    and (identical(now, was)
      or (matcher.is_allowed(corner, now.source) and has_true_cost(corner, now, matcher)))
}

// The same windows are matched as before, and each by a match that may replace its old one.
internal spec fn Field.is_step_from<T: Owned>(self, before: Field, matcher: Matcher<T>) -> Bool {
  @has_layout_of(before) and every corner: Point {
    match before.get(corner) {
      some(was) => @get(corner) is some(now) and may_replace(corner, now, was, matcher)
      none => @get(corner) is none
    }
  }
}

// Each window whose source in `before` was the one in `held` still has it, or one that costs less.
spec fn Field.holds_ties(self, before: Field, held: Field) -> Bool {
  every corner: Point {
    if before.get(corner) is some(was) and held.get(corner)?.source == was.source {
      @get(corner) is some(now) and (now.source == was.source or now.cost < was.cost)
    }
  }
}

internal spec fn Field.differs_only_at(self, corner: Point, before: Field) -> Bool {
  @has_layout_of(before)
    and every other: Point { other == corner or identical(@get(other), before.get(other)) }
}

// Nothing differs but the matches.
spec fn Field.has_layout_of(self, other: Field) -> Bool {
  @window == other.window and @area() == other.area() and identical(@all_holes, other.all_holes)
}
