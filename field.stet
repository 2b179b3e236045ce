// The field of matches that a search or a fill gives its user.
import ./balance { Balance }
import ./geometry { Point, Rect, is_in_window }
import ./grid { Side }
import ./matcher { Distance, Matcher, Measure }
import ./plane { Plane }
import ./regions { Region, are_regions_of, regions_of }
import ./sources { Sources }

// `source` is the top left corner of the source window. `cost` is the sum of the distances from the
// window's cells, apart from its holes, to the source's.
pub data Match { source: Point, cost: Distance }

// A match for each window, which is named by its top left corner.
pub type Field {
  pub readonly window: Side,
  internal matches: Plane<Match?>,
  // Which windows are all holes. A fill's field is about the filled grid, so it has none.
  internal all_holes: Plane<Bool>?,
}

internal fn Field.unmatched(
  area: Rect,
  window: Side,
  take all_holes: Plane<Bool>? = none,
) -> Field {
  claim result.window == window and result.area() == area
  claim identical(result.all_holes, old all_holes)
  claim every corner: Point { result.get(corner) is none }

  Field { window, matches: Plane<Match?>.filled(area, none), all_holes }
}

// A rectangle that has the corner of every matched window.
pub fn Field.area(self) -> Rect { @matches.area }

// The match of the window that has this top left corner, or none if the field has no such window.
pub fn Field.get(self, corner: Point) -> Match? {
  if @area().has(corner) { @matches.at(corner) } else { none }
}

// The match of a window that's known to have one.
internal fn Field.match_of(self, corner: Point) -> Match {
  claim identical(@get(corner), some(result))

  @get(corner) else panic("a window was relied on before it had a match")
}

// How far a window's source is from it.
pub fn Field.offset(self, corner: Point) -> Point? { (try @get(corner)).source.minus(corner) }

// Whether a window is all holes. It shows nothing, so its match says nothing of how the ground
// moved.
internal fn Field.is_all_holes(self, corner: Point) -> Bool {
  @all_holes is some(plane) and plane.area.has(corner) and plane.at(corner)
}

// The sum of all the matches' costs.
pub fn Field.total_cost(self) -> Distance {
  var total = 0.0
  for slot in @matches.items {
    if slot is some(found) { total += found.cost }
  }

  total
}

// Whether some windows' matches cost less here than in another field.
internal fn Field.is_better_than(self, other: Field, corners: [Point]) -> Bool {
  var balance = Balance.new()
  for corner in corners {
    balance.weigh(@match_of(corner).cost, other.match_of(corner).cost)
  }

  balance.is_ours_lower()
}

// The regions that moved together, largest first. Each matched window is in exactly one, unless
// it's a search's window that's all holes, which is in none.
pub fn Field.regions(self) -> List<Region> {
  claim are_regions_of(result, self)

  regions_of(self)
}

// Matches a window to a source and records the cost, whatever match it had before.
internal fn Field.assign<T: Owned>(edit self, corner: Point, source: Point, matcher: Matcher<T>) {
  claim @get(corner) is some(found)
    and found.source == source
    and has_true_cost(corner, found, matcher)
  claim @differs_only_at(corner, old self)

  @put(corner, Match { source, cost: matcher.cost(corner, source) })
}

internal fn Field.put(edit self, corner: Point, found: Match) {
  claim identical(@get(corner), some(found)) and @differs_only_at(corner, old self)

  @matches.set(corner, found)
}

// The claims are written in terms of these definitions, which are never compiled.

internal spec fn has_true_cost<T: Owned>(corner: Point, found: Match, matcher: Matcher<T>) -> Bool {
  identical(found.cost, matcher.exact_cost(corner, found.source))
}

internal spec fn Field.has_costs_by<T: Owned>(self, measure: Measure<T>) -> Bool {
  opaque

  every corner: Point {
    if @get(corner) is some(found) { identical(found.cost, measure.cost(corner, found.source)) }
  }
}

// The prover is slow to see this for itself, where two measures are built in different ways.
internal proof fn same_costs<T: Owned>(field: Field, a: Measure<T>, b: Measure<T>) {
  require identical(a, b), field.has_costs_by(a)
  claim field.has_costs_by(b)
}

internal spec fn Field.uses_only(self, sources: Sources) -> Bool {
  @window == sources.window and every corner: Point {
    if @get(corner) is some(found) { sources.has(found.source) }
  }
}

internal spec fn Field.is_within(self, corners: [Point]) -> Bool {
  every corner: Point {
    if @get(corner) is not none { corners.has(corner) }
  }
}

// Whether some window covers the cell, and its match has `origin` at the same place.
internal spec fn Field.leads_to(self, cell: Point, origin: Point) -> Bool {
  any corner: Point {
    is_in_window(cell, corner, @window)
      and @get(corner) is some(found)
      and origin.x - found.source.x == cell.x - corner.x
      and origin.y - found.source.y == cell.y - corner.y
  }
}

// The same windows are matched to the same sources, whatever their costs.
internal spec fn Field.has_sources_of(self, other: Field) -> Bool {
  @window == other.window
    and every corner: Point { @get(corner)?.source == other.get(corner)?.source }
}

internal spec fn Field.differs_only_at(self, corner: Point, before: Field) -> Bool {
  @has_layout_of(before)
    and every other: Point { other == corner or identical(@get(other), before.get(other)) }
}

// Nothing differs but the matches.
internal spec fn Field.has_layout_of(self, other: Field) -> Bool {
  @window == other.window and @area() == other.area() and identical(@all_holes, other.all_holes)
}
