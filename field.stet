// The field of matches, and the PatchMatch steps that make it better.
import ./geometry { Point, Rect }
import ./grid { Side }
import ./matcher { Distance, Matcher }
import ./plane { Plane }

// `source` is the top left corner of the source window. `cost` is the sum of the distances from the
// window's cells, apart from its holes, to the source's.
pub data Match { source: Point, cost: Distance }

// A match for each window, which is named by its top left corner.
pub type Field { pub readonly window: Side, internal matches: Plane<Match?> }

internal fn Field.unmatched(area: Rect, window: Side) -> Field {
  Field { window, matches: Plane<Match?>.filled(area, none) }
}

// A rectangle that has the corner of every matched window.
pub fn Field.area(self) -> Rect { @matches.area }

// The match of the window that has this top left corner, or none if the field has no such window.
pub fn Field.get(self, corner: Point) -> Match? {
  if @area().has(corner) { @matches.at(corner) } else { none }
}

// Matches a window to a source and records the cost, whatever match it had before.
internal fn Field.assign<T: Owned>(edit self, corner: Point, source: Point, matcher: Matcher<T>) {
  @matches.set(corner, Match { source, cost: matcher.cost(corner, source) })
}
