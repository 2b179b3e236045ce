// One source cell for each kind of tile. The tile that closes a gap is often a rare one, which
// picking cells at random would miss.
import ./draws { below }
import ./geometry { Point, corners_over }
import ./grid { Grid }
import ./joins { Rule, joins_of }
import ./matcher { Matcher }

// A tile map takes one or two comparisons for each cell. Heights may all differ, so their list has
// to be cut short, and they lose little by that.
const comparisons_per_cell = 4
const spare_comparisons = 1_000_000

// One of these calls the rule about four times, which would take too long on a huge grid.
const max_comparisons_by_rule = 4_500_000

// Cells needn't have `==`, so they're told apart by their distance, and then by the rule.
pub fn palette_of<T: Owned>(
  matcher: Matcher<T>,
  rule: Rule<T>,
  random: fn() -> u64,
) -> List<Point> {
  source = matcher.source
  limit = comparisons_per_cell * source.cells().size + spare_comparisons
  var palette = List<Point>()
  add_unlike(edit palette, matcher, limit, random, (cell, listed) => {
    matcher.distance(source.values.at(cell), source.values.at(listed)) == 0.0
  })

  add_unlike(edit palette, matcher, min(limit, max_comparisons_by_rule), random, (cell, listed) => {
    can_replace(source.values.at(listed), cell, source, rule)
  })

  palette
}

// Whether a value would fit all the neighbors that a cell's own value fits.
fn can_replace<T: Owned>(value: T, cell: Point, grid: Grid<T>, rule: Rule<T>) -> Bool {
  joins_of(cell).all(join => {
    rule.allows_at(cell, value, join, grid)
      or not rule.allows_at(cell, grid.values.at(cell), join, grid)
  })
}

// Adds each cell of a source window that's like none in the palette, within `limit` comparisons.
fn add_unlike<T: Owned>(
  edit palette: List<Point>,
  matcher: Matcher<T>,
  limit: Int,
  random: fn() -> u64,
  is_like: fn(Point, Point) -> Bool,
) {
  sources = matcher.sources

  // A cell is likeliest to be of the kind that followed the latest kind last time, and then of a
  // recent one. A kind is a place in the palette.
  var recent = List.filled_by(palette.size, kind => kind), followers = copy recent
  var latest: Int? = none, comparisons = 0
  walk_known_cells(matcher.source, random, cell => {
    comparisons += 1
    if latest is some(before) and is_like(cell, palette[followers[before]]) {
      latest = followers[before]
      return comparisons < limit
    }

    found = recent.find_last_where(kind => is_like(cell, palette[kind]))
    comparisons += recent.size - (found else 0)
    kind = if found is some(at) { recent.remove(at) } else { palette.size }
    if found is none {
      is_copyable = corners_over(cell, sources.window).any_point(corner => sources.has(corner))
      if not is_copyable { return comparisons < limit }
      palette.push(cell)
      followers.push(kind)
    }

    recent.push(kind)
    if latest is some(before) { followers[before] = kind }
    latest = kind
    comparisons < limit
  })
}

// Visits a grid's known cells for as long as `visit` returns true. It starts on a random row, so a
// walk that's cut short favors no place.
pub fn walk_known_cells<T: Owned>(grid: Grid<T>, random: fn() -> u64, visit: fn(Point) -> Bool) {
  first = below(grid.height(), random)
  for row in first..first + grid.height() {
    y = row % grid.height()
    for x in 0..grid.width() {
      cell = Point { x, y }
      if grid.marks.at(cell) == :known and not visit(cell) { return }
    }
  }
}
