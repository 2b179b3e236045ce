// One source cell for each different value. The tile that closes a gap is often a rare one, which
// picking cells at random would miss.
import ./geometry { Point, corners_over }
import ./grid { Grid }
import ./matcher { Matcher }
import ./sources { below }

// A tile map takes one or two comparisons for each cell. Heights may all differ, so their list has
// to be cut short, and they lose little by that.
const comparisons_per_cell = 4
const spare_comparisons = 1_000_000

// Cells needn't have `==`, so two values count as the same if their distance is 0.
pub fn palette_of<T: Owned>(matcher: Matcher<T>) -> List<Point> {
  source = matcher.source
  sources = matcher.sources
  var palette = List<Point>()
  var comparisons_left = comparisons_per_cell * source.cells().size + spare_comparisons
  source.area().each_point(cell => {
    if comparisons_left <= 0 or source.marks.at(cell) != :known { return }
    value = source.values.at(cell)
    same = palette.find_last_where(other => {
      comparisons_left -= 1
      matcher.distance(value, source.values.at(other)) == 0.0
    })

    // The latest value goes last, since the next cell is likely to have it too.
    if same is some(at) {
      for i in at + 1..palette.size { palette.swap(i - 1, i) }
    } else if corners_over(cell, sources.window).any_point(corner => sources.has(corner)) {
      palette.push(cell)
    }
  })

  palette
}

// Visits a grid's known cells for as long as `visit` returns true. It starts on a random row, so a
// walk that's cut short favors no place.
pub fn walk_known_cells<T: Owned>(grid: Grid<T>, random: fn() -> u64, visit: fn(Point) -> Bool) {
  first = below(grid.height(), random)
  for row in first..first + grid.height() {
    y = row % grid.height()
    for x in 0..grid.width() {
      cell = Point { x, y }
      if grid.marks.at(cell) == :known and not visit(cell) { return }
    }
  }
}
