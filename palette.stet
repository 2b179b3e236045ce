// A list of source cells, with one for each kind of tile. The tile that closes a gap is often a
// rare one, which picking cells at random would miss. In this order, it holds:
// 1. One cell of each kind that the distance tells apart.
// 2. The cells that none of those could stand in for, by the rule for joins.
// 3. The cells that mending has since had to look for in the source.
//
// Each lies in some source window. The first two parts are cut short in a source with many kinds,
// and cells needn't have `==`, so the palette is never known to be complete.
import ./draws { below }
import ./geometry { Point }
import ./grid { Grid }
import ./joins { Rule, joins_of }
import ./kinds { Kinds }
import ./matcher { Matcher }
import ./scan { Budget, walk_known_cells }

// A tile map takes one or two comparisons for each cell. Heights may all differ, so their list has
// to be cut short, and they lose little by that.
const comparisons_per_cell = 4
const spare_comparisons = 1_000_000

// One of these calls the rule about four times, which would take too long on a huge grid.
const max_comparisons_by_rule = 4_500_000

pub type Palette { pub readonly cells: List<Point> }

pub fn Palette.of<T: Owned>(matcher: Matcher<T>, rule: Rule<T>, random: fn() -> u64) -> Palette {
  source = matcher.source
  limit = comparisons_per_cell * source.cells().size + spare_comparisons
  var palette = Palette { cells: [] }
  palette.add_unlike(matcher, limit, random, (cell, listed) => {
    matcher.distance(source.values.at(cell), source.values.at(listed)) == 0.0
  })

  palette.add_unlike(matcher, min(limit, max_comparisons_by_rule), random, (cell, listed) => {
    can_replace(source.values.at(listed), cell, source, rule)
  })

  palette
}

// Adds a cell that one hole needed, since others are likely to need it too.
pub fn Palette.add_found(edit self, cell: Point) { @cells.push(cell) }

// Up to `count` of the cells, in order from a random one.
pub fn Palette.sample(self, count: Size, random: fn() -> u64) -> List<Point> {
  start = below(@cells.size, random)
  List.filled_by(min(count, @cells.size), i => @cells[(start + i) % @cells.size])
}

// Whether a value would fit all the neighbors that a cell's own value fits. It's inline since
// it runs for each cell of a source.
inline fn can_replace<T: Owned>(value: T, cell: Point, grid: Grid<T>, rule: Rule<T>) -> Bool {
  joins_of(cell).all(join => {
    rule.allows_at(cell, value, join, grid)
      or not rule.allows_at(cell, grid.values.at(cell), join, grid)
  })
}

// Adds each cell of a source window that's like none in the palette, within `limit` comparisons.
fn Palette.add_unlike<T: Owned>(
  edit self,
  matcher: Matcher<T>,
  limit: Int,
  random: fn() -> u64,
  is_like: fn(Point, Point) -> Bool,
) {
  // A kind's number is its place in the palette.
  var kinds = Kinds.new(@cells.size), comparisons = Budget { left: limit }
  walk_known_cells(matcher.source, random, cell => {
    is_listed = kinds.recognize(edit comparisons, kind => is_like(cell, @cells[kind]))
    if not is_listed and matcher.sources.covers(cell) {
      kinds.add()
      @cells.push(cell)
    }

    not comparisons.is_spent()
  })
}
