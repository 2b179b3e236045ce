// Fills holes in small things that lie in a large, empty map, so that every good match is near the
// hole.
import patchmatch { Grid, Point, Rect, Side, fill }
import random
import ./seeds { check_seeds }
import /fixtures/distances { differ }

// Panics unless at least 18 of seeds 1 to 20 give back the map exactly.
fn check(map: Grid<Int>, hole: Rect, window: Side = 7) {
  var grid = copy map
  grid.erase(hole)
  check_seeds("{hole} in {map.width()} by {map.height()}", 18, seed => {
    var rng = random.new(seed)
    fill(grid, differ, () => rng.next(), window).grid.cells() == map.cells()
  })
}

fn map_of(width: Int, height: Int, is_line: fn(Point) -> Bool) -> Grid<Int> {
  Grid.filled_by(width, height, at => if is_line(at) { 1 } else { 0 })
}

fn check_road(width: Int, height: Int) {
  map = map_of(width, height, at => Rect.sized(20, 120, 200, 1).has(at))
  check(map, Rect.sized(120, 120, 1, 1))
  check(map, Rect.sized(120, 119, 3, 3))
  check(map, Rect.sized(120, 115, 10, 10))
}

fn check_other_lines() {
  down = map_of(4000, 3000, at => Rect.sized(3700, 2700, 1, 200).has(at))
  check(down, Rect.sized(3700, 2800, 1, 1))
  slanting = map_of(4000, 3000, at => at.x - at.y == 1000 and 2700 <= at.y < 2900)
  check(slanting, Rect.sized(3800, 2800, 1, 1))
  (yard, inside) = (Rect.sized(3700, 2700, 40, 31), Rect.sized(3701, 2701, 38, 29))
  check(map_of(4000, 3000, at => yard.has(at) and not inside.has(at)), Rect.sized(3720, 2700, 1, 1))
}

// Squares that are larger than the window need the smaller grids, whose targets are cut out of the
// map, and so have other positions than their sources.
fn check_tartan(square: Side) {
  cloth = Rect.sized(3712, 2704, 8 * square, 8 * square)
  map = Grid.filled_by(4000, 3000, at => {
    if cloth.has(at) { 1 + at.x / square % 2 + 2 * (at.y / square % 2) } else { 0 }
  })

  inset = 5 * square / 2
  check(map, Rect.sized(cloth.left + inset, cloth.top + inset, 3 * square, 3 * square), window: 3)
}

fn main() {
  check_road(1000, 1000)
  check_road(4000, 3000)
  check_other_lines()
  check_tartan(4)
  check_tartan(8)
}
