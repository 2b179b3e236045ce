// Fills a deep hole in maps of thin roads, at full size, and counts the seeds that mend each one.
import patchmatch { Grid, Rect, fill }
import random
import ./seeds { check_seeds }
import /fixtures/distances { differ }

// Panics unless at least 17 of seeds 1 to 20 give back the map exactly.
fn check(title: Str, map: Grid<Int>, hole: Rect) {
  var grid = copy map
  grid.erase(hole)
  check_seeds(title, 17, seed => {
    var rng = random.new(seed)
    fill(grid, differ, () => rng.next()).grid.cells() == map.cells()
  })
}

const layouts: List<List<Int>> = [[68], [69], [70], [71], [57, 85], [57, 84], [56, 87]]

fn main() {
  for roads in layouts {
    across = Grid.filled_by(200, 140, at => if roads.has(at.y) { 1 } else { 0 })
    check("roads on rows {roads}", across, Rect.sized(60, 30, 80, 80))
    down = Grid.filled_by(140, 200, at => if roads.has(at.x) { 1 } else { 0 })
    check("roads on columns {roads}", down, Rect.sized(30, 60, 80, 80))
  }
}
