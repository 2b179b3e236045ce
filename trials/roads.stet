// Fills a deep hole in maps of thin roads, at full size, and counts the seeds that mend each one.
import patchmatch { Grid, Rect, fill }
import random
import /fixtures/distances { differ }

// Whether at least 17 of seeds 1 to 20 give back the map exactly.
fn is_mended(map: Grid<Int>, hole: Rect) -> Bool {
  var grid = copy map, mended = 0
  grid.erase(hole)
  for seed in 1..=20 {
    var rng = random.new(seed)
    if fill(grid, differ, () => rng.next()).grid.cells() == map.cells() { mended += 1 }
    if mended == 17 { return true }
  }

  false
}

const layouts: List<List<Int>> = [[68], [69], [70], [71], [57, 85], [57, 84], [56, 87]]

fn main() -> u8 {
  var broken = List<Text>()
  for roads in layouts {
    across = Grid.filled_by(200, 140, at => if roads.has(at.y) { 1 } else { 0 })
    if not is_mended(across, Rect.sized(60, 30, 80, 80)) { broken.push("rows {roads}") }
    down = Grid.filled_by(140, 200, at => if roads.has(at.x) { 1 } else { 0 })
    if not is_mended(down, Rect.sized(30, 60, 80, 80)) { broken.push("columns {roads}") }
  }

  for roads in broken { Log.line("too few seeds mend the roads in {roads}") }
  if broken.is_empty() { 0 } else { 1 }
}
