// Runs the package at the size of a real picture, and checks its rules there.
import patchmatch { Distance, Grid, Point, Rect, fill, match_within }
import random

fn squared_gap(a: F32, b: F32) -> Distance { F64(a - b) * F64(a - b) }

fn hills(width: Int, height: Int, edit rng: random.Rng) -> Grid<F32> {
  Grid.filled_by(width, height, at => {
    F32((F64(at.x) / 17.0).sin() + (F64(at.y + at.x / 3) / 29.0).sin() + 0.1 * rng.float())
  })
}

fn check_fill(edit rng: random.Rng) {
  whole = hills(1600, 1200, edit rng)
  (hole, reserve) = (Rect.sized(500, 400, 120, 90), Rect.sized(620, 0, 200, 1200))
  var grid = copy whole
  grid.erase(hole)
  grid.forbid(reserve)
  filled = fill(grid, squared_gap, () => rng.next())
  for cell in grid.area().points() {
    origin = filled.origin(cell) else cell
    if filled.grid.get(cell) != whole.get(origin) { panic("a cell isn't a copy of its origin") }
    if (origin != cell) != hole.has(cell) { panic("the wrong cells were filled") }
    if hole.has(cell) and grid.mark_at(origin) != :known { panic("an origin isn't allowed") }
  }

  expect_close(filled.field.total_cost(), filled.field.area())
}

fn check_search(edit rng: random.Rng) {
  var grid = hills(400, 300, edit rng)
  field = match_within(grid, squared_gap, () => rng.next()).field
  if field.regions().sum(region => region.windows.size) != 394 * 294 { panic("a window was lost") }
  expect_close(field.total_cost(), field.area())

  // The windows whose sources are forbidden now start from guesses, and two passes mend those.
  grid.forbid(Rect.sized(100, 100, 40, 40))
  again = match_within(grid, squared_gap, () => rng.next(), passes: 2, start_from: field).field
  touching = Rect.sized(94, 94, 46, 46)
  for corner in again.area().points() {
    found = again.get(corner) else panic("a window has no match")
    if touching.has(found.source) { panic("a forbidden source was carried over") }
  }

  expect_close(again.total_cost(), again.area())
}

// The noise alone gives two windows of 49 cells a cost of about 0.08, and a guess costs about 100.
fn expect_close(total_cost: F64, windows: Rect) {
  mean = total_cost / F64(windows.width() * windows.height())
  if mean > 0.2 { panic("the matches are poor: they cost {mean} on average") }
}

fn main() {
  var rng = random.new(1)
  check_fill(edit rng)
  check_search(edit rng)
}
