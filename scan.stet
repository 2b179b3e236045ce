// Looks through a whole source, for as long as that can be afforded.
import ./draws { below }
import ./geometry { Point }
import ./grid { Grid }

// How much more work a scan may do. It may be overspent, since it's only checked between cells.
pub data Budget { left: Int }

pub fn Budget.spend(edit self, work: Int = 1) { @left -= work }

pub fn Budget.is_spent(self) -> Bool { @left <= 0 }

// Visits a grid's known cells for as long as `visit` returns true. It starts on a random row, so a
// walk that's cut short favors no place.
pub fn walk_known_cells<T: Owned>(grid: Grid<T>, random: fn() -> u64, visit: fn(Point) -> Bool) {
  (width, height) = (grid.width(), grid.height())
  first = below(height, random)
  for row in first..first + height {
    y = row % height
    for x, mark in grid.marks.items[y * width..(y + 1) * width] {
      if mark == :known and not visit(Point { x, y }) { return }
    }
  }
}
