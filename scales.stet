// Moves between a grid and one of half its width and height, on which a hole is half as deep.
import ./field { Field }
import ./geometry { Point, Rect, window_at }
import ./grid { Grid, Mark }
import ./plane { Plane }

// Each cell stands for a block of 2 by 2. It takes the block's first value, since cells can't be
// averaged, and its strictest mark.
pub fn halved<T: Owned + Copy>(grid: Grid<T>) -> Grid<T> {
  area = Rect.sized(0, 0, (grid.width() + 1) / 2, (grid.height() + 1) / 2)
  Grid {
    values: Plane.filled_by(area, cell => grid.values.at(doubled(cell))),
    marks: Plane.filled_by(area, cell => strictest_mark(grid, window_at(doubled(cell), 2))),
  }
}

fn strictest_mark<T: Owned>(grid: Grid<T>, block: Rect) -> Mark {
  var strictest = Mark.known
  block.overlap(grid.area()).each_point(cell => {
    if strictest != :hole and grid.marks.at(cell) != :known { strictest = grid.marks.at(cell) }
  })

  strictest
}

fn doubled(point: Point) -> Point { Point { x: 2 * point.x, y: 2 * point.y } }

// The source that a field of the halved grids suggests for a window. It may hang over the edge.
pub fn suggested_source(corner: Point, coarse: Field) -> Point? {
  // A coarse window covers twice the width, so this is the one with the same middle.
  area = coarse.area()
  x = ((corner.x - coarse.window / 2) / 2).clamp(area.left, area.right - 1)
  y = ((corner.y - coarse.window / 2) / 2).clamp(area.top, area.bottom - 1)
  corner.plus(doubled(try coarse.offset(Point { x, y })))
}
