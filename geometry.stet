// Positions and rectangles, counted in cells. x grows to the right, and y grows downward.

// A cell's position, or the offset from one position to another.
pub data Point { x: Int, y: Int }

pub fn Point.plus(self, offset: Point) -> Point { Point { x: @x + offset.x, y: @y + offset.y } }

pub fn Point.minus(self, other: Point) -> Point { Point { x: @x - other.x, y: @y - other.y } }

// The cells in columns `left..right` of rows `top..bottom`. The right and bottom are left out.
pub data Rect { left: Int, top: Int, right: Int, bottom: Int }

pub fn Rect.sized(x: Int, y: Int, width: Size, height: Size) -> Rect {
  Rect { left: x, top: y, right: x + width, bottom: y + height }
}

pub fn Rect.width(self) -> Int { max(@right - @left, 0) }

pub fn Rect.height(self) -> Int { max(@bottom - @top, 0) }

pub fn Rect.has(self, point: Point) -> Bool {
  @left <= point.x < @right and @top <= point.y < @bottom
}

// The cells that are in both rectangles.
internal fn Rect.overlap(self, other: Rect) -> Rect {
  Rect {
    left: max(@left, other.left),
    top: max(@top, other.top),
    right: min(@right, other.right),
    bottom: min(@bottom, other.bottom),
  }
}

// The smallest rectangle that covers both. Neither may be empty.
internal fn Rect.spanning(self, other: Rect) -> Rect {
  Rect {
    left: min(@left, other.left),
    top: min(@top, other.top),
    right: max(@right, other.right),
    bottom: max(@bottom, other.bottom),
  }
}

// The rectangle with a margin added on every side.
internal fn Rect.grown(self, margin: Int) -> Rect {
  Rect {
    left: @left - margin,
    top: @top - margin,
    right: @right + margin,
    bottom: @bottom + margin,
  }
}

// Visits each cell, a row at a time from the top left.
internal fn Rect.each_point(self, visit: fn(Point)) {
  for y in @top..@bottom {
    for x in @left..@right { visit(Point { x, y }) }
  }
}

internal fn Rect.any_point(self, test: fn(Point) -> Bool) -> Bool {
  for y in @top..@bottom {
    for x in @left..@right {
      if test(Point { x, y }) { return true }
    }
  }

  false
}

// The window of `side` by `side` cells that has this top left corner.
internal fn window_at(corner: Point, side: Int) -> Rect {
  Rect { left: corner.x, top: corner.y, right: corner.x + side, bottom: corner.y + side }
}

// The top left corners of the windows that fit inside this rectangle.
internal fn Rect.corners(self, side: Int) -> Rect {
  Rect { ..self, right: @right - side + 1, bottom: @bottom - side + 1 }
}

// The top left corners of the windows that cover a cell.
internal fn corners_over(cell: Point, side: Int) -> Rect {
  window_at(Point { x: cell.x - side + 1, y: cell.y - side + 1 }, side)
}

internal spec fn is_in_window(cell: Point, corner: Point, side: Int) -> Bool {
  corner.x <= cell.x < corner.x + side and corner.y <= cell.y < corner.y + side
}

// Whether a walk that goes a row at a time reaches a cell before it reaches (x, y).
internal spec fn comes_before(cell: Point, x: Int, y: Int) -> Bool {
  cell.y < y or (cell.y == y and cell.x < x)
}

// Whether two points are at least `steps` apart, across or down.
internal spec fn is_apart(a: Point, b: Point, steps: Int) -> Bool {
  a.x - b.x >= steps or b.x - a.x >= steps or a.y - b.y >= steps or b.y - a.y >= steps
}

// How many steps apart two points are, where a step may be diagonal.
internal fn Point.steps_to(self, other: Point) -> Int {
  max((@x - other.x).abs(), (@y - other.y).abs())
}

// The cells, a row at a time from the top left.
pub fn Rect.points(self) -> List<Point> {
  claim every point: Point { result.has(point) == @has(point) }

  @points_where(_ => true)
}

internal fn Rect.points_where(self, test: fn(Point) -> Bool) -> List<Point> {
  claim every point: Point { result.has(point) == (@has(point) and test(point)) }

  var points = List<Point>()
  for y in @top..@bottom {
    for x in @left..@right {
      invariant every point: Point {
        points.has(point) == (@has(point) and comes_before(point, x, y) and test(point))
      }

      if test(Point { x, y }) { points.push(Point { x, y }) }
    }
  }

  points
}
