import patchmatch { BadShape, Grid, Point, Rect }

test "cells are given a row at a time" {
  grid = Grid.new(3, 2, [1, 2, 3, 4, 5, 6])
  expect grid.width() == 3 and grid.height() == 2
  expect grid.get(Point { x: 2, y: 0 }) == 3 and grid.get(Point { x: 0, y: 1 }) == 4
  expect Grid.filled_by(3, 2, point => 1 + point.x + 3 * point.y).cells() == grid.cells()
}

test "a point outside the grid has no cell" {
  grid = Grid.new(3, 2, [1, 2, 3, 4, 5, 6])
  (x, y) = each((3, 0), (-1, 1), (0, 2), (0, -1), (Int.max_value(), Int.min_value()))
  expect grid.get(Point { x, y }) is none and grid.mark_at(Point { x, y }) is none
}

test "the cells have to make the shape" {
  (width, height) = each((2, 2), (7, 1), (-2, -3), (0, 6), (Int.max_value(), 2))
  expect Grid.new(width, height, [1, 2, 3, 4, 5, 6]) fails BadShape { .. }
  expect Grid<Int>.new(0, 0, []) fails BadShape { .. }
}

fn marks(grid: Grid<Int>) -> List<Text> {
  List.filled_by(grid.width(), x => grid.mark_at(Point { x, y: 0 })?.name else "outside")
}

test "a rectangle may hang over the edge, and forbidding a hole leaves it a hole" {
  var grid = Grid.new(4, 1, [1, 2, 3, 4])
  grid.erase(Rect.sized(-5, -5, 6, 100))
  grid.forbid(Rect { left: Int.min_value(), top: 0, right: 3, bottom: Int.max_value() })
  grid.erase(Rect.sized(2, 0, 1, 1))
  expect marks(grid) == ["hole", "forbidden", "hole", "known"]
  expect grid.get(Point { x: 0, y: 0 }) is none and grid.get(Point { x: 1, y: 0 }) == 2
}

test "cells can be marked by their values, and a hole's is never shown" {
  var grid = Grid.new(4, 1, [-9999, 2, 30, 4])
  grid.erase_where((_, height) => height == -9999)
  grid.forbid_where((point, height) => {
    expect height != -9999
    height > 10 or point.x == 3
  })

  expect marks(grid) == ["hole", "known", "forbidden", "forbidden"]
}
