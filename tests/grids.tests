import patchmatch { BadShape, Grid, Mark, Point, Rect }

test "cells are given a row at a time" {
  grid = Grid.new(3, 2, [1, 2, 3, 4, 5, 6])
  expect grid.width() == 3 and grid.height() == 2
  expect grid.get(Point { x: 2, y: 0 }) == 3 and grid.get(Point { x: 0, y: 1 }) == 4
  expect Grid.filled_by(3, 2, point => 1 + point.x + 3 * point.y).cells() == grid.cells()
}

test "a point outside the grid has no cell" {
  grid = Grid.new(3, 2, [1, 2, 3, 4, 5, 6])
  (x, y) = each((3, 0), (-1, 1), (0, 2), (0, -1), (Int.max_value(), Int.min_value()))
  expect grid.get(Point { x, y }) is none and grid.mark_at(Point { x, y }) is none
}

test "the cells have to make the shape" {
  (width, height) = each((2, 2), (7, 1), (-2, -3), (0, 6), (Int.max_value(), 2))
  expect Grid.new(width, height, [1, 2, 3, 4, 5, 6]) fails BadShape { .. }
  expect Grid<Int>.new(0, 0, []) fails BadShape { .. }
}

test "a shape that's refused says why" {
  _ = Grid.new(4, 2, [1, 2, 3, 4, 5, 6]) catch problem {
    expect "{problem}" == "6 cells don't make a grid of 4 by 2"
    return
  }

  expect false
}

test "a rectangle whose edges are in the wrong order is empty" {
  rect = Rect { left: 3, top: 5, right: 1, bottom: 2 }
  expect rect.width() == 0 and rect.height() == 0 and rect.points().is_empty()
}

fn marks(grid: Grid<Int>) -> List<Text> {
  List.filled_by(grid.width(), x => grid.mark_at(Point { x, y: 0 })?.name else "outside")
}

test "a rectangle may hang over the edge, and forbidding a hole leaves it a hole" {
  var grid = Grid.new(4, 1, [1, 2, 3, 4])
  grid.erase(Rect.sized(-5, -5, 6, 100))
  grid.forbid(Rect { left: Int.min_value(), top: 0, right: 3, bottom: Int.max_value() })
  grid.erase(Rect.sized(2, 0, 1, 1))
  expect marks(grid) == ["hole", "forbidden", "hole", "known"]
  expect grid.get(Point { x: 0, y: 0 }) is none and grid.get(Point { x: 1, y: 0 }) == 2
}

test "cells can be marked by their values, and a hole's is never shown" {
  var grid = Grid.new(4, 1, [-9999, 2, 30, 4])
  grid.erase_where((_, height) => height == -9999)
  grid.forbid_where((point, height) => {
    expect height != -9999
    height > 10 or point.x == 3
  })

  expect marks(grid) == ["hole", "known", "forbidden", "forbidden"]
}

type Length = Int where 1 <= it <= 6
type Edge = Int where -2 <= it <= 8
type Digit = Int where 0 <= it <= 9

// The edges may be in the wrong order, and the rectangle is then empty.
data Edges { left: Edge, top: Edge, right: Edge, bottom: Edge }

// The tests are passed by the cells whose values end in one of the digits.
type Marking = erase(Edges) | forbid(Edges) | erase_where(List<Digit>) | forbid_where(List<Digit>)

fn Edges.rect(self) -> Rect {
  Rect { left: @left, top: @top, right: @right, bottom: @bottom }
}

fn value_at(x: Int, y: Int) -> Int { 103 * y + x }

fn Marking.apply(self, edit grid: Grid<Int>) {
  match self {
    :erase(edges) => grid.erase(edges.rect())
    :forbid(edges) => grid.forbid(edges.rect())
    :erase_where(digits) => grid.erase_where((_, value) => digits.has(value % 10))
    :forbid_where(digits) => grid.forbid_where((at, _) => digits.has(value_at(at.x, at.y) % 10))
  }
}

fn Marking.covers(self, x: Int, y: Int) -> Bool {
  match self {
    :erase(edges) | :forbid(edges) =>
      edges.left <= x < edges.right and edges.top <= y < edges.bottom
    :erase_where(digits) | :forbid_where(digits) => digits.has(value_at(x, y) % 10)
  }
}

// The order of the markings makes no difference.
fn expected_mark(markings: [Marking], x: Int, y: Int) -> Mark {
  covering = markings.filter(marking => marking.covers(x, y))
  if covering.any(marking => marking is :erase(_) | :erase_where(_)) { return :hole }
  if covering.is_empty() { :known } else { :forbidden }
}

test "a cell is a hole if it was ever erased, or else forbidden if it was ever forbidden" (
  width: Length,
  height: Length,
  markings: List<Marking>,
) {
  var grid = Grid.filled_by(width, height, at => value_at(at.x, at.y))
  for i, marking in markings {
    marking.apply(edit grid)
    for y in 0..height {
      for x in 0..width {
        mark = expected_mark(markings[..i + 1], x, y)
        expect grid.mark_at(Point { x, y }) == mark
        expect grid.get(Point { x, y }) == if mark == :hole { none } else { some(value_at(x, y)) }
      }
    }
  }
}

test "a test is asked once about each cell that isn't a hole, and a forbidden one can be erased" {
  var grid = Grid.new(2, 3, [1, 2, 3, 4, 5, 6]), asked = List<Int>()
  grid.erase(Rect.sized(1, 0, 1, 1))
  grid.forbid(Rect.sized(0, 0, 1, 3))
  grid.erase_where((_, value) => {
    asked.push(value)
    value >= 5
  })

  expect asked == [1, 3, 4, 5, 6]
  expect grid.area().points().filter_map(cell => grid.mark_at(cell))
    == [:forbidden, :hole, :forbidden, :known, :hole, :hole]
}
