import ./field { Match }

test "halving keeps each block's first value and its strictest mark" {
  var grid = Grid.filled_by(5, 3, at => 10 * at.y + at.x)
  grid.forbid(Rect.sized(1, 1, 3, 1))
  grid.erase(Rect.sized(3, 0, 1, 1))
  grid.erase(Rect.sized(4, 2, 1, 1))
  half = halved(grid)
  expect half.cells() == [0, 2, 4, 20, 22, 24]
  expect half.marks.items == [:forbidden, :hole, :known, :known, :known, :hole]
}

test "a coarse match suggests twice its offset, to the windows around its middle" {
  var coarse = Field.unmatched(Rect.sized(0, 0, 9, 9), 5)
  coarse.matches.set(Point { x: 3, y: 4 }, Match { source: Point { x: 8, y: 1 }, cost: 0.0 })
  advised = Rect.sized(0, 0, 20, 20).points().filter(at => suggested_source(at, coarse) is not none)
  expect advised == Rect.sized(8, 10, 2, 2).points()
  expect suggested_source(Point { x: 9, y: 10 }, coarse) == Point { x: 19, y: 4 }
}
