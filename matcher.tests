import ./geometry { Rect }

// It isn't symmetric, so that a test notices if the two cells are swapped.
fn climb(from: F64, to: F64) -> Distance {
  if to > from { to - from } else { 0.0 }
}

const origin = Point { x: 0, y: 0 }
const shifted = Point { x: 1, y: 0 }

test "a cost adds up the window's cells, leaving out holes but not forbidden cells" {
  var target = Grid.new(2, 2, [0.0, 0.0 / 0.0, 0.0, 0.0])
  target.erase(Rect.sized(1, 0, 1, 1))
  target.forbid(Rect.sized(0, 1, 1, 1))
  source = Grid.new(3, 2, [1.0, 2.0, 4.0, 8.0, 16.0, 32.0])
  matcher = Matcher.new(target, source, climb, 2, 0)
  expect matcher.cost(origin, origin) == 25.0 and matcher.cost(origin, shifted) == 50.0
}

test "a sum that's cut short is never mistaken for one within the limit" {
  target = Grid.new(2, 2, [0.0, 0.0, 0.0, 0.0])
  source = Grid.new(2, 2, [1.0, 2.0, 4.0, 8.0])
  matcher = Matcher.new(target, source, climb, 2, 0)
  limit = F64(each(0..20))
  cost = matcher.cost_up_to(origin, origin, limit)
  expect if limit >= 15.0 { cost == 15.0 } else { cost > limit }
}

test "a match has to be a source, and far enough away" {
  grid = Grid.new(3, 1, [1.0, 2.0, 3.0])
  matcher = Matcher.new(grid, grid, climb, 1, 2)
  expect [0, 1, 2, 3].filter(x => matcher.allows(origin, Point { x, y: 0 })) == [2]
}
