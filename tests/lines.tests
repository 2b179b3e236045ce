// That a thin line is carried across a deep hole, whichever row or column it lies on.
import patchmatch { Distance, Grid, Point, Rect, fill }
import random
import /fixtures/distances { differ }

type Heading = across | down

// How many of four seeds give back a map with these lines exactly.
fn times_mended(lines: [Int], heading: Heading) -> Int {
  map = Grid.filled_by(64, 64, at => {
    if lines.has(if heading == :across { at.y } else { at.x }) { 1 } else { 0 }
  })

  var grid = copy map
  grid.erase(Rect.sized(24, 24, 16, 16))
  [1, 2, 3, 4].count(seed => {
    var rng = random.new(seed)
    fill(grid, differ, () => rng.next(), window: 3).grid.cells() == map.cells()
  })
}

// The hole is filled by way of blocks of up to 4 by 4, so these lie at each place in a block.
test "one line is mended, wherever it lies" {
  expect times_mended([each(28..36)], each(Heading.all)) >= 3
}

test "so are two, however far apart they are" {
  expect times_mended([each(28..30), each(33..37)], each(Heading.all)) >= 3
}
