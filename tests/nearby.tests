// That a good match near a hole is found, however much other ground there is.
import patchmatch { Distance, Grid, Point, Rect, fill }
import random
import /fixtures/distances { differ }

type Window = Int where 2 <= it <= 5
type Step = Int where -20 <= it <= 20
type Plot = Int where 0 <= it <= 8
type Inside = Int where 0 <= it <= 2

// Each hut has nine tiles that are nowhere else, so a window has just one good source in the map.
test "a hole in a hut is mostly filled from the one nearby, wherever they lie" (
  plot: (Plot, Plot),
  step: (Step, Step),
  inside: (Inside, Inside),
  window: Window,
  seed: u8,
) {
  hut = Point { x: 40 + 30 * plot.0, y: 40 + 30 * plot.1 }
  twin = hut.plus(Point { x: step.0 + if step.0 < 0 { -10 } else { 10 }, y: step.1 })
  var grid = Grid.filled_by(320, 320, at => hut_tile(at.minus(hut)) + hut_tile(at.minus(twin)))
  place = Point { x: inside.0, y: inside.1 }
  hole = hut.plus(place)
  grid.erase(Rect.sized(hole.x, hole.y, 1, 1))
  found = [0, 1, 2, 3, 4].count(stream => {
    var rng = random.stream(seed, stream)
    fill(grid, differ, () => rng.next(), window).origin(hole) == twin.plus(place)
  })

  expect found >= 3
}

fn hut_tile(at: Point) -> Int {
  if Rect.sized(0, 0, 3, 3).has(at) { 1 + at.x + 3 * at.y } else { 0 }
}
