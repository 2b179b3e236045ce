// Times fills whose rule for joins, or whose distance, is given a large table as its setting.
import patchmatch { Distance, Filled, Grid, JoinDirection, JoinRule, Point, Rect, fill }
import random
import /fixtures/distances { differ }

type Pairs = Set<(Int, Int)>

fn looked_up(a: Int, b: Int, distances: List<List<Distance>>) -> Distance { distances[a][b] }

fn is_in_table(first: Int, second: Int, _: JoinDirection, pairs: Pairs) -> Bool {
  pairs.has((first, second))
}

fn has_sum(first: Int, second: Int, _: JoinDirection, parity: Int) -> Bool {
  (first + second) % 2 == parity
}

fn pairs_with_sum(parity: Int) -> Pairs {
  pairs = Rect.sized(0, 0, 256, 256).points().map(pair => (pair.x, pair.y))
  Set.of(pairs.filter(((first, second)) => has_sum(first, second, :across, parity)))
}

// Any two neighbors have an odd sum.
fn map_with(width: Int, height: Int, holes: [Rect]) -> Grid<Int> {
  var grid = Grid.filled_by(width, height, at => (at.x + 5 * at.y) % 256)
  for hole in holes { grid.erase(hole) }
  grid
}

data Timed { filled: Filled<Int>, time: Duration }

fn timed(
  grid: Grid<Int>,
  take distance: fn(Int, Int) -> Distance,
  take fits: JoinRule<Int>,
) -> Timed {
  var rng = random.new(1)
  start = Clock.monotonic()
  filled = fill(grid, distance, () => rng.next(), fits: fits)
  Timed { filled, time: Clock.monotonic() - start }
}

fn compare(tabled: Timed, plain: Timed, max_ratio: Int) {
  Log.line("{tabled.time} with a table, and {plain.time} without")
  (ours, theirs) = (tabled.filled, plain.filled)
  if ours.grid.cells() != theirs.grid.cells() { panic("a table changed the values") }
  if ours.grid.area().points().any(cell => ours.origin(cell) != theirs.origin(cell)) {
    panic("a table changed the origins")
  }

  if tabled.time > plain.time * max_ratio { panic("a table made the fill slow") }
}

fn check_large_hole() {
  grid = map_with(1000, 1000, [Rect.sized(20, 20, 500, 500)])
  compare(
    timed(grid, differ, is_in_table(_, _, _, pairs_with_sum(1))),
    timed(grid, differ, has_sum(_, _, _, 1)),
    max_ratio: 2,
  )
}

fn check_far_holes() {
  grid = map_with(2000, 1500, [Rect.sized(20, 20, 1, 1), Rect.sized(1980, 1480, 1, 1)])
  Timed { filled, time } = timed(grid, differ, is_in_table(_, _, _, pairs_with_sum(1)))
  if filled.grid.get(Point { x: 20, y: 20 }) != 120 { panic("the first hole is wrong") }
  if filled.grid.get(Point { x: 1980, y: 1480 }) != 164 { panic("the second hole is wrong") }
  if not filled.bad_joins.is_empty() { panic("a join is bad") }
  if time >= 2s { panic("two far holes took {time}") }
}

// The hole is deep, and every join starts out bad, so each stage of a fill has work to do. Most
// of that is lookups, which may fairly take a few times as long as sums.
fn check_mending() {
  grid = map_with(400, 400, [Rect.sized(20, 20, 60, 60)])
  distances = List.filled_by(256, a => List.filled_by(256, b => differ(a, b)))
  plain = timed(grid, differ, has_sum(_, _, _, 0))
  compare(timed(grid, looked_up(_, _, distances), has_sum(_, _, _, 0)), plain, max_ratio: 5)
  compare(timed(grid, differ, is_in_table(_, _, _, pairs_with_sum(0))), plain, max_ratio: 5)
}

fn main() {
  check_large_hole()
  check_far_holes()
  check_mending()
}
