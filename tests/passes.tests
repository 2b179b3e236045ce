import patchmatch { Distance, Grid, Point, Rect, fill_from, match_between, match_within }
import random
import ./model { Sketch, Window, cost_of, drawn, windows_of }
import /fixtures/distances { differ, gap, same_or_never }
import /fixtures/maps { static_at }

test "no window's match gets worse in a pass" (sketch: Sketch, window: Window, seed: u8) {
  grid = drawn(sketch)
  var rng = random.new(seed)
  var search = match_within(grid, gap, () => rng.next(), window, passes: 0, min_shift: 1) catch _ {
    return
  }

  for _ in 0..3 {
    before = search.field
    search.improve(() => rng.next())
    for corner in windows_of(grid, window) {
      (was, now) = (try before.get(corner), try search.field.get(corner))
      expect cost_of(grid, corner, grid, now.source, window)
        <= cost_of(grid, corner, grid, was.source, window)
    }
  }
}

test "passes give the same field one at a time as all at once" {
  grid = Grid.filled_by(16, 12, static_at)
  var first = random.new(1), second = random.new(1)
  var stepped = match_within(grid, gap, () => first.next(), window: 3, passes: 1)
  for _ in 0..2 { stepped.improve(() => first.next()) }
  whole = match_within(grid, gap, () => second.next(), window: 3, passes: 3)
  expect stepped.passes_made == 3
  expect grid.area().points().all(corner => stepped.field.get(corner) == whole.field.get(corner))
}

// Static gives no hint of where the copy is, so only the spreading of one lucky guess can do this.
test "a good guess spreads to every window of a copied piece" {
  offset = Point { x: 9, y: 4 }
  source = Grid.filled_by(32, 28, static_at)
  target = Grid.filled_by(20, 20, point => static_at(point.plus(offset)))
  var rng = random.new(each(0..5))
  field = match_between(target, source, gap, () => rng.next(), window: 4).field
  expect field.area().points().all(corner => field.get(corner)?.source == corner.plus(offset))
}

// The generator is stuck on the middle window's source, and a pass only carries that one way.
test "passes take turns in direction, in a search, on a fill's rim and in its rounds" {
  source = Grid.filled_by(80, 3, point => point)
  var target = copy source
  target.erase(Rect.sized(0, 1, 80, 1))
  expect match_between(target, source, differ, () => 40, 3, passes: 2).field.regions().size == 1

  (passes, rounds) = each((1, 0), (0, 2))
  expect fill_from(target, source, differ, () => 40, 3, passes, rounds).grid.cells()
    == source.cells()
}

fn steps_between(a: Point, b: Point) -> Distance { F64((a.x - b.x).abs() + (a.y - b.y).abs()) }

// One window has no neighbors, and 100 passes of blind tries would seldom hit one source in 14,400.
test "random tries at shrinking distances close in on the best source" {
  source = Grid.filled_by(120, 120, point => point)
  target = Grid.new(1, 1, [Point { x: 101, y: 17 }])
  var rng = random.new(each(0..5))
  expect match_between(target, source, steps_between, () => rng.next(), 1, 100).field.total_cost()
    == 0.0
}

// The tries around a match reach half way across the grid, so they'd never cross this one.
test "a window can leave a source that's cut off from the others" {
  var source = Grid.filled_by(100, 1, point => point.x), rng = random.new(each(0..8))
  source.forbid(Rect.sized(1, 0, 98, 1))
  target = Grid.new(1, 1, [99])
  expect match_between(target, source, gap, () => rng.next(), 1, 40).field.total_cost() == 0.0
}

test "passes come close to trying every source" {
  target = Grid.filled_by(14, 14, point => point.x * point.y / 4 + static_at(point) / 64)
  var source = Grid.filled_by(16, 16, point => 3 * point.x + point.y + static_at(point) / 64)
  source.forbid(Rect.sized(7, 7, 1, 1))
  sources = windows_of(source, 3).filter(corner => not Rect.sized(5, 5, 3, 3).has(corner))
  var least = 0.0, rng = random.new(1)
  for corner in windows_of(target, 3) {
    least += try sources.map(from => cost_of(target, corner, source, from, 3)).min()
  }

  var search = match_between(target, source, gap, () => rng.next(), window: 3)
  expect least <= search.field.total_cost() <= 1.15 * least
  search.improve(() => rng.next(), passes: 40)
  expect least <= search.field.total_cost() <= 1.02 * least
}

test "an infinite distance is worse than any other" {
  grid = Grid.filled_by(12, 12, point => point.x % 3)
  var rng = random.new(1)
  expect match_within(grid, same_or_never, () => rng.next(), window: 2).field.total_cost() == 0.0
}
