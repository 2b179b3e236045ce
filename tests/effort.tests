// That `passes` and `rounds` reach the search, whichever call they're given to.
import patchmatch {
  Distance, Grid, Point, Rect, Side, fill, fill_from, match_between, match_within,
}
import random
import ./model { Window, cells_of, windows_of }
import /fixtures/distances { gap }
import /fixtures/maps { static_at }

type Call = match_within | match_between | fill | fill_from

// No match is ever perfect, so no window stops searching.
fn unlike(_: Int, _: Int) -> Distance { 1.0 }

// It isn't random, but the tests only look at how far it has got.
type Counter { count: u64 = 0 }

fn Counter.next(edit self) -> u64 {
  @count += 1
  @count
}

// How many random numbers a call asks for. A hole of one cell has four windows, all on its rim.
fn draws_of(call: Call, passes: Size, rounds: Size = 0, hole: Size = 1) -> Int {
  var grid = Grid.filled_by(10, 10, _ => 0), rng = Counter {}
  grid.erase(Rect.sized(4, 4, hole, hole))
  match call {
    :match_within => _ = match_within(grid, unlike, () => rng.next(), 2, passes)
    :match_between => _ = match_between(grid, grid, unlike, () => rng.next(), 2, passes)
    :fill => _ = fill(grid, unlike, () => rng.next(), 2, passes, rounds)
    :fill_from => _ = fill_from(grid, grid, unlike, () => rng.next(), 2, passes, rounds)
  }

  Int(rng.count)
}

test "each pass adds the same amount of searching" {
  call = each(Call.all)
  (guessing, passes) = (draws_of(call, 0), each(0..10))
  per_pass = draws_of(call, 1) - guessing
  expect per_pass > 0 and draws_of(call, passes) == guessing + passes * per_pass
}

test "so does each round of a fill, though less than a pass adds on the rim" {
  call = each(Call.fill, :fill_from)
  (closing, rounds) = (draws_of(call, 2), each(0..10))
  per_round = draws_of(call, 2, 1) - closing
  expect per_round > 0 and draws_of(call, 2, rounds) == closing + rounds * per_round
  expect per_round < draws_of(call, 3) - closing
}

// A hole of 3 by 3 has twelve windows on its rim, and four further in.
test "the windows inside the rim get their passes too" {
  call = each(Call.fill, :fill_from)
  four_on_rim = draws_of(call, 1) - draws_of(call, 0)
  four_inside = draws_of(call, 0, rounds: 1) - draws_of(call, 0)
  expect draws_of(call, 1, hole: 3) - draws_of(call, 0, hole: 3) == 3 * four_on_rim + four_inside
}

// How many more random numbers a fill asks for with one pass than with none, and with one round.
fn extra_draws(target: Grid<Int>, window: Side) -> (Int, Int) {
  plain = draws_to_fill(target, window, 0, 0)
  (draws_to_fill(target, window, 1, 0) - plain, draws_to_fill(target, window, 0, 1) - plain)
}

// The source has just one window, so each try for a better match draws one number.
fn draws_to_fill(target: Grid<Int>, window: Side, passes: Size, rounds: Size) -> Int {
  source = Grid.filled_by(window, window, _ => 0)
  var rng = Counter {}
  _ = fill_from(target, source, unlike, () => rng.next(), window, passes, rounds)
  Int(rng.count)
}

test "the rim gets more passes, even if only a thin strip is known" {
  var target = Grid.filled_by(9, 3, _ => 0)
  target.erase(Rect.sized(0, each(2, 1), 9, 3))
  (per_pass, per_round) = extra_draws(target, 3)
  expect per_pass == 5 * per_round
}

type Spot = Int where 0 <= it < 72

// Every window has a known cell, so it draws one number in each of its passes.
test "whatever is known, the windows that reach least far into a hole get five times the passes" (
  spots: List<Spot>,
  window: Window,
) {
  var target = Grid.filled_by(9, 8, _ => 0)
  known = target.area()
    .points()
    .filter(at => spots.has(at.y * 9 + at.x) or (at.x % window == 0 and at.y % window == 0))

  target.erase_where((at, _) => not known.has(at))
  reaches = windows_of(target, window)
    .filter_map(corner => cells_of(corner, window).map(cell => depth_of(cell, known)).max())
    .filter(reach => reach > 0)

  on_rim = reaches.count(reach => reach == reaches.min())
  expect extra_draws(target, window) == (reaches.size + 4 * on_rim, reaches.size)
}

fn depth_of(cell: Point, known: [Point]) -> Int {
  known.map(at => max((at.x - cell.x).abs(), (at.y - cell.y).abs())).min() else panic("none known")
}

test "filling a grid from itself is the same as filling it, at any effort" {
  var grid = Grid.filled_by(32, 28, static_at)
  grid.erase(Rect.sized(20, 16, 12, 12))
  (passes, rounds) = each((0, 0), (0, 2), (2, 0), (1, 3))
  var first = random.new(1), second = random.new(1)
  expect fill_from(grid, grid, gap, () => first.next(), 3, passes, rounds).grid.cells()
    == fill(grid, gap, () => second.next(), 3, passes, rounds).grid.cells()
}

test "the defaults are a window of 7, 6 passes and 8 rounds" {
  var grid = Grid.filled_by(24, 16, _ => 0), plain = random.new(1), spelled = random.new(1)
  grid.erase(Rect.sized(0, 0, 2, 2))
  _ = fill(grid, unlike, () => plain.next())
  _ = fill_from(grid, grid, unlike, () => plain.next())
  _ = match_within(grid, unlike, () => plain.next())
  _ = match_between(grid, grid, unlike, () => plain.next())
  for _ in 0..2 { _ = fill(grid, unlike, () => spelled.next(), 7, 6, 8) }
  _ = match_within(grid, unlike, () => spelled.next(), 7, 6, 7)
  _ = match_between(grid, grid, unlike, () => spelled.next(), 7, 6)
  expect plain.next() == spelled.next()
}
