import patchmatch { Distance, Field, Grid, Point, Problem, fill, match_between, match_within }
import random
import ./model { Length, Sketch, Window, cost_of, drawn, is_apart, is_clear, windows_of }
import /fixtures/distances { gap }

fn expected_problem(target: Grid<Int>, source: Grid<Int>, window: Size, shift: Int) -> Problem? {
  windows = windows_of(target, window)
  sources = windows_of(source, window).filter(corner => is_clear(source, corner, window))
  if windows.is_empty() { return :window_too_large }
  if sources.is_empty() { return :no_source }
  lonely = try windows.first_where(corner => not sources.any(from => is_apart(corner, from, shift)))
  :no_source_elsewhere(lonely)
}

fn expect_sound(field: Field, target: Grid<Int>, source: Grid<Int>, shift: Int) {
  windows = windows_of(target, field.window)
  expect field.area().points() == windows
  var total = 0.0
  for corner in windows {
    found = field.get(corner) else panic("a window has no match")
    expect is_clear(source, found.source, field.window) and is_apart(corner, found.source, shift)
    expect found.cost == cost_of(target, corner, source, found.source, field.window)
    total += found.cost
  }

  expect field.total_cost() == total
}

test "within a grid, each window is matched to a clear one elsewhere, if that can be done" (
  sketch: Sketch,
  window: Window,
  min_shift: Length?,
  seed: u8,
) {
  grid = drawn(sketch)
  shift = Int(min_shift else window)
  var rng = random.new(seed)
  search = match_within(grid, gap, () => rng.next(), window, min_shift: min_shift) catch problem {
    expect problem == expected_problem(grid, grid, window, shift)
    return
  }

  expect_sound(search.field, grid, grid, shift)
}

test "between grids, each window is matched to a clear one, if there is any" (
  sketches: (Sketch, Sketch),
  window: Window,
  seed: u8,
) {
  (target, source) = (drawn(sketches.0), drawn(sketches.1))
  var rng = random.new(seed)
  search = match_between(target, source, gap, () => rng.next(), window) catch problem {
    expect problem == expected_problem(target, source, window, 0)
    return
  }

  expect_sound(search.field, target, source, 0)
}

type Maker = search | fill

// How an earlier field came about. Its grid, window and distance aren't those of the new search.
data Earlier { maker: Maker, sketch: Sketch, window: Window }

fn always_half(_: Int, _: Int) -> Distance { 0.5 }

// It's none if the earlier call was refused.
fn Earlier.field(self, edit rng: random.Rng) -> Field? {
  grid = drawn(@sketch)
  {
    match @maker {
      :search => match_between(grid, grid, always_half, () => rng.next(), @window, 0).field
      :fill => fill(grid, always_half, () => rng.next(), @window, 1, 1).field
    }
  } catch _ {
    none
  }
}

fn expect_carried(field: Field, earlier: Field, source: Grid<Int>, shift: Int) {
  for corner in field.area().points() {
    was = earlier.get(corner) else continue
    if is_clear(source, was.source, field.window) and is_apart(corner, was.source, shift) {
      expect field.get(corner)?.source == was.source
    }
  }
}

test "within a grid, any earlier field gives sound matches, and its allowed sources are kept" (
  history: Earlier,
  sketch: Sketch,
  window: Window,
  min_shift: Window?,
  seed: u8,
) {
  grid = drawn(sketch)
  shift = Int(min_shift else window)
  var rng = random.new(seed)
  earlier = history.field(edit rng) else return
  search = match_within(grid, gap, () => rng.next(), window, 0, min_shift, earlier) catch problem {
    expect problem == expected_problem(grid, grid, window, shift)
    return
  }

  expect_sound(search.field, grid, grid, shift)
  expect_carried(search.field, earlier, grid, shift)
}

test "between grids, any earlier field gives sound matches, and its allowed sources are kept" (
  history: Earlier,
  sketches: (Sketch, Sketch),
  window: Window,
  seed: u8,
) {
  (target, source) = (drawn(sketches.0), drawn(sketches.1))
  var rng = random.new(seed)
  earlier = history.field(edit rng) else return
  search = match_between(target, source, gap, () => rng.next(), window, 0, earlier) catch problem {
    expect problem == expected_problem(target, source, window, 0)
    return
  }

  expect_sound(search.field, target, source, 0)
  expect_carried(search.field, earlier, source, 0)
}

test "in any later pass, a window gives up an allowed earlier source only for a cheaper one" (
  history: Earlier,
  sketches: (Sketch, Sketch),
  window: Window,
  seed: u8,
) {
  (target, source) = (drawn(sketches.0), drawn(sketches.1))
  var rng = random.new(seed)
  earlier = history.field(edit rng) else return
  var search = match_between(target, source, gap, () => rng.next(), window, 1, earlier) catch _ {
    return
  }

  for _ in 0..3 {
    for corner in windows_of(target, window) {
      (was, now) = (earlier.get(corner) else continue, try search.field.get(corner))
      if now.source == was.source or not is_clear(source, was.source, window) { continue }
      expect now.cost < cost_of(target, corner, source, was.source, window)
    }

    search.improve(() => rng.next())
  }
}

test "a generator that's stuck on one number still gives sound matches" {
  grid = Grid.filled_by(9, 8, point => point.x * point.y)
  stuck = each(u64(0), u64(7), u64.max_value())
  expect_sound(match_within(grid, gap, () => stuck, window: 3).field, grid, grid, 3)
}

test "a refusal says what's wrong" {
  grid = Grid.filled_by(4, 4, point => point.x)
  expect match_within(grid, gap, () => 0, window: Int.max_value()) fails :window_too_large
  _ = match_within(grid, gap, () => 0, window: 2) catch problem {
    expect "{problem}" == "no source is min_shift or more from the window at (1, 1)"
    return
  }

  expect false
}

test "so do the other two" {
  expect "{Problem.window_too_large}" == "the window is wider or taller than the grid"
  expect "{Problem.no_source}" == "there's no whole window that's free of holes and forbidden cells"
}
