// Searches that start from guesses. Those from an earlier field are in restarts.tests.
import patchmatch { Grid, Problem, match_between, match_within }
import random
import ./model { Length, Sketch, Window, drawn, expect_sound_search, search_problem }
import /fixtures/distances { gap }

test "within a grid, each window is matched to a clear one elsewhere, if that can be done" (
  sketch: Sketch,
  window: Window,
  min_shift: Length?,
  seed: u8,
) {
  grid = drawn(sketch)
  shift = Int(min_shift else window)
  var rng = random.new(seed)
  search = match_within(grid, gap, () => rng.next(), window, min_shift: min_shift) catch problem {
    expect problem == search_problem(grid, grid, window, shift)
    return
  }

  expect_sound_search(search.field, grid, grid, shift)
}

test "between grids, each window is matched to a clear one, if there is any" (
  sketches: (Sketch, Sketch),
  window: Window,
  seed: u8,
) {
  (target, source) = (drawn(sketches.0), drawn(sketches.1))
  var rng = random.new(seed)
  search = match_between(target, source, gap, () => rng.next(), window) catch problem {
    expect problem == search_problem(target, source, window, 0)
    return
  }

  expect_sound_search(search.field, target, source, 0)
}

test "a generator that's stuck on one number still gives sound matches" {
  grid = Grid.filled_by(9, 8, point => point.x * point.y)
  stuck = each(u64(0), u64(7), u64.max_value())
  expect_sound_search(match_within(grid, gap, () => stuck, window: 3).field, grid, grid, 3)
}

test "a refusal says what's wrong" {
  grid = Grid.filled_by(4, 4, point => point.x)
  expect match_within(grid, gap, () => 0, window: Int.max_value()) fails :window_too_large
  _ = match_within(grid, gap, () => 0, window: 2) catch problem {
    expect "{problem}" == "no source is min_shift or more from the window at (1, 1)"
    return
  }

  expect false
}

test "so do the other two" {
  expect "{Problem.window_too_large}" == "the window is wider or taller than the grid"
  expect "{Problem.no_source}" == "there's no whole window that's free of holes and forbidden cells"
}
