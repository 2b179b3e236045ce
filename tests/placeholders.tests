// That whatever was lying in a hole has no effect on any part of any call's answer.
import patchmatch { Field, Filled, Grid, Join, Mark, Match, Point, Problem, Rect }
import patchmatch { fill, fill_from, match_between, match_within, rule_from }
import random
import ./model { Sketch, Window, drawn }
import /fixtures/distances { gap, placeholder }
import /fixtures/maps { static_at }

type Call = match_within | match_between | fill | fill_from | fill_by_rule

// All that a user can see of a call. `next_draw` shows how many random numbers it used.
data Answer {
  problem: Problem? = none,
  matches: List<(Point, Match)> = [],
  cells: List<Int> = [],
  marks: List<Mark?> = [],
  origins: List<Point?> = [],
  bad_joins: List<Join> = [],
  next_draw: u64 = 0,
}

fn Answer.of_field(field: Field) -> Answer {
  Answer { matches: field.area().points().filter_map(corner => (corner, try field.get(corner))) }
}

fn Answer.of_fill(filled: Filled<Int>) -> Answer {
  points = filled.grid.area().points()
  Answer {
    ..Answer.of_field(filled.field),
    cells: copy filled.grid.cells(),
    marks: points.map(cell => filled.grid.mark_at(cell)),
    origins: points.map(cell => filled.origin(cell)),
    bad_joins: filled.bad_joins,
  }
}

fn answer_of(call: Call, target: Grid<Int>, source: Grid<Int>, window: Window, seed: u8) -> Answer {
  var rng = random.new(seed)
  answer = {
    match call {
      :match_within =>
        Answer.of_field(match_within(target, gap, () => rng.next(), window, 2, 1).field)
      :match_between =>
        Answer.of_field(match_between(target, source, gap, () => rng.next(), window, 2).field)
      :fill => Answer.of_fill(fill(target, gap, () => rng.next(), window, 1, 2))
      :fill_from => Answer.of_fill(fill_from(target, source, gap, () => rng.next(), window, 1, 2))
      :fill_by_rule => Answer.of_fill(
        fill_from(target, source, gap, () => rng.next(), window, 0, 1, rule_from(target))
      )
    }
  } catch problem {
    Answer { problem }
  }

  Answer { ..answer, next_draw: rng.next() }
}

// The same grid, with values in its holes that could pass for real ones.
fn with_junk(grid: Grid<Int>, junk: u8) -> Grid<Int> {
  var other = Grid.filled_by(grid.width(), grid.height(), at => {
    grid.get(at) else static_at(Point { ..at, x: at.x + junk }) % 4
  })

  other.erase_where((at, _) => grid.mark_at(at) == :hole)
  other.forbid_where((at, _) => grid.mark_at(at) == :forbidden)
  other
}

// The given grids have `placeholder` in their holes, so `gap` also panics if it's ever shown one.
fn expect_junk_is_ignored(target: Grid<Int>, source: Grid<Int>, window: Window, seed: u8) {
  for call in Call.all {
    expect answer_of(call, target, source, window, seed)
      == answer_of(call, with_junk(target, seed), with_junk(source, seed), window, seed)
  }
}

test "what's in the holes of either grid makes no difference to any call" (
  sketches: (Sketch, Sketch),
  window: Window,
  seed: u8,
) {
  expect_junk_is_ignored(drawn(sketches.0), drawn(sketches.1), window, seed)
}

fn static_around(hole: Rect) -> Grid<Int> {
  var grid =
    Grid.filled_by(23, 20, at => if hole.has(at) { placeholder } else { static_at(at) % 4 })
  grid.erase(hole)
  grid.forbid(Rect.sized(hole.right, hole.top, 1, 3))
  grid
}

// A smaller grid's cell stands for a block of cells, which an edge at an odd place cuts through.
test "nor does it when the holes are deep enough to be filled at smaller scales" {
  (x, y) = each((0, 0), (3, 2), (4, 5), (11, 9))
  (target, source) =
    (static_around(Rect.sized(x, y, 12, 11)), static_around(Rect.sized(y, x, 5, 4)))
  expect answer_of(:fill_from, target, source, 2, 1).problem is none
  expect_junk_is_ignored(target, source, each(2, 3), 1)
}
