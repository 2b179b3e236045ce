import random
import ./field { Match }
import ./geometry { Rect, window_at }
import /fixtures/distances { absolute_gap }
import /fixtures/maps { tartan_at }

// The fields of a job's two fills, and of the one that's kept.
data Contest { grown: Field, enlarged: Field, kept: Field }

fn contest_of(job: Job<Int>, seed: Int) -> Contest {
  var rng = random.new(seed)
  coarse = coarse_field(job, () => rng.next()) else panic("the hole is deep enough to halve")
  var replay = copy rng
  var grown = Canvas.grown(job, corner => corner, () => replay.next())
  grown.refine(job, () => replay.next())
  var enlarged =
    Canvas.enlarged(job, corner => suggested_source(corner, coarse), () => replay.next())
  enlarged.refine(job, () => replay.next())
  kept = best_canvas(job, uncut, coarse, () => rng.next())
  Contest { grown: grown.field, enlarged: enlarged.field, kept: kept.field }
}

// These slanting lines slip between the diagonals of the blocks, so they favor a grown fill. The
// tartan's squares are larger than the window, so they favor an enlarged one.
fn lines_at(at: Point) -> Int {
  if (at.x + at.y) % 4 == 1 { 9 } else { 0 }
}

// Checks which fill is kept, and returns how much worse the enlarged one was than the grown one.
fn checked_margin(cell_at: fn(Point) -> Int, seed: Int) -> F64 {
  var grid = Grid.filled_by(48, 48, cell_at)
  grid.erase(Rect.sized(18, 18, 14, 14))
  Contest { grown, enlarged, kept } =
    contest_of(Job.new(grid, grid, absolute_gap, 4, Effort { passes: 3, rounds: 1 }), seed)
  expect kept.total_cost() == min(grown.total_cost(), enlarged.total_cost())
  enlarged.total_cost() - grown.total_cost()
}

test "a grown fill is kept when it matches better than an enlarged one" {
  expect [0, 1, 2, 3].map(seed => checked_margin(lines_at, seed)).any(margin => margin > 0.0)
}

test "an enlarged fill is kept when it matches better than a grown one" {
  expect [0, 1, 2, 3].map(seed => checked_margin(tartan_at, seed)).any(margin => margin < 0.0)
}

type Inset = Int where 0 <= it <= 4

// A hole of 8 by 8, less an inset on each side, and the ground around it.
data Plot { has_lines: Bool, left: Inset, top: Inset, right: Inset, bottom: Inset }

// Plots lie in two rows of two. Their holes are at least a window of 3 apart.
fn Plot.hole(self, index: Int) -> Rect {
  (x, y) = (8 + 11 * (index % 2), 8 + 11 * (index / 2))
  Rect { left: x + @left, top: y + @top, right: x + 8 - @right, bottom: y + 8 - @bottom }
}

// The first plot's hole has no insets, so that there's always one deep enough to halve.
fn holes_of(plots: [Plot; 4]) -> List<Rect> {
  List.filled_by(4, i => if i == 0 { Rect.sized(8, 8, 8, 8) } else { plots[i].hole(i) })
}

fn ground_at(plots: [Plot; 4], at: Point) -> Int {
  if plots[at.x / 18 + 2 * (at.y / 18)].has_lines { lines_at(at) } else { tartan_at(at) }
}

fn matches_over(hole: Rect, field: Field) -> List<Match> {
  field.area()
    .points_where(corner => not window_at(corner, field.window).overlap(hole).points().is_empty())
    .filter_map(corner => field.get(corner))
}

test "each separate hole keeps the better of its own two fills" (plots: [Plot; 4], seed: u8) {
  var grid = Grid.filled_by(36, 36, at => ground_at(plots, at))
  for hole in holes_of(plots) { grid.erase(hole) }
  contest = contest_of(Job.new(grid, grid, absolute_gap, 3, Effort { passes: 1, rounds: 1 }), seed)
  for hole in holes_of(plots) {
    (grown, enlarged) = (matches_over(hole, contest.grown), matches_over(hole, contest.enlarged))
    is_enlarged_better = enlarged.sum(found => found.cost) < grown.sum(found => found.cost)
    expect matches_over(hole, contest.kept) == if is_enlarged_better { enlarged } else { grown }
  }
}

test "a coarse match suggests twice its offset, to the windows around its middle" {
  var coarse = Field.unmatched(Rect.sized(0, 0, 9, 9), 5)
  coarse.matches.set(Point { x: 3, y: 4 }, Match { source: Point { x: 8, y: 1 }, cost: 0.0 })
  advised = Rect.sized(0, 0, 20, 20).points().filter(at => suggested_source(at, coarse) is not none)
  expect advised == Rect.sized(8, 10, 2, 2).points()
  expect suggested_source(Point { x: 9, y: 10 }, coarse) == Point { x: 19, y: 4 }
}
