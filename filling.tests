import random

fn gap(a: Int, b: Int) -> Distance { F64((a - b).abs()) }

fn refined_cost(job: Job<Int>, take canvas: Canvas<Int>, edit rng: random.Rng) -> F64 {
  canvas.refine(job, () => rng.next())
  canvas.field.total_cost()
}

// Halving drops the lines of the first grid, and the second's squares are larger than the window.
fn lines_at(at: Point) -> Int {
  if at.x % 4 == 1 or at.y % 4 == 1 { 9 } else { 0 }
}

fn squares_at(at: Point) -> Int { at.x / 8 % 2 + 2 * (at.y / 8 % 2) }

// Checks which fill is kept, and returns how much worse the enlarged one was than the grown one.
fn checked_margin(cell_at: fn(Point) -> Int, seed: Int) -> F64 {
  var grid = Grid.filled_by(48, 48, cell_at), rng = random.new(seed)
  grid.erase(Rect.sized(18, 18, 14, 14))
  job = Job.new(grid, grid, gap, 4, Effort { passes: 3, rounds: 1 })
  coarse = coarse_field(job, () => rng.next()) else panic("the hole is deep enough to halve")

  var replay = copy rng
  grown = refined_cost(job, Canvas.grown(job, () => replay.next()), edit replay)
  enlarged = refined_cost(job, Canvas.enlarged(job, coarse, () => replay.next()), edit replay)
  expect best_canvas(job, coarse, () => rng.next()).field.total_cost() == min(grown, enlarged)
  enlarged - grown
}

test "a grown fill is kept when it matches better than an enlarged one" {
  expect [0, 1, 2, 3].map(seed => checked_margin(lines_at, seed)).any(margin => margin > 0.0)
}

test "an enlarged fill is kept when it matches better than a grown one" {
  expect [0, 1, 2, 3].map(seed => checked_margin(squares_at, seed)).any(margin => margin < 0.0)
}
