// Fills that are given a rule for joins. Those that need a rare tile are in rare_tiles.tests.
import patchmatch {
  Distance, Filled, Grid, Join, JoinDirection, JoinRule, Point, Rect, fill, fill_from, rule_from,
}
import random
import ./model { Sketch, Window, drawn, expect_sound_fill, grid_of }
import /fixtures/distances { differ, gap, placeholder }
import /fixtures/maps { static_at }
import /fixtures/rules { always_says, counts_across, is_near }

fn across(x: Int, y: Int) -> Join { Join { cell: Point { x, y }, direction: :across } }

fn down(x: Int, y: Int) -> Join { Join { cell: Point { x, y }, direction: :down } }

test "a row is filled so that it counts up" {
  target = grid_of(5, [1, placeholder, placeholder, placeholder, 5])
  var rng = random.new(each(1..=20))
  filled =
    fill_from(target, grid_of(5, [3, 5, 2, 1, 4]), differ, () => rng.next(), 1, fits: counts_across)
  expect filled.grid.cells() == [1, 2, 3, 4, 5] and filled.bad_joins == []
  for (x, from) in [(1, 2), (2, 0), (3, 4)] {
    expect filled.origin(Point { x, y: 0 }) == Point { x: from, y: 0 }
  }
}

test "a rule for joins across refuses every join of a column" {
  target = grid_of(1, [1, placeholder, placeholder, placeholder, 5])
  var rng = random.new(each(1..=20))
  filled =
    fill_from(target, grid_of(1, [3, 5, 2, 1, 4]), differ, () => rng.next(), 1, fits: counts_across)
  expect filled.bad_joins == [down(0, 0), down(0, 1), down(0, 2), down(0, 3)]
}

test "a hole that can't be closed is filled, and a join of two known cells isn't reported" {
  var source = grid_of(2, [2, 7]), rng = random.new(each(1..=20))
  source.forbid_where((_, value) => value == 2)
  target = grid_of(4, [1, placeholder, 3, 9])
  filled = fill_from(target, source, differ, () => rng.next(), 1, fits: counts_across)
  expect filled.grid.cells() == [1, 7, 3, 9]
  expect filled.bad_joins == [across(0, 0), across(1, 0)]
}

test "a hole is made to fit a forbidden cell, beside it or above it" {
  (width, hole) = each((2, Point { x: 1, y: 0 }), (1, Point { x: 0, y: 1 }))
  var target = grid_of(width, [1, placeholder]), rng = random.new(each(1..=20))
  target.forbid(Rect.sized(0, 0, 1, 1))
  filled = fill_from(target, grid_of(4, [7, 8, 2, 9]), differ, () => rng.next(), 1, fits: is_near)
  expect filled.grid.cells() == [1, 2] and filled.origin(hole) == Point { x: 2, y: 0 }
  expect filled.bad_joins == [] and filled.grid.mark_at(Point { x: 0, y: 0 }) == :forbidden
}

test "bad joins are listed a row at a time, with forbidden cells and none past the edge" {
  var grid = Grid.filled_by(5, 5, _ => 0), rng = random.new(1)
  grid.erase(Rect.sized(1, 0, 1, 2))
  grid.forbid(Rect.sized(0, 1, 1, 1))
  filled = fill(grid, differ, () => rng.next(), 3, fits: always_says(_, _, _, false))
  expect filled.grid.cells().all(value => value == 0)
  expect filled.bad_joins
    == [across(0, 0), across(1, 0), down(1, 0), across(0, 1), across(1, 1), down(1, 1)]
}

test "with no rule, or no holes, no join is bad" {
  var grid = Grid.filled_by(5, 5, at => at.x), rng = random.new(1)
  expect fill(grid, differ, () => rng.next(), fits: always_says(_, _, _, false)).bad_joins == []
  grid.erase(Rect.sized(0, 0, 2, 2))
  expect fill(grid, differ, () => rng.next(), 3).bad_joins == []
}

// Any rule at all for a sketch's four values.
type Allowed = [Bool; 32]

fn is_listed(first: Int, second: Int, direction: JoinDirection, allowed: Allowed) -> Bool {
  if first == placeholder or second == placeholder { panic("the rule was given a placeholder") }
  allowed[16 * Int(direction) + 4 * first + second]
}

// A slow model of the report: the joins that have a filled cell, and that the rule refuses.
fn bad_joins_of(filled: Grid<Int>, target: Grid<Int>, fits: JoinRule<Int>) -> List<Join> {
  var bad = List<Join>()
  for cell in target.area().points() {
    for (x, y, direction) in [(1, 0, JoinDirection.across), (0, 1, :down)] {
      next = cell.plus(Point { x, y })
      if not target.area().has(next) { continue }
      if target.mark_at(cell) != :hole and target.mark_at(next) != :hole { continue }
      first = filled.get(cell) else panic("a hole was left")
      second = filled.get(next) else panic("a hole was left")
      if not fits(first, second, direction) { bad.push(Join { cell, direction }) }
    }
  }

  bad
}

test "whatever the rule, a fill is sound and its report has exactly the bad joins" (
  sketches: (Sketch, Sketch),
  allowed: Allowed,
  window: Window,
  seed: u8,
) {
  (target, source) = (drawn(sketches.0), drawn(sketches.1))
  fits = is_listed(_, _, _, allowed)
  var rng = random.new(seed)
  filled = fill_from(target, source, gap, () => rng.next(), window, 1, 1, fits) catch _ { return }
  expect filled.bad_joins == bad_joins_of(filled.grid, target, fits)
  expect_sound_fill(filled, target, source, window)
}

type Extent = Int where 1 <= it <= 3

// The four holes are just a window apart, and three of them are at the grid's edge.
test "a rule makes no separate hole worse, and leaves alone one that was right" (
  refused: [u8; 3],
  extent: Extent,
  window: Extent,
  seed: u8,
) {
  var allowed = [true; 32]
  for pair in refused { allowed[pair % 32] = false }
  fits = is_listed(_, _, _, allowed)
  step = extent + window
  holes =
    Rect.sized(0, 0, 2, 2).points().map(at => Rect.sized(at.x * step, at.y * step, extent, extent))
  grid = grid_of(14, Rect.sized(0, 0, 14, 11).points().map(at => {
    if holes.any(hole => hole.has(at)) { placeholder } else { static_at(at) % 4 }
  }))

  var first = random.new(seed), second = random.new(seed)
  plain = fill(grid, gap, () => first.next(), window, 1, 2)
  ruled = fill(grid, gap, () => second.next(), window, 1, 2, fits)
  expect_sound_fill(ruled, grid, grid, window)
  for hole in holes {
    before = count_at(hole, bad_joins_of(plain.grid, grid, fits))
    after = count_at(hole, bad_joins_of(ruled.grid, grid, fits))
    expect after <= before
    if after == before {
      expect hole.points().all(cell => ruled.origin(cell) == plain.origin(cell))
    }
  }
}

fn count_at(hole: Rect, joins: [Join]) -> Int {
  joins.count(join => hole.has(join.cell) or hole.has(join.other()))
}

// Only the source's last window counts up, and all four cells have to move there together.
test "a grid that has just one window is mended by moving that window" {
  target = grid_of(2, [placeholder; 4])
  source = grid_of(5, [0, 0, 0, 2, 3, 0, 0, 0, 5, 6])
  var rng = random.new(each(1..=10))
  filled = fill_from(target, source, gap, () => rng.next(), 2, fits: counts_across)
  expect filled.grid.cells() == [2, 3, 5, 6]
  expect_sound_fill(filled, target, source, 2)
}

// With a window of 1, any of the four values could be copied.
test "a hole of one cell gets a value with the fewest bad joins" (
  around: [u8; 9],
  allowed: Allowed,
  seed: u8,
) {
  var cells = around.map(value => Int(value % 4)), rng = random.new(seed)
  cells[4] = placeholder
  (target, fits) = (grid_of(3, cells), is_listed(_, _, _, allowed))
  fewest = [0, 1, 2, 3]
    .map(value => {
      cells[4] = value
      bad_joins_of(grid_of(3, cells), target, fits).size
    })
    .min()

  filled = fill_from(target, grid_of(4, [0, 1, 2, 3]), gap, () => rng.next(), 1, fits: fits)
  expect filled.bad_joins.size == fewest
}

// How many more random numbers a fill takes with a rule that can't be met than with none.
fn draws_to_mend(passes: Size) -> Int {
  var grid = Grid.filled_by(6, 6, _ => 0), plain = 0, ruled = 0
  grid.erase(Rect.sized(2, 2, 2, 2))
  _ = fill(grid, differ, () => count_draw(edit plain), 1, passes)
  _ = fill(grid, differ, () => count_draw(edit ruled), 1, passes, fits: always_says(_, _, _, false))
  ruled - plain
}

fn count_draw(edit draws: Int) -> u64 {
  draws += 1
  0
}

test "mending gives up even if the numbers aren't random, and later with more passes" {
  expect 0 < draws_to_mend(0) < draws_to_mend(2) < draws_to_mend(6)
}

// All that a rule allows of the values from 0 to 7 and the placeholder.
fn pairs_allowed(fits: JoinRule<Int>, direction: JoinDirection) -> List<(Int, Int)> {
  Rect.sized(placeholder, placeholder, 9, 9)
    .points()
    .map(pair => (pair.y, pair.x))
    .filter(((first, second)) => fits(first, second, direction))
}

test "a sample's rule allows the pairs that it shows, apart from those with a hole" {
  var sample = grid_of(3, [1, 2, 3, 4, 5, 6])
  sample.erase_where((_, value) => value == 3)
  sample.forbid_where((_, value) => value == 4)
  fits = rule_from(sample)
  expect pairs_allowed(fits, :across) == [(1, 2), (4, 5), (5, 6)]
  expect pairs_allowed(fits, :down) == [(1, 4), (2, 5)]
}

test "so does any sample's" (sketch: Sketch) {
  sample = drawn(sketch)
  for (x, y, direction) in [(1, 0, JoinDirection.across), (0, 1, :down)] {
    shown = sample.area().points().filter_map(cell => {
      (Int(try sample.get(cell)), Int(try sample.get(cell.plus(Point { x, y }))))
    })

    expect Set.of(pairs_allowed(rule_from(sample), direction)) == Set.of(shown)
  }
}

test "a rule outlives its sample, whose cells may be texts" {
  fits = rule_from(Grid<Text>.new(2, 1, ["sea", "shore"]))
  expect fits("sea", "shore", :across) and not fits("shore", "sea", :across)
}
