import patchmatch { Distance, Filled, Grid, Point, Rect, fill, fill_from, match_within }
import random
import ./model { Sketch, Window, drawn, expect_sound_fill, fill_problem }
import /fixtures/distances { differ, gap }
import /fixtures/maps { static_at, tartan_at }

type Few = Int where 0 <= it <= 2

test "a fill copies recorded sources into the holes, and nothing else" (
  sketch: Sketch,
  window: Window,
  passes: Few,
  rounds: Few,
  seed: u8,
) {
  grid = drawn(sketch)
  var rng = random.new(seed)
  filled = fill(grid, gap, () => rng.next(), window, passes, rounds) catch problem {
    expect problem == fill_problem(grid, grid, window)
    return
  }

  expect_sound_fill(filled, grid, grid, window)
}

test "so does a fill from another grid" (sketches: (Sketch, Sketch), window: Window, seed: u8) {
  (target, source) = (drawn(sketches.0), drawn(sketches.1))
  var rng = random.new(seed)
  filled = fill_from(target, source, gap, () => rng.next(), window) catch problem {
    expect problem == fill_problem(target, source, window)
    return
  }

  expect_sound_fill(filled, target, source, window)
}

test "a grid of nothing but holes can be filled from another, but not from itself" {
  source = Grid.filled_by(16, 16, static_at)
  var target = Grid.filled_by(12, 9, _ => 0), rng = random.new(1)
  target.erase(target.area())
  expect_sound_fill(fill_from(target, source, gap, () => rng.next(), window: 3), target, source, 3)
  expect fill(target, gap, () => rng.next(), window: 3) fails :no_source
}

test "what's in a hole makes no difference" {
  hole = Rect.sized(5, 5, 11, 11)
  results = [0, 255].map(junk => {
    var grid = Grid.filled_by(28, 24, at => if hole.has(at) { junk } else { static_at(at) })
    grid.erase(hole)
    var rng = random.new(1)
    copy fill(grid, gap, () => rng.next(), window: 3, passes: 2).grid.cells()
  })

  expect results[0] == results[1]
}

fn brick_at(at: Point) -> Text {
  is_joint = at.x % 6 == if at.y / 3 % 2 == 0 { 1 } else { 4 }
  if at.y % 3 == 1 { "bed" } else if is_joint { "joint" } else { "brick" }
}

test "a wall is rebuilt exactly, in the middle, at an edge or in a corner" {
  wall = Grid.filled_by(34, 28, brick_at)
  var grid = copy wall, rng = random.new(1)
  grid.erase(each(Rect.sized(11, 9, 12, 10), Rect.sized(0, 8, 9, 9), Rect.sized(24, 19, 10, 9)))
  expect fill(grid, differ, () => rng.next()).grid.cells() == wall.cells()
}

test "streets are mended, and most of the result then moves as one region" {
  rows = ["#..#..#..#..#..#", "#..#..#????.#..#", "#######????#####", "#..#..#..#..#..#"]
  var map = Grid.new(16, 4, rows.flat_map(row => row.char_list())), rng = random.new(1)
  map.erase_where((_, tile) => tile == '?')
  map.forbid(Rect.sized(0, 0, 1, 4))
  filled = fill(map, differ, () => rng.next(), window: 3)
  expect filled.grid.cells().chunks(16).map(row => row.map(tile => "{tile}").join(""))
    == ["#..#..#..#..#..#", "#..#..#..#..#..#", "################", "#..#..#..#..#..#"]

  largest = match_within(filled.grid, differ, () => rng.next(), window: 3).field.regions()[0]
  expect largest.windows.size == 20 and largest.offset == Point { x: -3, y: 0 }
}

test "a forbidden thing isn't cloned, even where it would fit best" {
  (statue, twin) = (Rect.sized(2, 2, 4, 4), Rect.sized(12, 2, 4, 4))
  var grid =
    Grid.filled_by(20, 9, at => if statue.has(at) or twin.has(at) { "statue" } else { "lawn" })
  grid.erase(Rect.sized(13, 3, 2, 2))
  var rng = random.new(1)
  middle = Point { x: 13, y: 3 }
  expect fill(grid, differ, () => rng.next(), window: 3).grid.get(middle) == "statue"
  grid.forbid_where((_, tile) => tile == "statue")
  expect fill(grid, differ, () => rng.next(), window: 3).grid.get(middle) == "lawn"
}

test "a later fill may copy a filled cell, but still not a forbidden one" {
  (first, second) = (Point { x: 0, y: 0 }, Point { x: 1, y: 0 })
  var target = Grid.new(2, 1, [9, 0]), rng = random.new(each(1..=20))
  target.forbid_where((at, _) => at == first)
  target.erase_where((at, _) => at == second)
  source = fill_from(target, Grid.new(1, 1, [4]), differ, () => rng.next(), 1).grid
  expect source.cells() == [9, 4]
  expect source.mark_at(first) == :forbidden and source.mark_at(second) == :known

  var hole = Grid.new(1, 1, [0])
  hole.erase(hole.area())
  filled = fill_from(hole, source, differ, () => rng.next(), 1)
  expect filled.grid.cells() == [4] and filled.origin(first) == second
}

fn hills_at(at: Point) -> Int {
  height = 40.0 + 20.0 * (F64(at.x) / 3.1).sin() + 20.0 * (F64(at.y + at.x / 2) / 2.3).sin()
  height.to_int_clamped(0, 80) + static_at(at) / 64
}

test "rounds of refining leave the filled part more like the rest" {
  var grid = Grid.filled_by(30, 30, hills_at), rng = random.new(each(0..3))
  grid.erase(Rect.sized(10, 10, 9, 9))
  rough = fill(grid, gap, () => rng.next(), window: 5, passes: 1, rounds: 0)
  refined = fill(grid, gap, () => rng.next(), window: 5, passes: 1)
  expect refined.field.total_cost() < 0.9 * rough.field.total_cost()
}

// A window of 3 can't tell where in a square of 8 it is, but it can on a grid a quarter the size.
test "shapes that are larger than the window are rebuilt, by way of smaller grids" {
  tartan = Grid.filled_by(64, 64, tartan_at)
  var grid = copy tartan, rng = random.new(each(0..3))
  grid.erase(Rect.sized(20, 20, 24, 24))
  filled = fill(grid, gap, () => rng.next(), window: 3, rounds: 2)
  expect filled.grid.cells() == tartan.cells()
}

// The smaller grids have only the part of the target that's near the hole.
test "so they are wherever the hole lies in a larger grid" {
  tartan = Grid.filled_by(120, 104, tartan_at)
  var grid = copy tartan, rng = random.new(1)
  grid.erase(Rect.sized(each(61, 66, 71), each(50, 55), 24, 24))
  expect fill(grid, gap, () => rng.next(), window: 3, rounds: 2).grid.cells() == tartan.cells()
}

// The source's squares are out of step with the target's, so the halved target would mislead.
test "so they are from another grid" {
  tartan = Grid.filled_by(40, 40, tartan_at)
  source = Grid.filled_by(48, 44, at => tartan_at(at.plus(Point { x: 4, y: 8 })))
  var target = copy tartan, rng = random.new(each(0..3))
  target.erase(Rect.sized(12, 12, 16, 16))
  filled = fill_from(target, source, gap, () => rng.next(), window: 3, rounds: 2)
  expect filled.grid.cells() == tartan.cells()
}

fn mesh_at(at: Point) -> Int {
  if at.x % 4 == 1 or at.y % 4 == 1 { 5 } else { 6 }
}

fn hatching_at(at: Point) -> Int {
  if (at.x + at.y) % 4 == 1 { 5 } else { 6 }
}

// The tartan needs the smaller grids, which show the mesh but not the hatching.
test "two holes that need different fills are both rebuilt" {
  is_hatched = each(false, true)
  whole = Grid.filled_by(128, 64, at => {
    if at.x < 64 { tartan_at(at) } else if is_hatched { hatching_at(at) } else { mesh_at(at) }
  })

  var grid = copy whole, rng = random.new(each(0..3))
  grid.erase(Rect.sized(20, 20, 24, 24))
  grid.erase(Rect.sized(84, 20, 24, 24))
  expect wrong_cells(fill(grid, differ, () => rng.next(), window: 5), whole) == 0
}

fn wrong_cells(filled: Filled<Int>, whole: Grid<Int>) -> Int {
  whole.area().points().count(cell => filled.grid.get(cell) != whole.get(cell))
}

const statue_tile = 9

fn statue_differs(a: Int, b: Int, penalty: F64) -> Distance {
  if a != b and (a == statue_tile or b == statue_tile) { penalty } else { differ(a, b) }
}

// The windows over the statue pay the penalty, whichever way the hole is filled.
test "a tile that's like no other doesn't spoil the deep hole beside it" {
  statue = Point { x: 19, y: 19 }
  whole = Grid.filled_by(64, 64, at => if at == statue { statue_tile } else { tartan_at(at) })
  var grid = copy whole, rng = random.new(each(0..2))
  grid.erase(Rect.sized(20, 20, 24, 24))
  grid.forbid_where((at, _) => at == statue)
  penalty = each(1.0, 1e30, F64.max_value(), F64.infinity())
  filled = fill(grid, statue_differs(_, _, penalty), () => rng.next(), window: 3)
  expect wrong_cells(filled, whole) == 0
}

test "deep holes are filled soundly, whether or not the halved grids have a source" {
  var grid = Grid.filled_by(21, 15, static_at), rng = random.new(1)
  grid.erase(Rect.sized(0, 0, each(9, 14, 17, 18), each(11, 15)))
  grid.forbid(Rect.sized(19, 7, 1, 1))
  window = each(1, 2, 3)
  expect_sound_fill(
    fill(grid, gap, () => rng.next(), window, passes: 1, rounds: 1),
    grid,
    grid,
    window,
  )
}

fn dune_at(at: Point) -> F64 {
  (x, y) = (F64(at.x), F64(at.y))
  0.5 + 0.4 * (x / 3.0 + y / 2.0 + 1.2 * (y / 2.5).sin()).sin() + 0.08 * (x / 9.0).sin()
}

fn dune_gap(a: F64, b: F64) -> Distance { (a - b) * (a - b) }

// A few poor matches on the rim would send a ridge astray, with errors of about 0.2.
test "ridges are carried across a hole, even with no refining" {
  dunes = Grid.filled_by(72, 20, dune_at)
  var grid = copy dunes, rng = random.new(each(0..5)), error = 0.0
  grid.erase(Rect.sized(26, 6, 20, 8))
  filled = fill(grid, dune_gap, () => rng.next(), rounds: 0)
  for i, height in filled.grid.cells() { error += dune_gap(height, dunes.cells()[i]) }
  expect (error / 160.0).sqrt() < 0.12
}
