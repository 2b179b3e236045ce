import patchmatch { Distance, Field, Grid, Point, Rect, fill, match_between, match_within }
import random
import ./model { Sketch, Window, cells_of, drawn, windows_of }
import /fixtures/distances { gap, squared_gap }
import /fixtures/maps { static_at }

fn is_beside(a: Point, b: Point) -> Bool { (a.x - b.x).abs() + (a.y - b.y).abs() == 1 }

// The corners of the windows that are in regions, a row at a time.
fn in_regions(field: Field) -> List<Point> {
  field.regions().flat_map(region => region.windows).sorted_by(at => (at.y, at.x))
}

// The windows that have a cell that's known or forbidden.
fn showing_windows(grid: Grid<Int>, window: Size) -> List<Point> {
  windows_of(grid, window)
    .filter(corner => cells_of(corner, window).any(cell => grid.mark_at(cell) != :hole))
}

// Checks that the regions are made of just these windows.
fn expect_regions(field: Field, corners: [Point]) {
  regions = field.regions()
  expect in_regions(field) == corners
  expect regions
    .map(region => (-region.windows.size, region.windows[0].y, region.windows[0].x))
    .is_sorted()

  for region in regions {
    expect region.windows.min_by(at => (at.y, at.x)) == region.windows[0]
    for i, corner in region.windows {
      expect field.get(corner)?.source == corner.plus(region.offset)
      expect i == 0 or region.windows[..i].any(earlier => is_beside(earlier, corner))
      alike = corners.filter(at => is_beside(at, corner) and field.offset(at) == region.offset)
      expect alike.all(at => region.windows.has(at))
    }

    cells = region.windows.flat_map(corner => cells_of(corner, field.window))
    (xs, ys) = (cells.map(cell => cell.x), cells.map(cell => cell.y))
    expect xs.min() == region.bounds.left and xs.max() == region.bounds.right - 1
    expect ys.min() == region.bounds.top and ys.max() == region.bounds.bottom - 1
  }
}

test "regions are the joined groups of windows that show something and have one offset" (
  sketch: Sketch,
  window: Window,
  seed: u8,
) {
  grid = drawn(sketch)
  var rng = random.new(seed)
  field = match_within(grid, gap, () => rng.next(), window, passes: 2, min_shift: 1).field catch _ {
    return
  }

  expect_regions(field, showing_windows(grid, window))
}

test "so they are between two grids, where it's the target's holes that count" (
  sketches: (Sketch, Sketch),
  window: Window,
  seed: u8,
) {
  (target, source) = (drawn(sketches.0), drawn(sketches.1))
  var rng = random.new(seed)
  var search = match_between(target, source, gap, () => rng.next(), window, 0) catch _ { return }
  for _ in 0..3 {
    expect_regions(search.field, showing_windows(target, window))
    search.improve(() => rng.next())
  }
}

test "so they are in a fill's field, which has gaps between its holes" (
  sketch: Sketch,
  window: Window,
  seed: u8,
) {
  var rng = random.new(seed)
  field = fill(drawn(sketch), gap, () => rng.next(), window, 1, 1).field catch _ { return }
  expect_regions(field, field.area().points().filter(corner => field.get(corner) is not none))
}

test "a cloned piece and its original are the two largest regions" {
  (original, clone) = (Rect.sized(2, 3, 12, 11), Rect.sized(17, 8, 12, 11))
  offset = Point { x: 15, y: 5 }
  grid = Grid.filled_by(30, 20, at => static_at(if clone.has(at) { at.minus(offset) } else { at }))
  var rng = random.new(1)
  regions = match_within(grid, gap, () => rng.next(), window: 3, passes: 8).field.regions()
  there = try regions[..2].first_where(region => region.offset == offset)
  back = try regions[..2].first_where(region => region.offset == Point { x: -15, y: -5 })
  expect cells_of(Point { x: 2, y: 3 }, 9).all(corner => there.windows.has(corner))
  expect cells_of(Point { x: 17, y: 8 }, 9).all(corner => back.windows.has(corner))
}

test "flat ground, where every match ties, moves in a few large regions" {
  (target, source) = (Grid.filled_by(12, 12, _ => 1), Grid.filled_by(60, 60, _ => 1))
  var rng = random.new(each(0..5))
  expect match_between(target, source, gap, () => rng.next(), window: 3).field.regions().size <= 4
}

test "a target of nothing but holes is matched at no cost, and has no regions" {
  source = Grid.filled_by(12, 12, static_at)
  var target = copy source, rng = random.new(1)
  target.erase(target.area())
  field = match_between(target, source, squared_gap, () => rng.next(), window: 3).field
  expect target.area().points().count(corner => field.get(corner) is not none) == 100
  expect field.total_cost() == 0.0 and field.regions().is_empty()
}

test "a window of holes doesn't join the regions on either side of it" {
  source = Grid.filled_by(9, 3, at => at.x)
  var target = copy source, rng = random.new(each(1..=5))
  target.erase(Rect.sized(3, 0, 3, 3))
  regions = match_between(target, source, squared_gap, () => rng.next(), 3, 20).field.regions()
  expect regions.map(region => (region.offset, region.windows, region.bounds)) == [
    (Point { x: 0, y: 0 }, Rect.sized(0, 0, 3, 1).points(), Rect.sized(0, 0, 5, 3)),
    (Point { x: 0, y: 0 }, Rect.sized(4, 0, 3, 1).points(), Rect.sized(4, 0, 5, 3)),
  ]
}

const patch = Rect.sized(8, 8, 5, 5)

test "the windows inside a hole are matched but in no region, however many passes are made" {
  var grid = Grid.filled_by(20, 20, static_at), rng = random.new(1)
  grid.erase(patch)
  var search = match_within(grid, squared_gap, () => rng.next(), window: 3)
  search.improve(() => rng.next(), passes: each(0, 1))
  windows = Rect.sized(0, 0, 18, 18).points()
  expect windows.all(corner => search.field.get(corner) is not none)
  expect in_regions(search.field) == windows.filter(at => not Rect.sized(8, 8, 3, 3).has(at))
}

test "windows of forbidden cells are in regions" {
  var grid = Grid.filled_by(20, 20, static_at), rng = random.new(1)
  grid.forbid(patch)
  expect in_regions(match_within(grid, squared_gap, () => rng.next(), window: 3).field)
    == Rect.sized(0, 0, 18, 18).points()
}

test "so are the windows inside a hole that has been filled" {
  var grid = Grid.filled_by(20, 20, static_at), rng = random.new(1)
  grid.erase(patch)
  expect in_regions(fill(grid, squared_gap, () => rng.next(), window: 3).field)
    == Rect.sized(6, 6, 7, 7).points()
}
