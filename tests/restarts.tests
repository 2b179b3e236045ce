// Searches that start from an earlier field.
import patchmatch { Distance, Field, Grid, Match, Point, Rect, fill, match_between, match_within }
import random
import ./model {
  Sketch, Window, cost_of, drawn, expect_sound_search, is_apart, is_clear, search_problem,
  windows_of,
}
import /fixtures/distances { differ, gap, squared_gap }
import /fixtures/maps { height_at }

type Maker = search | fill

// How an earlier field came about. Its grid, window and distance aren't those of the new search.
data Earlier { maker: Maker, sketch: Sketch, window: Window }

fn always_half(_: Int, _: Int) -> Distance { 0.5 }

// It's none if the earlier call was refused.
fn Earlier.field(self, edit rng: random.Rng) -> Field? {
  grid = drawn(@sketch)
  {
    match @maker {
      :search => match_between(grid, grid, always_half, () => rng.next(), @window, 0).field
      :fill => fill(grid, always_half, () => rng.next(), @window, 1, 1).field
    }
  } catch _ {
    none
  }
}

fn expect_carried(field: Field, earlier: Field, source: Grid<Int>, shift: Int) {
  for corner in field.area().points() {
    was = earlier.get(corner) else continue
    if is_clear(source, was.source, field.window) and is_apart(corner, was.source, shift) {
      expect field.get(corner)?.source == was.source
    }
  }
}

test "within a grid, any earlier field gives sound matches, and its allowed sources are kept" (
  history: Earlier,
  sketch: Sketch,
  window: Window,
  min_shift: Window?,
  seed: u8,
) {
  grid = drawn(sketch)
  shift = Int(min_shift else window)
  var rng = random.new(seed)
  earlier = history.field(edit rng) else return
  search = match_within(grid, gap, () => rng.next(), window, 0, min_shift, earlier) catch problem {
    expect problem == search_problem(grid, grid, window, shift)
    return
  }

  expect_sound_search(search.field, grid, grid, shift)
  expect_carried(search.field, earlier, grid, shift)
}

test "between grids, any earlier field gives sound matches, and its allowed sources are kept" (
  history: Earlier,
  sketches: (Sketch, Sketch),
  window: Window,
  seed: u8,
) {
  (target, source) = (drawn(sketches.0), drawn(sketches.1))
  var rng = random.new(seed)
  earlier = history.field(edit rng) else return
  search = match_between(target, source, gap, () => rng.next(), window, 0, earlier) catch problem {
    expect problem == search_problem(target, source, window, 0)
    return
  }

  expect_sound_search(search.field, target, source, 0)
  expect_carried(search.field, earlier, source, 0)
}

test "in any later pass, a window gives up an allowed earlier source only for a cheaper one" (
  history: Earlier,
  sketches: (Sketch, Sketch),
  window: Window,
  seed: u8,
) {
  (target, source) = (drawn(sketches.0), drawn(sketches.1))
  var rng = random.new(seed)
  earlier = history.field(edit rng) else return
  var search = match_between(target, source, gap, () => rng.next(), window, 1, earlier) catch _ {
    return
  }

  for _ in 0..3 {
    for corner in windows_of(target, window) {
      (was, now) = (earlier.get(corner) else continue, try search.field.get(corner))
      if now.source == was.source or not is_clear(source, was.source, window) { continue }
      expect now.cost < cost_of(target, corner, source, was.source, window)
    }

    search.improve(() => rng.next())
  }
}

fn matches_of(field: Field) -> List<Match> {
  field.area().points().filter_map(corner => field.get(corner))
}

fn sources_of(field: Field) -> List<(Int, Int)> {
  matches_of(field).map(found => (found.source.x, found.source.y))
}

fn costs_of(field: Field) -> List<F64> { matches_of(field).map(found => found.cost) }

fn heights(phase: Int = 1) -> Grid<Int> { Grid.filled_by(48, 48, at => height_at(at, phase)) }

fn field_within(grid: Grid<Int>) -> Field {
  var rng = random.new(1)
  match_within(grid, squared_gap, () => rng.next()).field
}

test "with no passes, the same grid gets the same sources, costs and regions" {
  map = heights()
  expect map.cells()[..3] == [1891, 1625, 1339]
  earlier = field_within(map)
  var rng = random.new(2)
  field = match_within(map, squared_gap, () => rng.next(), passes: 0, start_from: earlier).field
  expect matches_of(field) == matches_of(earlier) and field.regions() == earlier.regions()
}

test "a smaller window keeps the sources, and has its own costs" {
  map = heights()
  earlier = field_within(map)
  var rng = random.new(2)
  field = match_within(map, squared_gap, () => rng.next(), 5, 0, start_from: earlier).field
  expect matches_of(field).size == 1936 and matches_of(earlier).size == 1764
  for corner in earlier.area().points() {
    found = try field.get(corner)
    var cost = 0.0
    for step in Rect.sized(0, 0, 5, 5).points() {
      cost += squared_gap(try map.get(corner.plus(step)), try map.get(found.source.plus(step)))
    }

    expect found.source == earlier.get(corner)?.source and found.cost == cost
  }
}

test "a search can start from a fill's field" {
  var erased = heights(), rng = random.new(1)
  erased.erase(Rect.sized(18, 18, 12, 12))
  filled = fill(erased, squared_gap, () => rng.next())
  field =
    match_between(filled.grid, erased, squared_gap, () => rng.next(), 7, 0, filled.field).field

  over_hole = filled.field.area().points().filter(corner => filled.field.get(corner) is not none)
  expect matches_of(field).size == 1764 and over_hole.size == 324
  expect over_hole.all(corner => field.get(corner) == filled.field.get(corner))
}

fn row(cells: [Int]) -> Grid<Int> { Grid.filled_by(cells.size, 1, at => cells[at.x]) }

const source_row: List<Int> = [3, 1, 2, 9]

fn field_of_row() -> Field {
  var rng = random.new(1)
  match_between(row([1, 2, 3]), row(source_row), squared_gap, () => rng.next(), 1, 50).field
}

fn restarted(cells: [Int], take distance: fn(Int, Int) -> Distance) -> Field {
  var rng = random.new(2)
  match_between(row(cells), row(source_row), distance, () => rng.next(), 1, 0, field_of_row()).field
}

test "costs are measured again, on the new grid and by the new distance" {
  expect sources_of(field_of_row()) == [(1, 0), (2, 0), (0, 0)]
  expect costs_of(field_of_row()) == [0.0, 0.0, 0.0]

  (squared, plain) = (restarted([1, 9, 3], squared_gap), restarted([1, 9, 3], differ))
  expect sources_of(squared) == [(1, 0), (2, 0), (0, 0)] and costs_of(squared) == [0.0, 49.0, 0.0]
  expect sources_of(plain) == [(1, 0), (2, 0), (0, 0)] and costs_of(plain) == [0.0, 1.0, 0.0]
}

test "more passes improve the new field, and leave the earlier one as it was" {
  (earlier, target, source) = (field_of_row(), row([1, 9, 3]), row(source_row))
  var rng = random.new(2)
  var search = match_between(target, source, squared_gap, () => rng.next(), 1, 0, earlier)
  search.improve(() => rng.next(), 50)
  expect sources_of(search.field)[1] == (3, 0) and search.field.total_cost() == 0.0
  expect earlier.get(Point { x: 1, y: 0 }) == Match { source: Point { x: 2, y: 0 }, cost: 0.0 }
}

test "the target may have grown or shrunk" {
  longer = sources_of(restarted([1, 2, 3, 9], squared_gap))
  expect longer.size == 4 and longer[..3] == [(1, 0), (2, 0), (0, 0)]
  expect sources_of(restarted([1, 2], squared_gap)) == [(1, 0), (2, 0)]
}

test "a field can be kept while its grid changes, and a search can replace the one it starts from" {
  var map = heights(), rng = random.new(1)
  earlier = match_within(map, squared_gap, () => rng.next(), passes: 1).field
  map.forbid(Rect.sized(0, 0, 4, 4))

  var search = match_within(map, squared_gap, () => rng.next(), passes: 0, start_from: earlier)
  before = matches_of(search.field)
  search = match_within(map, squared_gap, () => rng.next(), passes: 0, start_from: search.field)
  search = match_between(map, map, squared_gap, () => rng.next(), 7, 0, search.field)
  expect matches_of(search.field) == before
}

test "a loop can carry an optional field from each search to the next" {
  var map = heights(), rng = random.new(1), latest: Field? = none
  var costs = List<F64>()
  for x in 0..3 {
    search = match_within(map, squared_gap, () => rng.next(), passes: 2, start_from: latest)
    latest = search.field
    map.erase(Rect.sized(x, 0, 1, 1))
    costs.push((try latest).total_cost())
  }

  expect costs[2] < costs[0]
}

type Loss = erased | forbidden | cut_off

test "a window whose earlier source is lost gets a guess, and the others keep theirs" {
  var source = row([1, 2, 9])
  match each(Loss.all) {
    :erased => source.erase(Rect.sized(2, 0, 1, 1))
    :forbidden => source.forbid(Rect.sized(2, 0, 1, 1))
    :cut_off => source = row([1, 2])
  }

  stuck = each(0..2)
  field =
    match_between(row([1, 2, 3]), source, differ, () => u64(stuck), 1, 0, field_of_row()).field
  expect sources_of(field) == [(1, 0), (stuck, 0), (0, 0)]
}

test "so does one whose earlier source is too near now, or is the window itself" {
  grid = row([1, 2, 3, 4, 5])
  earlier = match_between(grid, grid, differ, () => 1, 1, 0).field
  expect sources_of(earlier) == List.filled(5, (1, 0))

  near = match_within(grid, differ, () => 4, 1, 0, start_from: earlier).field
  expect sources_of(near) == [(1, 0), (4, 0), (1, 0), (1, 0), (1, 0)]
  far = match_within(grid, differ, () => 4, 1, 0, min_shift: 2, start_from: earlier).field
  expect sources_of(far) == [(4, 0), (4, 0), (4, 0), (1, 0), (1, 0)]
}

test "a larger window loses the sources that it no longer fits" {
  grid = Grid.filled_by(3, 3, at => at.x)
  (stuck, was, now) = each((4, (1, 1), (1, 1)), (5, (2, 1), (0, 0)), (7, (1, 2), (0, 0)))
  earlier = match_between(grid, grid, differ, () => u64(stuck), 1, 0).field
  field = match_between(grid, grid, differ, () => 0, 2, 0, earlier).field
  expect sources_of(earlier) == List.filled(9, was) and sources_of(field) == List.filled(4, now)
}

test "it's the new grid's holes that keep a window out of the regions" {
  whole = row([1, 2, 3])
  var holed = copy whole
  holed.erase(Rect.sized(1, 0, 1, 1))
  source = row(source_row)
  with_hole = match_between(holed, source, differ, () => 0, 1, 0, field_of_row()).field
  expect sources_of(with_hole) == sources_of(field_of_row())
  expect with_hole.regions().sum(region => region.windows.size) == 2
  mended = match_between(whole, source, differ, () => 0, 1, 0, with_hole).field
  expect mended.regions() == field_of_row().regions()
}

// Every match costs 0. The first three windows have earlier sources, and the rest guess 0.
test "on flat ground, only the windows that had to guess take a neighbor's offset" {
  flat = row([0; 9])
  earlier = match_between(row([0; 3]), flat, differ, () => 4, 1, 0).field
  field = match_between(row([0; 6]), flat, differ, () => 0, 1, 1, earlier).field
  expect columns_of(field) == [4, 4, 4, 5, 6, 7]
}

fn columns_of(field: Field) -> List<Int> { matches_of(field).map(found => found.source.x) }

// Only the middle window's earlier source, the 9, costs more than 0 in the second search.
test "a window that has left its earlier source settles ties like any other" {
  var rng = random.new(each(1..=20))
  counting = row([0, 1, 2, 3, 4, 5, 6, 7, 8])
  earlier = match_between(row([2, 0, 7]), counting, squared_gap, () => rng.next(), 1, 50).field
  expect columns_of(earlier) == [2, 0, 7]

  (target, source) = (row([0, 0, 0]), row([9, 0, 0, 0, 0, 0, 0, 0, 0]))
  var search = match_between(target, source, squared_gap, () => rng.next(), 1, 0, earlier)
  search.improve(() => rng.next())
  expect columns_of(search.field) == [2, 3, 7]
  search.improve(() => rng.next())
  expect columns_of(search.field) == [2, 6, 7]
}

test "an empty field is the same as none" {
  map = heights()
  empty = fill(map, squared_gap, () => 0).field
  var rng = random.new(1)
  expect matches_of(match_within(map, squared_gap, () => rng.next(), start_from: empty).field)
    == matches_of(field_within(map))
}

test "the passes follow as in a new search, and are counted from 0" {
  map = heights()
  var rng = random.new(1)
  var first = match_within(map, squared_gap, () => rng.next(), passes: 0)
  guesses = first.field

  var same_rng = copy rng
  first.improve(() => rng.next(), 3)
  again = match_within(map, squared_gap, () => same_rng.next(), passes: 3, start_from: guesses)
  expect matches_of(again.field) == matches_of(first.field) and same_rng.next() == rng.next()
  expect match_within(map, squared_gap, () => 0, passes: 1, start_from: first.field).passes_made
    == 1
}

test "so they do between two grids, all at once or one at a time" {
  (target, source) = (heights(1), heights(2))
  var rng = random.new(1)
  earlier = match_between(target, source, squared_gap, () => rng.next(), passes: 0).field

  var first = random.new(2), second = random.new(2)
  whole = match_between(target, source, squared_gap, () => first.next(), 7, 3, earlier)
  var stepped = match_between(target, source, squared_gap, () => second.next(), 7, 0, earlier)
  for _ in 0..3 { stepped.improve(() => second.next()) }
  expect whole.passes_made == 3 and matches_of(whole.field) != matches_of(earlier)
  expect matches_of(whole.field) == matches_of(stepped.field) and first.next() == second.next()
}
