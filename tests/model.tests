// Small generated grids, and the rules of NOTES.md as slow code that only reads a grid's cells and
// marks.
import patchmatch { Field, Filled, Grid, Point, Problem, Rect }
import /fixtures/distances { gap, placeholder }

pub type Length = Int where 1 <= it <= 9
pub type Window = Int where 1 <= it <= 4
pub data Blot { x: Length, y: Length, width: Window, height: Window }
pub type Blots = List<Blot> where it.size <= 3

// There are few values, so that matches often tie.
pub data Sketch { width: Length, height: Length, values: [u8; 11], holes: Blots, forbidden: Blots }

fn Blot.rect(self) -> Rect { Rect.sized(@x - 2, @y - 2, @width, @height) }

pub fn drawn(sketch: Sketch) -> Grid<Int> {
  var grid = Grid.filled_by(sketch.width, sketch.height, point => {
    if sketch.holes.any(hole => hole.rect().has(point)) { return placeholder }
    Int(sketch.values[(point.x * point.x + 3 * point.y) % 11] % 4)
  })

  grid.erase_where((_, value) => value == placeholder)
  for blot in sketch.forbidden { grid.forbid(blot.rect()) }
  grid
}

// A grid of some width, with a hole wherever a cell is `placeholder`.
pub fn grid_of(width: Int, cells: [Int]) -> Grid<Int> {
  var grid = Grid.new(width, cells.size / width, cells)
  grid.erase_where((_, value) => value == placeholder)
  grid
}

pub fn cells_of(corner: Point, window: Size) -> List<Point> {
  Rect.sized(corner.x, corner.y, window, window).points()
}

pub fn windows_of(grid: Grid<Int>, window: Size) -> List<Point> {
  grid.area().points().filter(corner => {
    corner.x + window <= grid.width() and corner.y + window <= grid.height()
  })
}

pub fn is_clear(grid: Grid<Int>, corner: Point, window: Size) -> Bool {
  cells_of(corner, window).all(cell => grid.mark_at(cell) == :known)
}

pub fn is_apart(a: Point, b: Point, shift: Int) -> Bool {
  (a.x - b.x).abs() >= shift or (a.y - b.y).abs() >= shift
}

pub fn cost_of(
  target: Grid<Int>,
  corner: Point,
  source: Grid<Int>,
  from: Point,
  window: Size,
) -> F64 {
  var total = 0.0
  for step in cells_of(Point { x: 0, y: 0 }, window) {
    theirs = source.get(from.plus(step)) else panic("the source has no such cell")
    if target.get(corner.plus(step)) is some(ours) { total += gap(ours, theirs) }
  }

  total
}

// Why a search can't be done, or none if it can.
pub fn search_problem(target: Grid<Int>, source: Grid<Int>, window: Size, shift: Int) -> Problem? {
  windows = windows_of(target, window)
  sources = windows_of(source, window).filter(corner => is_clear(source, corner, window))
  if windows.is_empty() { return :window_too_large }
  if sources.is_empty() { return :no_source }
  lonely = try windows.first_where(corner => not sources.any(from => is_apart(corner, from, shift)))
  :no_source_elsewhere(lonely)
}

pub fn expect_sound_search(field: Field, target: Grid<Int>, source: Grid<Int>, shift: Int) {
  windows = windows_of(target, field.window)
  expect field.area().points() == windows
  var total = 0.0
  for corner in windows {
    found = field.get(corner) else panic("a window has no match")
    expect is_clear(source, found.source, field.window) and is_apart(corner, found.source, shift)
    expect found.cost == cost_of(target, corner, source, found.source, field.window)
    total += found.cost
  }

  expect field.total_cost() == total
}

// Why a fill can't be done, or none if it can.
pub fn fill_problem(target: Grid<Int>, source: Grid<Int>, window: Size) -> Problem? {
  if target.area().points().all(cell => target.mark_at(cell) != :hole) { return none }
  if windows_of(target, window).is_empty() { return :window_too_large }
  if windows_of(source, window).any(corner => is_clear(source, corner, window)) { return none }
  :no_source
}

pub fn expect_sound_fill(filled: Filled<Int>, target: Grid<Int>, source: Grid<Int>, window: Size) {
  expect filled.grid.area() == target.area()
  for cell in target.area().points() {
    if target.mark_at(cell) != :hole {
      expect filled.grid.get(cell) == target.get(cell) and filled.origin(cell) is none
      expect filled.grid.mark_at(cell) == target.mark_at(cell)
      continue
    }

    origin = filled.origin(cell) else panic("a hole has no origin")
    expect source.mark_at(origin) == :known and filled.grid.mark_at(cell) == :known
    expect filled.grid.get(cell) == source.get(origin)
    covering = cells_of(Point { x: cell.x - window + 1, y: cell.y - window + 1 }, window)
    expect covering.any(corner => filled.field.offset(corner) == origin.minus(cell))
  }

  for corner in windows_of(target, window) {
    touched = cells_of(corner, window).any(cell => target.mark_at(cell) == :hole)
    expect (filled.field.get(corner) is not none) == touched
    found = filled.field.get(corner) else continue
    expect is_clear(source, found.source, window)
    expect found.cost == cost_of(filled.grid, corner, source, found.source, window)
  }

  expect filled.field.regions().sum(region => region.windows.size)
    == target.area().points().count(corner => filled.field.get(corner) is not none)
}
