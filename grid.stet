// A rectangle of the user's own cells, some of which may be holes or forbidden as sources.
import ./geometry { Point, Rect, comes_before }
import ./plane { Plane }

// A known cell may be copied. A forbidden one is known too, but no source window may touch it. A
// hole has no value, and what's stored there is only a placeholder.
pub type Mark = known | forbidden | hole

pub type Side = Int where it >= 1

pub type Grid<T: Owned> { internal values: Plane<T>, internal marks: Plane<Mark> }
  where values.area == marks.area and values.area.left == 0 and values.area.top == 0

pub data BadShape { width: Int, height: Int, cell_count: Size }

BadShape is Shown {
  fn text(self) -> Text {
    "{@cell_count} cells don't make a grid of {@width} by {@height}"
  }
}

// Makes a grid of known cells, which are given a row at a time. It needs at least one.
pub fn Grid.new(width: Int, height: Int, take cells: List<T>) -> Grid<T> fails BadShape {
  claim succeeds == (width >= 1 and height >= 1 and width * height == cells.size)
  claim if succeeds {
    result.is_all_known(width, height) and identical(result.cells(), old cells)
  }

  if width < 1 or height < 1 or width.checked_mul(height) != cells.size {
    fail BadShape { width, height, cell_count: cells.size }
  }

  Grid.of_known(Plane.new(Rect.sized(0, 0, width, height), cells))
}

// Makes a grid of known cells, by asking for each one.
pub fn Grid.filled_by(width: Side, height: Side, cell_at: fn(Point) -> T) -> Grid<T> {
  claim result.is_all_known(width, height)

  Grid.of_known(Plane.filled_by(Rect.sized(0, 0, width, height), cell_at))
}

internal fn Grid.of_known(take values: Plane<T>) -> Grid<T> {
  marks = Plane.filled(values.area, Mark.known)
  Grid { values, marks }
}

pub fn Grid.area(self) -> Rect { @values.area }

pub fn Grid.width(self) -> Int { @values.area.right }

pub fn Grid.height(self) -> Int { @values.area.bottom }

internal fn Grid.fits(self, window: Side) -> Bool { window <= @width() and window <= @height() }

internal fn Grid.has_window(self, corner: Point, window: Side) -> Bool {
  0 <= corner.x <= @width() - window and 0 <= corner.y <= @height() - window
}

// All the cells, a row at a time, with their placeholders where there are holes.
pub fn Grid.cells(self) -> [T] { @values.items }

// Returns none for a hole, or for a point outside the grid.
pub fn Grid.get(self, point: Point) -> read T? {
  claim if 0 <= point.x < @width() and 0 <= point.y < @height() and @mark_at(point) != :hole {
    result is some(value) and identical(value, @cells()[point.y * @width() + point.x])
  } else {
    result is none
  }

  if @mark_at(point) is none | some(:hole) { none } else { @values.at(point) }
}

// Returns none for a point outside the grid.
pub fn Grid.mark_at(self, point: Point) -> Mark? { try @marks.get(point) }

pub fn Grid.has_holes(self) -> Bool {
  claim result == any cell: Point { @mark_at(cell) == :hole }

  prove if @marks.items.find(:hole) is some(i) {
    @mark_at(Point { x: i % @width(), y: i / @width() }) == :hole
  }

  @marks.items.has(:hole)
}

// Stores a value in a cell, which is then known.
internal fn Grid.put(edit self, point: Point, take value: T) {
  @values.set(point, value)
  @marks.set(point, :known)
}

// Makes holes of the cells in a rectangle, which may hang over the grid's edge.
pub fn Grid.erase(edit self, rect: Rect) {
  claim @is_marked_from(old self, :hole, (cell, _) => rect.has(cell))

  @raise_marks(rect, :hole)
}

// Makes holes of the cells that pass a test, such as those that hold a "no data" value.
pub fn Grid.erase_where(edit self, test: fn(Point, T) -> Bool) {
  claim @is_marked_from(old self, :hole, test)

  @raise_marks_where(test, :hole)
}

// Keeps source windows off a rectangle, which may hang over the grid's edge. Holes stay holes.
pub fn Grid.forbid(edit self, rect: Rect) {
  claim @is_marked_from(old self, :forbidden, (cell, _) => rect.has(cell))

  @raise_marks(rect, :forbidden)
}

// Keeps source windows off the cells that pass a test. Holes stay holes.
pub fn Grid.forbid_where(edit self, test: fn(Point, T) -> Bool) {
  claim @is_marked_from(old self, :forbidden, test)

  @raise_marks_where(test, :forbidden)
}

fn Grid.raise_marks(edit self, rect: Rect, mark: Mark) {
  inside = rect.overlap(@area())
  for y in inside.top..inside.bottom {
    for x in inside.left..inside.right {
      invariant @is_marked_from(
        old self,
        mark,
        (cell, _) => inside.has(cell) and comes_before(cell, x, y),
      )

      if @marks.at(Point { x, y }) != :hole { @marks.set(Point { x, y }, mark) }
    }
  }
}

fn Grid.raise_marks_where(edit self, test: fn(Point, T) -> Bool, mark: Mark) {
  for y in 0..@height() {
    for x in 0..@width() {
      invariant @is_marked_from(
        old self,
        mark,
        (cell, value) => comes_before(cell, x, y) and test(cell, value),
      )

      point = Point { x, y }
      if @marks.at(point) != :hole and test(point, @values.at(point)) { @marks.set(point, mark) }
    }
  }
}

spec fn Grid.is_all_known(self, width: Int, height: Int) -> Bool {
  @width() == width and @height() == height and every cell: Point {
    @mark_at(cell)
      == if 0 <= cell.x < width and 0 <= cell.y < height { some(Mark.known) } else { none }
  }
}

// Whether the chosen cells have been given a mark, unless they're holes, and nothing else differs.
spec fn Grid.is_marked_from(
  self,
  before: Grid<T>,
  mark: Mark,
  is_chosen: fn(Point, T) -> Bool,
) -> Bool {
  identical(@values, before.values) and every cell: Point {
    if before.mark_at(cell) is some(was) {
      @mark_at(cell) == if was != :hole and is_chosen(cell, @values.at(cell)) { mark } else { was }
    }
  }
}
