// Which cells may be neighbors, and where a filled grid breaks that rule.
import ./geometry { Point, Rect, comes_before }
import ./grid { Grid }

pub type JoinDirection = across | down

// Two cells that are side by side, or one above the other. `cell` is the left or upper one.
pub data Join { cell: Point, direction: JoinDirection }

// Says whether two values fit. It's given the left or upper one first.
pub type JoinRule<T: Owned> = fn(T, T, JoinDirection) -> Bool

// A fill's rule. A JoinRule owns its settings, which may be a large table, so this can't be copied.
pub unique type Rule<T: Owned> { pub fits: JoinRule<T> }

// Whether a join would fit if one of its cells had this value. It does if the other is a hole, or
// is outside the grid.
pub fn Rule.allows_at(self, cell: Point, value: T, join: Join, grid: Grid<T>) -> Bool {
  if join.cell == cell {
    @fits(value, grid.get(join.other()) else return true, join.direction)
  } else {
    @fits(grid.get(join.cell) else return true, value, join.direction)
  }
}

// The rule of a fill that's given none.
pub fn allows_all<T: Owned>(_: T, _: T, _: JoinDirection) -> Bool { true }

// The right or lower cell.
pub fn Join.other(self) -> Point {
  match @direction {
    :across => Point { ..@cell, x: @cell.x + 1 }
    :down => Point { ..@cell, y: @cell.y + 1 }
  }
}

// The one of its cells that isn't `cell`.
internal fn Join.neighbor_of(self, cell: Point) -> Point {
  if @cell == cell { @other() } else { @cell }
}

// A cell's four joins. At a grid's edge, some of them lead outside it.
pub fn joins_of(cell: Point) -> [Join; 4] {
  [
    Join { cell: Point { ..cell, y: cell.y - 1 }, direction: :down },
    Join { cell: Point { ..cell, x: cell.x - 1 }, direction: :across },
    Join { cell, direction: :across },
    Join { cell, direction: :down },
  ]
}

// The joins of a separate hole's cells, once each.
pub fn joins_around<T: Owned>(hole: [Point], target: Grid<T>) -> List<Join> {
  hole.flat_map(cell => {
    joins_of(cell).filter(join => join.cell == cell or target.mark_at(join.cell) != :hole)
  })
}

// The bad joins of a fill of `target`, whose holes are all inside `bounds`.
pub fn bad_joins_in<T: Owned>(
  bounds: Rect,
  filled: Grid<T>,
  target: Grid<T>,
  rule: Rule<T>,
) -> List<Join> {
  proved require every cell: Point {
    if target.mark_at(cell) == :hole { bounds.has(cell) }
  }

  claim Judge { filled, target, fits: rule.fits }.is_report(result)

  spec judge = Judge { filled, target, fits: rule.fits }
  area = bounds.grown(1)
  var found = List<Join>()
  for y in area.top..area.bottom {
    for x in area.left..area.right {
      invariant judge.is_report_before(found, x, y)

      across = Join { cell: Point { x, y }, direction: :across }
      down = Join { ..across, direction: :down }
      if across.is_bad(filled, target, rule) { found.push(across) }
      if down.is_bad(filled, target, rule) { found.push(down) }
    }
  }

  found
}

internal fn Join.is_bad<T: Owned>(self, filled: Grid<T>, target: Grid<T>, rule: Rule<T>) -> Bool {
  claim result == Judge { filled, target, fits: rule.fits }.is_bad(self)

  (target.mark_at(@cell) == :hole or target.mark_at(@other()) == :hole)
    and filled.get(@cell) is some(first)
    and filled.get(@other()) is some(second)
    and not rule.fits(first, second, @direction)
}

// All that decides which joins are bad. `target` is the grid as it was given, with its holes.
pub spec data Judge<T: Owned> { filled: Grid<T>, target: Grid<T>, fits: JoinRule<T> }

// Whether a list has every bad join once, in order, and nothing else.
pub spec fn Judge.is_report(self, joins: [Join]) -> Bool {
  opaque

  are_in_order(joins) and every join: Join { joins.has(join) == @is_bad(join) }
}

// The same, for the joins whose first cell comes before (x, y).
spec fn Judge.is_report_before(self, joins: [Join], x: Int, y: Int) -> Bool {
  are_in_order(joins) and every join: Join {
    joins.has(join) == (comes_before(join.cell, x, y) and @is_bad(join))
  }
}

spec fn Judge.is_bad(self, join: Join) -> Bool {
  if not @filled.area().has(join.cell) { return false }
  Point { x, y } = join.cell
  next = if join.direction == :across { Point { x: x + 1, y } } else { Point { x, y: y + 1 } }
  (@target.mark_at(join.cell) == :hole or @target.mark_at(next) == :hole)
    and @filled.get(join.cell) is some(first)
    and @filled.get(next) is some(second)
    and known_fit(@fits, first, second, join.direction) == false
}

// A row at a time, with across before down. So no join is there twice.
spec fn are_in_order(joins: [Join]) -> Bool {
  every i in 1..joins.size {
    (earlier, later) = (joins[i - 1], joins[i])
    comes_before(earlier.cell, later.cell.x, later.cell.y)
      or (earlier.cell == later.cell and earlier.direction == :across and later.direction == :down)
  }
}

// To a proof, this is none if the user's rule panics or never returns, and then so does the fill.
fn known_fit<T: Owned>(
  take fits: JoinRule<T>,
  first: T,
  second: T,
  direction: JoinDirection,
) -> Bool? {
  fits(first, second, direction)
}
