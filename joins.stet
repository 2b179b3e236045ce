// Which cells may be neighbors, and where a filled grid breaks that rule.
import ./geometry { Point, Rect, comes_before }
import ./grid { Grid }

pub type JoinDirection = across | down

// Two cells that are side by side, or one above the other. `cell` is the left or upper one.
pub data Join { cell: Point, direction: JoinDirection }

// Says whether two values fit. It's given the left or upper one first.
pub type JoinRule<T: Owned> = fn(T, T, JoinDirection) -> Bool

// The right or lower cell.
pub fn Join.other(self) -> Point {
  match @direction {
    :across => Point { ..@cell, x: @cell.x + 1 }
    :down => Point { ..@cell, y: @cell.y + 1 }
  }
}

// A cell's four joins. At a grid's edge, some of them lead outside it.
pub fn joins_of(cell: Point) -> [Join; 4] {
  [
    Join { cell: Point { ..cell, y: cell.y - 1 }, direction: :down },
    Join { cell: Point { ..cell, x: cell.x - 1 }, direction: :across },
    Join { cell, direction: :across },
    Join { cell, direction: :down },
  ]
}

// The joins of a separate hole's cells, once each.
pub fn joins_around<T: Owned>(hole: [Point], target: Grid<T>) -> List<Join> {
  hole.flat_map(cell => {
    joins_of(cell).filter(join => join.cell == cell or target.mark_at(join.cell) != :hole)
  })
}

// The bad joins of a fill of `target` that start in an area, a row at a time.
pub fn bad_joins_in<T: Owned>(
  area: Rect,
  filled: Grid<T>,
  target: Grid<T>,
  take fits: JoinRule<T>,
) -> List<Join> {
  var found = List<Join>()
  for y in area.top..area.bottom {
    for x in area.left..area.right {
      across = Join { cell: Point { x, y }, direction: :across }
      down = Join { ..across, direction: :down }
      if across.is_bad(filled, target, fits) { found.push(across) }
      if down.is_bad(filled, target, fits) { found.push(down) }
    }
  }

  found
}

internal fn Join.is_bad<T: Owned>(
  self,
  filled: Grid<T>,
  target: Grid<T>,
  fits: JoinRule<T>,
) -> Bool {
  (target.mark_at(@cell) == :hole or target.mark_at(@other()) == :hole)
    and filled.get(@cell) is some(first)
    and filled.get(@other()) is some(second)
    and not fits(first, second, @direction)
}
