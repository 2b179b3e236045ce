// Finds the windows whose marks all pass a test, such as those that have no hole, or only holes.
import ./geometry { Point, Rect, comes_before }
import ./grid { Mark, Side }
import ./plane { Plane }

// Says, for each window inside `area`, whether all of its marks pass a test. It looks at each mark
// once, however large the window is.
pub fn windows_where_all(
  marks: Plane<Mark>,
  area: Rect,
  window: Side,
  test: fn(Mark) -> Bool,
) -> Plane<Bool> {
  claim result.area == area.corners(window)
  claim only_passing_windows(result, marks, window, test)
  claim misses_no_window(result, marks, window, test, area.left, area.bottom)

  var passes = Plane.filled(area.corners(window), false)

  // For each column, the height of the stack of passing marks, a window wide, that ends there.
  var heights = List.filled(area.width(), 0)
  for y in area.top..area.bottom {
    invariant every i, height in heights {
      is_full_stack(marks, area, area.left + i + 1, y, window, height, test)
    }

    var width = 0
    for x in area.left..area.right {
      invariant misses_no_window(passes, marks, window, test, x, y)
      invariant width >= 0
        and (x - width == area.left
          or (marks.area.has(Point { x: x - width - 1, y })
            and not test(marks.at(Point { x: x - width - 1, y }))))
      invariant every i, height in heights {
        is_full_stack(
          marks,
          area,
          area.left + i + 1,
          if area.left + i < x { y + 1 } else { y },
          window,
          height,
          test,
        )
      }

      invariant only_passing_windows(passes, marks, window, test)
      invariant all_pass(marks, x, y + 1, width, 1, test)
      invariant every i, height in heights {
        all_pass(
          marks,
          area.left + i + 1,
          if area.left + i < x { y + 1 } else { y },
          window,
          height,
          test,
        )
      }

      width = if test(marks.at(Point { x, y })) { width + 1 } else { 0 }
      height = if width >= window { heights[x - area.left] + 1 } else { 0 }
      heights[x - area.left] = height
      if height >= window {
        passes.set(Point { x: x - window + 1, y: y - window + 1 }, true)
      }
    }
  }

  passes
}

spec fn only_passing_windows(
  passes: Plane<Bool>,
  marks: Plane<Mark>,
  window: Int,
  test: fn(Mark) -> Bool,
) -> Bool {
  every corner: Point {
    if passes.area.has(corner) and passes.at(corner) {
      all_pass(marks, corner.x + window, corner.y + window, window, window, test)
    }
  }
}

// Whether every passing window whose last cell comes before (x, y) has been found.
spec fn misses_no_window(
  passes: Plane<Bool>,
  marks: Plane<Mark>,
  window: Int,
  test: fn(Mark) -> Bool,
  x: Int,
  y: Int,
) -> Bool {
  every corner: Point {
    if passes.area.has(corner)
        and comes_before(corner, x - window + 1, y - window + 1)
        and not passes.at(corner) {
      not all_pass(marks, corner.x + window, corner.y + window, window, window, test)
    }
  }
}

// Whether a stack is as high as it can be inside the area.
spec fn is_full_stack(
  marks: Plane<Mark>,
  area: Rect,
  right: Int,
  bottom: Int,
  width: Int,
  height: Int,
  test: fn(Mark) -> Bool,
) -> Bool {
  height >= 0
    and (right - width < area.left
      or bottom - height == area.top
      or (bottom - height > area.top
        and not all_pass(marks, right, bottom - height, width, 1, test)))
}

// Whether the rectangle of this size that ends just before `right` and `bottom` has only marks that
// pass.
spec fn all_pass(
  marks: Plane<Mark>,
  right: Int,
  bottom: Int,
  width: Int,
  height: Int,
  test: fn(Mark) -> Bool,
) -> Bool {
  every cell: Point {
    if right - width <= cell.x < right and bottom - height <= cell.y < bottom {
      marks.area.has(cell) and test(marks.at(cell))
    }
  }
}
