// Groups a field's windows into the regions that moved together.
import ./field { Field }
import ./geometry { Point, Rect, comes_before, window_at }
import ./plane { Plane }

// Windows that are joined side by side, or one above the other, and whose sources are all at the
// same offset from them. None of them is all holes.
pub data Region {
  offset: Point,
  // The windows' top left corners. The first is the leftmost of the highest ones.
  windows: List<Point>,
  // The smallest rectangle that has all the cells of those windows.
  bounds: Rect,
}

const sides = [(1, 0), (0, 1), (-1, 0), (0, -1)]

// Returns the largest region first. Regions of one size are in the order of their first windows.
pub fn regions_of(field: Field) -> List<Region> {
  claim are_regions_of(result, field)

  area = field.area()
  var is_taken = Plane.filled(area, false), regions = List<Region>()
  for y in area.top..area.bottom {
    for x in area.left..area.right {
      invariant is_taken.area == area and splits_no_region(is_taken, field)
      invariant every region in regions { region.is_region_of(field) }
      invariant every at: Point {
        times_in(regions, at) == if is_set(is_taken, at) { 1 } else { 0 }
      }

      invariant every at: Point {
        if is_set(is_taken, at) { needs_region(field, at) }
      }

      invariant every at: Point {
        if comes_before(at, x, y) and needs_region(field, at) { is_set(is_taken, at) }
      }

      corner = Point { x, y }
      if field.offset(corner) is some(offset)
          and not is_taken.at(corner)
          and not field.is_all_holes(corner) {
        regions.push(flood(field, corner, offset, edit is_taken))
      }
    }
  }

  regions.sort_by_int(region => -region.windows.size)
  regions
}

// Takes every window that can be reached from `first` through windows with this offset.
fn flood(field: Field, first: Point, offset: Point, edit is_taken: Plane<Bool>) -> Region {
  proved require is_taken.area == field.area() and splits_no_region(is_taken, field)
  proved require moved_by(field, first, offset) and not is_set(is_taken, first)
  claim result.is_region_of(field) and result.windows.has(first)
  claim are_newly_set(result.windows, is_taken, old is_taken)
  claim splits_no_region(is_taken, field)

  var windows: List<Point> = [first], bounds = window_at(first, field.window), done = 0
  is_taken.set(first, true)
  while done < windows.size {
    invariant windows.has(first) and are_newly_set(windows, is_taken, old is_taken)
    invariant is_flooding(windows, done, field, offset, is_taken)

    spec current = windows[done]
    for tried, (x, y) in sides {
      invariant done < windows.size and windows[done] == current
      invariant windows.has(first) and are_newly_set(windows, is_taken, old is_taken)
      invariant is_flooding(windows, done, field, offset, is_taken)
      invariant every near: Point {
        is_tried = any i in 0..tried {
          near.x - current.x == sides[i].0 and near.y - current.y == sides[i].1
        }

        if is_tried and moved_by(field, near, offset) { is_set(is_taken, near) }
      }

      next = windows[done].plus(Point { x, y })
      if field.offset(next) != offset or is_taken.at(next) or field.is_all_holes(next) { continue }
      is_taken.set(next, true)
      windows.push(next)
      bounds = bounds.spanning(window_at(next, field.window))
    }

    done += 1
  }

  Region { offset, windows, bounds }
}

// The claims are written in terms of these definitions, which are never compiled.

// Whether these are regions, and they list each window that needs one once, and no other.
pub spec fn are_regions_of(regions: [Region], field: Field) -> Bool {
  (every region in regions { region.is_region_of(field) }) and every corner: Point {
    times_in(regions, corner) == if needs_region(field, corner) { 1 } else { 0 }
  }
}

spec fn needs_region(field: Field, corner: Point) -> Bool {
  field.get(corner) is not none and not field.is_all_holes(corner)
}

spec fn times_in(regions: [Region], corner: Point) -> Int {
  regions.sum(region => region.windows.count_of(corner))
}

// Whether its windows are joined and moved by its offset, and it has each neighbor that did too.
spec fn Region.is_region_of(self, field: Field) -> Bool {
  @windows.size > 0 and are_joined(@windows) and every corner in @windows {
    moved_by(field, corner, @offset) and every near: Point {
      if is_beside(corner, near) and moved_by(field, near, @offset) { @windows.has(near) }
    }
  }
}

spec fn are_joined(windows: [Point]) -> Bool {
  every i in 1..windows.size {
    any earlier in 0..i { is_beside(windows[earlier], windows[i]) }
  }
}

spec fn is_beside(a: Point, b: Point) -> Bool {
  (a.x == b.x and (a.y == b.y + 1 or b.y == a.y + 1))
    or (a.y == b.y and (a.x == b.x + 1 or b.x == a.x + 1))
}

spec fn moved_by(field: Field, corner: Point, offset: Point) -> Bool {
  field.get(corner) is some(found)
    and not field.is_all_holes(corner)
    and found.source.x - corner.x == offset.x
    and found.source.y - corner.y == offset.y
}

spec fn is_set(plane: Plane<Bool>, point: Point) -> Bool {
  plane.area.has(point) and plane.at(point)
}

// Whether the windows are joined and moved together, and the neighbors that moved with the first
// `done` of them have all been taken.
spec fn is_flooding(
  windows: [Point],
  done: Int,
  field: Field,
  offset: Point,
  is_taken: Plane<Bool>,
) -> Bool {
  0 <= done <= windows.size
    and are_joined(windows)
    and (every corner in windows { moved_by(field, corner, offset) })
    and every i in 0..done {
      every near: Point {
        if is_beside(windows[i], near) and moved_by(field, near, offset) { is_set(is_taken, near) }
      }
    }
}

// Whether the points that have been set since `before` are just these, each listed once.
spec fn are_newly_set(points: [Point], now: Plane<Bool>, before: Plane<Bool>) -> Bool {
  now.area == before.area and every point: Point {
    is_set(now, point) == (is_set(before, point) or points.has(point))
      and points.count_of(point)
        == if is_set(now, point) and not is_set(before, point) { 1 } else { 0 }
  }
}

// Whether neighbors that moved together are either both taken or both not.
spec fn splits_no_region(is_taken: Plane<Bool>, field: Field) -> Bool {
  every a: Point {
    every b: Point {
      if is_set(is_taken, a)
          and is_beside(a, b)
          and not field.is_all_holes(b)
          and field.get(a) is some(ours)
          and field.get(b) is some(theirs)
          and ours.source.x - a.x == theirs.source.x - b.x
          and ours.source.y - a.y == theirs.source.y - b.y {
        is_set(is_taken, b)
      }
    }
  }
}
