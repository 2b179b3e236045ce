// Groups a field's windows into the regions that moved together.
import ./field { Field }
import ./geometry { Point, Rect, window_at }
import ./plane { Plane }

// Windows that are joined side by side, or one above the other, and whose sources are all at the
// same offset from them.
pub data Region {
  offset: Point,
  // The windows' top left corners. The first is the leftmost of the highest ones.
  windows: List<Point>,
  // The smallest rectangle that has all the cells of those windows.
  bounds: Rect,
}

// Returns the largest region first. Regions of one size are in the order of their first windows.
pub fn regions_of(field: Field) -> List<Region> {
  var is_taken = Plane.filled(field.area(), false), regions = List<Region>()
  field.area().each_point(corner => {
    if field.offset(corner) is some(offset) and not is_taken.at(corner) {
      regions.push(flood(field, corner, offset, edit is_taken))
    }
  })

  regions.sort_by_int(region => -region.windows.size)
  regions
}

// Takes every window that can be reached from `first` through windows with this offset.
fn flood(field: Field, first: Point, offset: Point, edit is_taken: Plane<Bool>) -> Region {
  var windows: List<Point> = [first], bounds = window_at(first, field.window), done = 0
  is_taken.set(first, true)
  while done < windows.size {
    for (x, y) in [(1, 0), (0, 1), (-1, 0), (0, -1)] {
      next = windows[done].plus(Point { x, y })
      if field.offset(next) != offset or is_taken.at(next) { continue }
      is_taken.set(next, true)
      windows.push(next)
      bounds = bounds.spanning(window_at(next, field.window))
    }

    done += 1
  }

  Region { offset, windows, bounds }
}
