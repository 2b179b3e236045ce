// Where a grid's holes are, and the order in which to close them.
//
// Holes that are less than a window apart count as one. Each such group is a separate hole.
import ./geometry { Point, Rect, corners_over, is_in_window, window_at }
import ./grid { Mark, Side }
import ./plane { Plane }
import ./windows { windows_where_all }

pub data Holes {
  window: Side,
  // A rectangle that has every window that touches a hole.
  area: Rect,
  // The holes, and the corners of the windows that touch one, each a row at a time.
  cells: List<Point>,
  windows: List<Point>,
  // The same windows, from the rim inward. A layer's windows all reach equally deep into a hole.
  layers: List<List<Point>>,
}

// Returns none if there are no holes. The window has to fit in the grid.
pub fn Holes.of(marks: Plane<Mark>, window: Side) -> Holes? {
  claim if result is some(holes) { holes.window == window }
  claim if result is some(holes) { are_holes_of(holes.cells, marks) }
  claim if result is some(holes) { are_windows_of(holes.windows, marks, window) }
  claim if result is some(holes) { are_among(holes.layers, holes.windows) }

  cells = marks.area.points_where(cell => marks.at(cell) == :hole)
  var bounds = window_at(try cells.first(), 1)
  for done, cell in cells {
    invariant every i in 0..done { bounds.has(cells[i]) }

    bounds = bounds.spanning(window_at(cell, 1))
  }

  // The margin is one cell more than the windows need, so that a window of 1 has a rim too.
  area = bounds.grown(window).overlap(marks.area)
  is_whole = windows_where_all(marks, area, window, mark => mark != :hole)
  windows = is_whole.area.points_where(corner => not is_whole.at(corner))
  layers = layers_of(windows, window, depths_of(marks, area, cells))
  Holes { window, area, cells, windows, layers }
}

pub spec fn are_holes_of(cells: [Point], marks: Plane<Mark>) -> Bool {
  every cell: Point {
    cells.has(cell) == (marks.area.has(cell) and marks.at(cell) == :hole)
  }
}

// Whether a window lies inside its grid and covers a hole.
pub spec fn touches_hole(marks: Plane<Mark>, corner: Point, window: Int) -> Bool {
  marks.area.has(corner)
    and corner.x + window <= marks.area.right
    and corner.y + window <= marks.area.bottom
    and any cell: Point {
      is_in_window(cell, corner, window) and marks.area.has(cell) and marks.at(cell) == :hole
    }
}

pub spec fn are_windows_of(windows: [Point], marks: Plane<Mark>, window: Int) -> Bool {
  every corner: Point { windows.has(corner) == touches_hole(marks, corner, window) }
}

pub spec fn are_among(layers: [List<Point>], windows: [Point]) -> Bool {
  every layer in layers {
    every corner in layer { windows.has(corner) }
  }
}

fn layers_of(windows: [Point], window: Side, depths: Plane<Int>) -> List<List<Point>> {
  claim are_among(result, windows)

  var layers = List<List<Point>>()
  for corner in windows {
    var deepest = 1
    window_at(corner, window).each_point(cell => deepest = max(deepest, depths.at(cell)))
    if layers.size < deepest { layers.grow_to(deepest, []) }
    layers[deepest - 1].push(corner)
  }

  layers
}

// The windows of each separate hole, which are joined by steps of one cell. No hole's cell is under
// windows of two lists, so how one list is matched makes no difference to another's costs.
pub fn Holes.windows_by_hole(self) -> List<List<Point>> {
  var is_left = Plane.filled(@area, false), by_hole = List<List<Point>>()
  for corner in @windows { is_left.set(corner, true) }
  for corner in @windows {
    if is_left.at(corner) { by_hole.push(take_joined(corner, edit is_left)) }
  }

  by_hole
}

// The cells of the same separate holes. No window and no join has cells of two of them.
pub fn Holes.cells_by_hole(self) -> List<List<Point>> {
  windows = @windows_by_hole()
  var hole_at = Plane.filled(@area.corners(@window), 0)
  for hole, corners in windows {
    for corner in corners { hole_at.set(corner, hole) }
  }

  var by_hole = windows.map(_ => List<Point>())
  for cell in @cells {
    covering = corners_over(cell, @window).overlap(hole_at.area)
    by_hole[hole_at.at(Point { x: covering.left, y: covering.top })].push(cell)
  }

  by_hole
}

fn take_joined(first: Point, edit is_left: Plane<Bool>) -> List<Point> {
  var joined: List<Point> = [first], done = 0
  is_left.set(first, false)
  while done < joined.size {
    around = window_at(joined[done], 1).grown(1)
    around.each_point(near => {
      if is_left.get(near) != true { return }
      is_left.set(near, false)
      joined.push(near)
    })

    done += 1
  }

  joined
}

// How many steps each cell is from one that isn't a hole, where a step may be diagonal. One sweep
// down and one up are enough for that. If there are only holes, it's counted from the first.
fn depths_of(marks: Plane<Mark>, area: Rect, holes: [Point]) -> Plane<Int> {
  unreached = area.width() + area.height()
  var depths = Plane.filled_by(area, cell => if marks.at(cell) == :hole { unreached } else { 0 })
  if holes.size == depths.items.size { depths.set(holes[0], 1) }
  for cell in holes { relax(edit depths, cell) }
  for cell in reverse holes { relax(edit depths, cell) }
  depths
}

fn relax(edit depths: Plane<Int>, cell: Point) {
  var depth = depths.at(cell)
  window_at(cell, 1)
    .grown(1)
    .overlap(depths.area)
    .each_point(near => { depth = min(depth, depths.at(near) + 1) })

  depths.set(cell, depth)
}
