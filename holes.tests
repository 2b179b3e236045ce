// In a drawing, a dot is a known cell and anything else is a hole.
fn marks_of(rows: [Str]) -> Plane<Mark> {
  Plane.filled_by(Rect.sized(0, 0, rows[0].size, rows.size), at => {
    if rows[at.y][at.x] == '.' { :known } else { :hole }
  })
}

fn layer_sizes(rows: [Str], window: Side) -> List<Int> {
  holes = Holes.of(marks_of(rows), window) else return []
  holes.layers.map(layer => layer.size)
}

test "layers go from the rim to the middle" {
  square = [".....", ".###.", ".###.", ".###.", "....."]
  expect layer_sizes(square, 1) == [8, 1] and layer_sizes(square, 2) == [12, 4]
}

test "the grid's edge isn't a rim" { expect layer_sizes(["###.", "###."], 1) == [2, 2, 2] }

test "a grid of nothing but holes is closed from one corner" {
  expect layer_sizes(["###", "###", "###"], 1) == [1, 3, 5]
}

type Spot = Int where 0 <= it < 72
type Small = Int where 1 <= it <= 4

test "each window that touches a hole is in the layer of its deepest cell" (
  spots: List<Spot>,
  are_spots_holes: Bool,
  window: Small,
) {
  area = Rect.sized(0, 0, 9, 8)
  marks = Plane.filled_by(area, at => {
    if spots.has(at.y * 9 + at.x) == are_spots_holes { Mark.hole } else { :forbidden }
  })

  (cells, rest) = (
    area.points().filter(at => marks.at(at) == :hole),
    area.points().filter(at => marks.at(at) != :hole),
  )
  holes = Holes.of(marks, window) else {
    expect cells.is_empty()
    return
  }

  touching = area.corners(window)
    .points()
    .filter(corner => { cells.any(cell => window_at(corner, window).has(cell)) })

  expect holes.cells == cells and holes.windows == touching
  expect holes.layers.sum(layer => layer.size) == touching.size
  if rest.is_empty() { return }
  for corner in touching {
    depths =
      window_at(corner, window).points().filter_map(cell => rest.map(at => at.steps_to(cell)).min())
    expect holes.layers[(try depths.max()) - 1].has(corner)
  }
}

fn window_counts(rows: [Str], window: Side) -> List<Int> {
  holes = Holes.of(marks_of(rows), window) else return []
  holes.windows_by_hole().map(corners => corners.size)
}

test "holes are separate if a window fits between them" {
  expect window_counts([".#..#.", "......"], 2) == [2, 2]
  expect window_counts([".#.#..", "......"], 2) == [4]
  expect window_counts(["#..", "...", "..#"], 2) == [2]
}

test "a hole counts as one however it winds, and one inside it is another" {
  expect window_counts(["#.#.#", "#...#", "#####"], 1) == [9, 1]
}

test "each cell is in one separate hole, with all that are less than a window away" (
  spots: List<Spot>,
  window: Small,
) {
  marks = Plane.filled_by(Rect.sized(0, 0, 9, 8), at => {
    if spots.has(at.y * 9 + at.x) { Mark.hole } else { :known }
  })

  holes = Holes.of(marks, window) else return
  separate = holes.cells_by_hole()
  expect separate.sum(hole => hole.size) == holes.cells.size
  expect holes.cells.all(cell => separate.any(hole => hole.has(cell)))
  for hole in separate {
    var reached: List<Point> = [hole[0]]
    for _ in hole {
      reached = holes.cells.filter(cell => reached.any(near => near.steps_to(cell) <= window))
    }

    expect reached == hole
  }
}
