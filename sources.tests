import ./geometry { window_at }

type Small = Int where 1 <= it <= 4
type Spot = Int where 0 <= it < 42

fn marks_with(holes: [Spot], forbidden: [Spot]) -> Plane<Mark> {
  Plane.filled_by(Rect.sized(0, 0, 7, 6), point => {
    spot = point.y * 7 + point.x
    if holes.has(spot) { :hole } else if forbidden.has(spot) { :forbidden } else { :known }
  })
}

fn plain_sources(marks: Plane<Mark>, window: Int) -> List<Point> {
  var found = List<Point>()
  marks.area.each_point(corner => {
    var is_clear = true
    window_at(corner, window).each_point(cell => if marks.get(cell) != :known { is_clear = false })
    if is_clear { found.push(corner) }
  })

  found
}

test "the sources are the windows of known cells, and each can be picked" (
  holes: List<Spot>,
  forbidden: List<Spot>,
  window: Small,
) {
  marks = marks_with(holes, forbidden)
  expected = plain_sources(marks, window)
  sources = Sources.of(marks, window) else {
    expect expected.is_empty()
    return
  }

  Rect.sized(-1, -1, 9, 8).each_point(corner => expect sources.has(corner) == expected.has(corner))
  expect List.filled_by(2 * expected.size, rank => sources.pick(() => u64(rank)))
    == expected + expected
}

test "a far source is found whenever there is one" (holes: List<Spot>, window: Small, draw: u64) {
  marks = marks_with(holes, [])
  expected = plain_sources(marks, window)
  sources = Sources.of(marks, window) else return
  for steps in 1..8 {
    marks.area.each_point(point => {
      far = expected.filter(source => source.steps_to(point) >= steps)
      match sources.pick_away_from(point, steps, () => draw) {
        some(source) => expect far.has(source)
        none => expect far.is_empty()
      }
    })
  }
}

test "a window that's larger than the grid has no source" {
  expect Sources.of(marks_with([], []), each(7, 8, Int.max_value())) is none
}
