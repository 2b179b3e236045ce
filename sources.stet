// The windows of a grid that may be matched to: those whose cells are all known and not forbidden.
// A window is named by its top left corner.
import ./geometry { Point, Rect }
import ./grid { Mark, Side }
import ./plane { Plane }

// Sources that are side by side in one row. `rank` is how many sources come before them.
type Run { start: Point, rank: Size }

pub type Sources {
  pub readonly window: Side,
  pub readonly count: Size,
  is_source: Plane<Bool>,
  runs: List<Run>,
  // The leftmost, rightmost, highest and lowest sources.
  outermost: [Point; 4],
}

// Returns none if the grid has no window that could be a source.
pub fn Sources.of(marks: Plane<Mark>, window: Side) -> Sources? {
  is_source = windows_where_all(marks, marks.area, window, mark => mark == :known)
  var runs = List<Run>(), ends = List<Point>(), count = 0
  is_source.area.each_point(corner => {
    if not is_source.at(corner) { return }
    if is_source.get(Point { ..corner, x: corner.x - 1 }) != true {
      runs.push(Run { start: corner, rank: count })
    }

    if is_source.get(Point { ..corner, x: corner.x + 1 }) != true { ends.push(corner) }
    count += 1
  })

  outermost = [
    (try runs.min_by(run => run.start.x)).start,
    try ends.max_by(end => end.x),
    (try runs.first()).start,
    try ends.last(),
  ]

  Sources { window, count, is_source, runs, outermost }
}

// The corners of all the grid's windows, whether they're sources or not.
pub fn Sources.area(self) -> Rect { @is_source.area }

pub fn Sources.has(self, corner: Point) -> Bool { @area().has(corner) and @is_source.at(corner) }

// Picks any source, each as likely as the next.
pub fn Sources.pick(self, random: fn() -> u64) -> Point {
  rank = below(@count, random)
  run = @runs[@runs.partition_point(run => run.rank <= rank) - 1]
  Point { ..run.start, x: run.start.x + (rank - run.rank) }
}

// Picks a source that's at least `steps` from a point. It returns none only if there isn't one.
pub fn Sources.pick_away_from(self, point: Point, steps: Int, random: fn() -> u64) -> Point? {
  picked = @pick(random)
  if picked.steps_to(point) >= steps { return picked }

  // Drawing again might never end, and no source is further away than the outermost ones.
  try @outermost.first_where(source => source.steps_to(point) >= steps)
}

// A number from 0 to `count - 1`. It's a remainder, so that a generator with under 64 bits will do.
pub fn below(count: Int, random: fn() -> u64) -> Int {
  require count >= 1

  Int(random() % u64(count))
}

// Says, for each window inside `area`, whether all of its marks pass a test. It looks at each mark
// once, however large the window is.
pub fn windows_where_all(
  marks: Plane<Mark>,
  area: Rect,
  window: Side,
  test: fn(Mark) -> Bool,
) -> Plane<Bool> {
  var passes = Plane.filled(area.corners(window), false)

  // For each column, how many rows in a row have had a window's width of passing marks end there.
  var heights = List.filled(area.width(), 0)
  for y in area.top..area.bottom {
    var width = 0
    for x in area.left..area.right {
      width = if test(marks.at(Point { x, y })) { width + 1 } else { 0 }
      height = if width >= window { heights[x - area.left] + 1 } else { 0 }
      heights[x - area.left] = height
      if height >= window {
        passes.set(Point { x: x - window + 1, y: y - window + 1 }, true)
      }
    }
  }

  passes
}
