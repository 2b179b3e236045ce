// The windows of a grid that may be matched to: those whose cells are all known and not forbidden.
// A window is named by its top left corner.
import ./draws { below }
import ./geometry { Point, Rect, comes_before, corners_over, is_apart, is_in_window }
import ./grid { Mark, Side }
import ./plane { Plane }
import ./windows { windows_where_all }

// Sources that are side by side in one row. `rank` is how many sources come before them.
type Run { start: Point, length: Side, rank: Size }

fn Run.end(self) -> Point { Point { ..@start, x: @start.x + @length - 1 } }

pub type Sources {
  pub readonly window: Side,
  is_source: Plane<Bool>,
  runs: List<Run>,
  // The leftmost, rightmost, highest and lowest sources.
  outermost: [Point; 4],
}
  claim @runs.size > 0 and are_runs_of(@runs, @is_source)
  claim every corner in @outermost { @is_source.area.has(corner) and @is_source.at(corner) }
  claim every corner: Point {
    if @is_source.area.has(corner) and @is_source.at(corner) {
      @outermost[0].x <= corner.x <= @outermost[1].x
        and @outermost[2].y <= corner.y <= @outermost[3].y
    }
  }

// Whether a window lies inside its grid, and touches no hole and no forbidden cell.
pub spec fn is_clear(marks: Plane<Mark>, corner: Point, window: Int) -> Bool {
  marks.area.has(corner)
    and corner.x + window <= marks.area.right
    and corner.y + window <= marks.area.bottom
    and every cell: Point {
      if is_in_window(cell, corner, window) { marks.area.has(cell) and marks.at(cell) == :known }
    }
}

pub spec fn has_clear_window(marks: Plane<Mark>, window: Int) -> Bool {
  any corner: Point { is_clear(marks, corner, window) }
}

// Returns none if the grid has no window that could be a source.
pub fn Sources.of(marks: Plane<Mark>, window: Side) -> Sources? {
  claim if result is some(found) {
    found.window == window and found.area() == marks.area.corners(window)
  }

  claim every corner: Point {
    is_clear(marks, corner, window) == (result is some(found) and found.has(corner))
  }

  is_source = windows_where_all(marks, marks.area, window, mark => mark == :known)
  runs = runs_of(is_source)
  outermost = [
    (try runs.min_by(run => run.start.x)).start,
    (try runs.max_by(run => run.end().x)).end(),
    (try runs.first()).start,
    (try runs.last()).start,
  ]

  Sources { window, is_source, runs, outermost }
}

fn runs_of(is_source: Plane<Bool>) -> List<Run> {
  claim are_runs_of(result, is_source)
  claim cover_sources(result, is_source, is_source.area.left, is_source.area.bottom)
  claim every i in 0..result.size {
    result[0].start.y <= result[i].start.y <= result[result.size - 1].start.y
  }

  area = is_source.area
  var runs = List<Run>()
  for y in area.top..area.bottom {
    var x = area.left
    while x < area.right {
      // No source has been passed over, and the first and last runs are the highest and lowest.
      invariant cover_sources(runs, is_source, x, y)
      invariant every i in 0..runs.size {
        runs[0].start.y <= runs[i].start.y <= runs[runs.size - 1].start.y <= y
      }

      start = Point { x, y }
      while x < area.right and is_source.at(Point { x, y }) { x += 1 }

      if x > start.x {
        runs.push(Run { start, length: x - start.x, rank: count_in(runs) })
      }

      x += 1
    }
  }

  runs
}

fn count_in(runs: [Run]) -> Int {
  if runs.last() is some(run) { run.rank + run.length } else { 0 }
}

// Whether the runs have only sources, and number them from 0 with no gaps.
spec fn are_runs_of(runs: [Run], is_source: Plane<Bool>) -> Bool {
  (every i, run in runs {
    run.rank == if i == 0 { 0 } else { runs[i - 1].rank + runs[i - 1].length }
  })
    and every run in runs {
      every cell: Point {
        if cell.y == run.start.y and run.start.x <= cell.x < run.start.x + run.length {
          is_source.area.has(cell) and is_source.at(cell)
        }
      }
    }
}

// Whether every source that comes before (x, y) is in one of the runs.
spec fn cover_sources(runs: [Run], is_source: Plane<Bool>, x: Int, y: Int) -> Bool {
  every cell: Point {
    if is_source.area.has(cell) and is_source.at(cell) and comes_before(cell, x, y) {
      any run in runs {
        cell.y == run.start.y and run.start.x <= cell.x < run.start.x + run.length
      }
    }
  }
}

// The corners of all the grid's windows, whether they're sources or not.
pub fn Sources.area(self) -> Rect { @is_source.area }

pub fn Sources.has(self, corner: Point) -> Bool { @area().has(corner) and @is_source.at(corner) }

// Whether a cell lies in some source.
pub fn Sources.covers(self, cell: Point) -> Bool {
  corners_over(cell, @window).any_point(corner => @has(corner))
}

// Picks any source, each as likely as the next.
pub fn Sources.pick(self, random: fn() -> u64) -> Point {
  claim @has(result)

  rank = below(count_in(@runs), random)
  run = @runs[@runs.partition_point(run => run.rank <= rank) - 1]
  Point { ..run.start, x: run.start.x + (rank - run.rank) }
}

// Picks any cell of any source.
pub fn Sources.pick_cell(self, random: fn() -> u64) -> Point {
  inside = Point { x: below(@window, random), y: below(@window, random) }
  @pick(random).plus(inside)
}

// Picks a source that's at least `steps` from a point. It returns none only if there isn't one.
pub fn Sources.pick_away_from(self, point: Point, steps: Int, random: fn() -> u64) -> Point? {
  claim if result is some(source) { @has(source) and is_apart(source, point, steps) }
  claim if result is none {
    every source: Point { not (@has(source) and is_apart(source, point, steps)) }
  }

  picked = @pick(random)
  if picked.steps_to(point) >= steps { return picked }

  // Drawing again might never end, and no source is further away than the outermost ones.
  try @outermost.first_where(source => source.steps_to(point) >= steps)
}
