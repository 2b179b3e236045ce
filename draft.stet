// A copy of a finished canvas, on which single cells can be changed, and changed back.
//
// After each change, the match of some window over each filled cell still leads to its origin. The
// matches' costs aren't kept up to date.
import ./canvas { Canvas }
import ./field { Match }
import ./geometry { Point, Rect, corners_over, window_at }
import ./job { Job }
import ./joins { Join, Rule, joins_of }

// What a cell or a window had before a change.
type Undo = origin(Point, Point) | window(Point, Match)

pub type Draft<T: Owned + Copy> {
  pub readonly job: read Job<T>,
  pub readonly rule: read Rule<T>,
  pub readonly canvas: Canvas<T>,
  // How many more joins are bad than when changes were last kept.
  pub readonly extra_bad: Int = 0,
  undos: List<Undo> = [],
}

pub fn Draft.new(take canvas: Canvas<T>, job: Job<T>, rule: Rule<T>) -> Draft<T> {
  Draft { job, rule, canvas }
}

pub fn Draft.was_hole(self, cell: Point) -> Bool { @job.matcher.target.mark_at(cell) == :hole }

pub fn Draft.origin_of(self, cell: Point) -> Point {
  @canvas.origins.at(cell) else panic("a cell that wasn't filled has no origin")
}

pub fn Draft.is_bad(self, join: Join) -> Bool {
  join.is_bad(@canvas.grid, @job.matcher.target, @rule)
}

// Whether a join would fit if one of its cells were copied from an origin.
pub fn Draft.would_fit(self, join: Join, cell: Point, origin: Point) -> Bool {
  @rule.allows_at(cell, @job.matcher.source.values.at(origin), join, @canvas.grid)
}

// The corners of the windows over a filled cell, which all have matches.
pub fn Draft.windows_over(self, cell: Point) -> Rect {
  corners_over(cell, @canvas.field.window).overlap(@canvas.field.area())
}

// Whether some window over a filled cell could be matched so as to lead it to an origin.
pub fn Draft.can_place(self, cell: Point, origin: Point) -> Bool {
  @windows_over(cell).any_point(corner => @job.matcher.sources.has(corner.plus(origin.minus(cell))))
}

// Copies a source cell to a filled one, and returns the cells that were changed. If no match leads
// there, one window gets a new match, which may take other cells along.
pub fn Draft.place(edit self, cell: Point, origin: Point) -> List<Point> {
  var changed = List<Point>()
  if not @is_led_to(cell, origin) {
    (corner, found) = @best_leader(cell, origin) else panic("no window can lead to that origin")
    changed = @rematch(corner, found)
  }

  @paint(cell, origin)
  changed.push_unique(cell)
  changed
}

// Gives a window another match. The cells that relied on it alone follow it, and are returned.
pub fn Draft.rematch(edit self, corner: Point, found: Match) -> List<Point> {
  dependents = @dependents_of(corner)
  @undos.push(:window(corner, @canvas.field.match_of(corner)))
  @canvas.field.put(corner, found)
  for cell in dependents { @paint(cell, cell.plus(found.source.minus(corner))) }
  dependents
}

// Makes the changes so far final.
pub fn Draft.keep(edit self) {
  @undos.clear()
  @extra_bad = 0
}

// Takes back all the changes since they were last kept.
pub fn Draft.undo(edit self) {
  while @undos.pop() is some(undo) {
    match undo {
      :origin(cell, origin) => @put(cell, origin)
      :window(corner, found) => @canvas.field.put(corner, found)
    }
  }

  @extra_bad = 0
}

// The window to match anew so that it leads a cell to an origin. It's the one that the fewest other
// cells rely on, and of those, the one whose new match costs least.
fn Draft.best_leader(self, cell: Point, origin: Point) -> (Point, Match)? {
  matcher = @job.matcher.with_target(@canvas.grid)
  var leaders = List<(Point, Match)>()
  @windows_over(cell).each_point(corner => {
    source = corner.plus(origin.minus(cell))
    if matcher.sources.has(source) {
      leaders.push((corner, Match { source, cost: matcher.cost(corner, source) }))
    }
  })

  leaders.sort_by(((_, found)) => found.cost)
  var best: (Point, Match)? = none, fewest = Int.max_value()
  for leader in leaders {
    others = @dependents_of(leader.0).count(dependent => dependent != cell)
    if others < fewest { (best, fewest) = (leader, others) }
    if others == 0 { break }
  }

  best
}

// The filled cells that no other window's match leads to their origins.
fn Draft.dependents_of(self, corner: Point) -> List<Point> {
  offset = @canvas.field.offset(corner)
  window_at(corner, @canvas.field.window).points().filter(cell => {
    @canvas.origins.at(cell) is some(origin)
      and origin.minus(cell) == offset
      and not @is_led_to(cell, origin, without: corner)
  })
}

fn Draft.is_led_to(self, cell: Point, origin: Point, without: Point? = none) -> Bool {
  offset = origin.minus(cell)
  @windows_over(cell)
    .any_point(corner => @canvas.field.offset(corner) == offset and corner != without)
}

fn Draft.paint(edit self, cell: Point, origin: Point) {
  @undos.push(:origin(cell, @origin_of(cell)))
  @extra_bad -= joins_of(cell).count(join => @is_bad(join))
  @put(cell, origin)
  @extra_bad += joins_of(cell).count(join => @is_bad(join))
}

fn Draft.put(edit self, cell: Point, origin: Point) {
  @canvas.grid.put(cell, @job.matcher.source.values.at(origin))
  @canvas.origins.set(cell, origin)
}
