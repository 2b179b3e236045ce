// A grid whose holes are being filled, and the matches that they're filled from.
import ./field { Field, has_true_cost, same_costs }
import ./geometry { Point, window_at }
import ./grid { Grid }
import ./guesses { guess, looks_in }
import ./job { Job }
import ./matcher { Measure }
import ./passes { Direction, make_pass }
import ./plane { Plane }
import ./vote { proposals_for, vote }

// The rim gets this many times the looks and passes of another layer. It has no matched neighbors
// to start from, and all the other layers build on it.
const rim_factor = 5

pub data Canvas<T: Owned> { grid: Grid<T>, origins: Plane<Point?>, field: Field }

fn Canvas.blank<T: Owned + Copy>(job: Job<T>) -> Canvas<T> {
  claim result.is_faithful(job)

  window = job.matcher.sources.window
  Canvas {
    grid: job.matcher.target,
    origins: Plane<Point?>.filled(job.holes.area, none),
    field: Field.unmatched(job.holes.area.corners(window), window),
  }
}

// Fills the holes a layer at a time, so that each window is matched when most of it is known.
// `home_of` gives the place in the source grid that a window's first guesses should favor.
pub fn Canvas.grown<T: Owned + Copy>(
  job: Job<T>,
  home_of: fn(Point) -> Point,
  random: fn() -> u64,
) -> Canvas<T> {
  claim result.is_finished(job)

  // The first layers are empty if so little is known that every window reaches far into a hole.
  rim = job.holes.layers.find_where(layer => not layer.is_empty())
  var canvas = Canvas.blank(job)
  for depth, layer in job.holes.layers {
    invariant canvas.is_faithful(job)

    matcher = job.matcher.with_target(canvas.grid)
    factor = if depth == rim { rim_factor } else { 1 }
    looks = factor * looks_in(job)
    for corner in layer {
      source = guess(corner, home_of(corner), looks, matcher, random)
      canvas.field.assign(corner, source, matcher)
    }

    for pass in 0..factor * job.effort.passes {
      make_pass(edit canvas.field, layer, Direction.of_pass(pass), matcher, random)
    }

    for corner in layer {
      window_at(corner, canvas.field.window).each_point(cell => {
        if canvas.grid.marks.at(cell) == :hole { canvas.paint(cell, job) }
      })
    }
  }

  canvas.repaint(job)
  canvas
}

// Fills the holes by the sources that a smaller fill suggests. A window gets a random one if its
// suggestion isn't allowed.
pub fn Canvas.enlarged<T: Owned + Copy>(
  job: Job<T>,
  suggestion_for: fn(Point) -> Point?,
  random: fn() -> u64,
) -> Canvas<T> {
  claim result.is_finished(job)

  var canvas = Canvas.blank(job)
  sources = job.matcher.sources
  for corner in job.holes.windows {
    source = match suggestion_for(corner) {
      some(suggested) if sources.has(suggested) => suggested
      else => sources.pick(random)
    }

    canvas.field.assign(corner, source, job.matcher)
  }

  canvas.repaint(job)
  canvas
}

// Takes turns at matching the windows to the cells, and voting on the cells by the matches. That
// mends the seams where fronts met. The costs have to be up to date, and are left so.
pub fn Canvas.refine<T: Owned + Copy>(edit self, job: Job<T>, random: fn() -> u64) {
  proved require @is_finished(job)
  claim @is_finished(job)

  for round in 0..job.effort.rounds {
    matcher = job.matcher.with_target(@grid)
    make_pass(edit @field, job.holes.windows, Direction.of_pass(round), matcher, random)
    @repaint(job)
  }
}

// Takes the other canvas's fill of each separate hole whose windows match better there.
pub fn Canvas.take_better<T: Owned + Copy>(edit self, other: Canvas<T>, job: Job<T>) {
  proved require @is_finished(job) and other.is_finished(job)
  claim @is_finished(job)

  for corners in job.holes.windows_by_hole() {
    if not other.field.is_better_than(@field, corners) { continue }
    for corner in corners { @field.put(corner, other.field.match_of(corner)) }
  }

  @repaint(job)
}

// Builds a canvas from matches and origins that nothing is proved of, and checks them as it goes.
pub fn Canvas.rebuilt<T: Owned + Copy>(
  job: Job<T>,
  field: Field,
  origins: Plane<Point?>,
) -> Canvas<T> {
  claim result.is_finished(job)

  var canvas = Canvas.blank(job)
  for corner in job.holes.windows {
    found = field.match_of(corner)
    if not job.matcher.sources.has(found.source) { panic("a window was matched to no source") }
    canvas.field.put(corner, found)
  }

  for done, cell in job.holes.cells {
    invariant canvas.is_faithful(job) and every i in 0..done {
      canvas.grid.mark_at(job.holes.cells[i]) == :known and canvas.follows_field(job.holes.cells[i])
    }

    proposals = proposals_for(cell, canvas.field)
    chosen = proposals.first_where(proposal => proposal.origin == origins.at(cell))
      else panic("no match leads to a cell's origin")
    canvas.paint_from(cell, chosen.origin, job)
  }

  canvas.update_costs(job)
  canvas
}

// Gives a cell the value that its windows vote for.
fn Canvas.paint<T: Owned + Copy>(edit self, cell: Point, job: Job<T>) {
  proved require @is_faithful(job) and job.matcher.target.mark_at(cell) == :hole
  claim @is_faithful(job) and @grid.mark_at(cell) == :known
  claim identical(@field, old @field) and @follows_field(cell)
  claim every other: Point {
    other == cell or @grid.mark_at(other) == (old @grid).mark_at(other)
  }

  claim every other: Point {
    if (old self).follows_field(other) { @follows_field(other) }
  }

  origin = vote(cell, @field, job.matcher) else panic("no matched window covers a hole")
  @paint_from(cell, origin, job)
}

// Gives a cell the value that one of its windows proposes.
fn Canvas.paint_from<T: Owned + Copy>(edit self, cell: Point, origin: Point, job: Job<T>) {
  proved require @field.leads_to(cell, origin)
  proved require @is_faithful(job) and job.matcher.target.mark_at(cell) == :hole
  claim @is_faithful(job) and @grid.mark_at(cell) == :known
  claim identical(@field, old @field) and @follows_field(cell)
  claim every other: Point {
    other == cell or @grid.mark_at(other) == (old @grid).mark_at(other)
  }

  claim every other: Point {
    if (old self).follows_field(other) { @follows_field(other) }
  }

  @grid.put(cell, job.matcher.source.values.at(origin))
  @origins.set(cell, origin)
}

// Votes on every hole, and brings the matches' costs up to date with the cells.
fn Canvas.repaint<T: Owned + Copy>(edit self, job: Job<T>) {
  proved require @is_faithful(job)
  claim @is_finished(job)

  for done, cell in job.holes.cells {
    invariant @is_faithful(job) and every i in 0..done {
      @grid.mark_at(job.holes.cells[i]) == :known and @follows_field(job.holes.cells[i])
    }

    @paint(cell, job)
  }

  @update_costs(job)
}

fn Canvas.update_costs<T: Owned + Copy>(edit self, job: Job<T>) {
  proved require @is_faithful(job)
  proved require every cell in job.holes.cells {
    @grid.mark_at(cell) == :known and @follows_field(cell)
  }

  claim @is_finished(job)

  spec voters = @field
  matcher = job.matcher.with_target(@grid)
  for done, corner in job.holes.windows {
    invariant @field.has_sources_of(voters)
    invariant every i in 0..done {
      @field.get(job.holes.windows[i]) is some(found)
        and has_true_cost(job.holes.windows[i], found, matcher)
    }

    @field.assign(corner, @field.match_of(corner).source, matcher)
  }

  proof same_costs(@field, matcher.measure(), Measure { ..job.matcher.measure(), target: @grid })
}

// Every match is to a source, no window is marked as all holes, and every cell is either as it was
// given or a recorded copy.
spec fn Canvas.is_faithful(self, job: Job<T>) -> Bool {
  @field.uses_only(job.matcher.sources)
    and @field.is_within(job.holes.windows)
    and @field.all_holes is none
    and is_copied(@grid, @origins, job.matcher.target, job.matcher.source)
}

pub spec fn Canvas.is_finished(self, job: Job<T>) -> Bool {
  @is_faithful(job)
    and (every cell: Point { @grid.mark_at(cell) != :hole })
    and (every corner in job.holes.windows { @field.get(corner) is not none })
    and @field.has_costs_by(Measure { ..job.matcher.measure(), target: @grid })
    and every cell in job.holes.cells { @follows_field(cell) }
}

// Whether a cell was last copied from where one of the present matches leads.
spec fn Canvas.follows_field(self, cell: Point) -> Bool {
  @origins.area.has(cell) and @origins.at(cell) is some(origin) and @field.leads_to(cell, origin)
}

// A cell that has an origin was a hole, and now has the value of that known cell of the source. Any
// other cell is as it was in the target.
spec fn is_copied<T: Owned>(
  grid: Grid<T>,
  origins: Plane<Point?>,
  target: Grid<T>,
  source: Grid<T>,
) -> Bool {
  grid.area() == target.area() and every cell: Point {
    if origins.area.has(cell) and origins.at(cell) is some(origin) {
      target.mark_at(cell) == :hole
        and source.mark_at(origin) == :known
        and grid.mark_at(cell) == :known
        and identical(grid.values.at(cell), source.values.at(origin))
    } else {
      grid.mark_at(cell) == target.mark_at(cell)
        and if grid.area().has(cell) { identical(grid.values.at(cell), target.values.at(cell)) }
    }
  }
}
