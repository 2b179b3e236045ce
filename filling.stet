// Fills a grid's holes with copies of source cells.
import ./canvas { Canvas }
import ./field { Field, same_costs }
import ./geometry { Point, Rect }
import ./grid { Grid, Side }
import ./holes { touches_hole }
import ./job { Effort, Job }
import ./joins { Join, JoinRule, Judge, Rule }
import ./matcher { Distance, Measure }
import ./mending { mend }
import ./plane { Plane }
import ./problem { Problem }
import ./scales { block_distance, blocks_over, in_blocks }
import ./sources { has_clear_window, is_clear }

pub type Filled<T: Owned> {
  // It has no holes. The cells that were filled are now known, and forbidden ones still forbidden.
  pub readonly grid: Grid<T>,
  // The matches of the windows that touched a hole, with their costs on the filled grid.
  pub readonly field: Field,
  // The joins that have a filled cell and that the rule refuses, a row at a time, with across
  // before down. It's empty if there was no rule.
  pub readonly bad_joins: List<Join>,
  origins: Plane<Point?>,
}

// The source cell that a hole's value was copied from, or none if the cell wasn't a hole.
pub fn Filled.origin(self, cell: Point) -> Point? {
  if @origins.area.has(cell) { @origins.at(cell) } else { none }
}

// Whether there's nothing to fill, or else room for a window and a source for it.
internal spec fn can_fill<T: Owned>(target: Grid<T>, source: Grid<T>, window: Int) -> Bool {
  (every cell: Point { target.mark_at(cell) != :hole })
    or (window <= target.width()
      and window <= target.height()
      and has_clear_window(source.marks, window))
}

// What a fill promises, in terms of the methods that a user reads it by.
internal spec fn Filled.is_fill_of(self, target: Grid<T>, source: Grid<T>, window: Int) -> Bool {
  @grid.area() == target.area()
    and @field.window == window
    and (every cell: Point {
      if target.mark_at(cell) == :hole {
        @origin(cell) is some(origin)
          and @field.leads_to(cell, origin)
          and source.mark_at(origin) == :known
          and @grid.mark_at(cell) == :known
          and identical(@grid.get(cell), source.get(origin))
      } else {
        @origin(cell) is none
          and @grid.mark_at(cell) == target.mark_at(cell)
          and identical(@grid.get(cell), target.get(cell))
      }
    })
    and every corner: Point {
      match @field.get(corner) {
        some(found) => touches_hole(target.marks, corner, window)
          and is_clear(source.marks, found.source, window)
          and not @field.is_all_holes(corner)
        none => not touches_hole(target.marks, corner, window)
      }
    }
}

internal fn Filled.of<T: Owned + Copy>(
  target: Grid<T>,
  source: Grid<T>,
  take distance: fn(T, T) -> Distance,
  random: fn() -> u64,
  window: Side,
  effort: Effort,
  take fits: JoinRule<T>,
) -> Filled<T> fails Problem {
  claim succeeds == can_fill(target, source, window)
  claim if succeeds { result.is_fill_of(target, source, window) }
  claim if succeeds {
    Judge { filled: result.grid, target, fits: old fits }.is_report(result.bad_joins)
  }

  claim if succeeds {
    result.field.has_costs_by(Measure {
      target: result.grid,
      source,
      distance: old distance,
      window,
    })
  }

  if not target.has_holes() { return Filled.unchanged(target, window) }
  job = Job.new(target, source, distance, window, effort)
  filled = Filled.of_job(job, fits, random)
  proof same_costs(
    filled.field,
    Measure { ..job.matcher.measure(), target: filled.grid },
    Measure { target: filled.grid, source, distance: old distance, window },
  )
  filled
}

fn Filled.of_job<T: Owned + Copy>(
  job: Job<T>,
  take fits: JoinRule<T>,
  random: fn() -> u64,
) -> Filled<T> {
  claim result.is_fill_of(job.matcher.target, job.matcher.source, job.matcher.sources.window)
  claim Judge { filled: result.grid, target: job.matcher.target, fits: old fits }.is_report(
    result.bad_joins
  )
  claim result.field.has_costs_by(Measure { ..job.matcher.measure(), target: result.grid })

  var canvas = best_canvas(job, coarse_field(job, random), random)

  // The rule plays no part until now, so a hole that needs no mending is filled as without it.
  bad_joins = mend(edit canvas, job, Rule { fits }, random)
  Canvas { grid, origins, field } = take canvas
  Filled { grid, origins, field, bad_joins }
}

fn Filled.unchanged<T: Owned + Copy>(grid: Grid<T>, window: Side) -> Filled<T> {
  claim identical(result.grid, grid) and result.field.window == window
  claim result.bad_joins.is_empty()
  claim every point: Point {
    result.field.get(point) is none and result.origin(point) is none
  }

  nowhere = Rect.sized(0, 0, 0, 0)
  Filled {
    grid,
    field: Field.unmatched(nowhere, window),
    bad_joins: [],
    origins: Plane.new(nowhere, []),
  }
}

// Growing from the rim carries thin lines and exact patterns across a hole, but it loses its way in
// a deep one. Enlarging a coarse fill keeps the large shapes, but only moves by whole blocks.
// Neither wins on every grid, so both are tried, and each hole keeps the one whose windows match
// better.
fn best_canvas<T: Owned + Copy>(job: Job<T>, coarse: Field?, random: fn() -> u64) -> Canvas<T> {
  claim result.is_finished(job)

  var grown = Canvas.grown(job, random)
  grown.refine(job, random)
  var enlarged = Canvas.enlarged(job, coarse else return grown, random)
  enlarged.refine(job, random)
  grown.take_better(enlarged, job)
  grown
}

// The matches that fill the halved grids, or none if those would be no help.
fn coarse_field<T: Owned + Copy>(job: Job<T>, random: fn() -> u64) -> Field? {
  if job.is_deep() { field_in_blocks(job, 2, random) } else { none }
}

// The matches that fill the job's grids in blocks of `side` by `side` cells.
fn field_in_blocks<T: Owned + Copy>(job: Job<T>, side: Side, random: fn() -> u64) -> Field? {
  matcher = job.matcher
  window = matcher.sources.window

  // Only the target's blocks near the holes are needed. They start at an even place, which is also
  // where a block of the next size starts.
  near = blocks_over(job.holes.area, side)
    .grown(window)
    .overlap(blocks_over(matcher.target.area(), side))
  (x, y) = (near.left / 2, near.top / 2)
  start = Point { x: 2 * x, y: 2 * y }
  target = in_blocks(matcher.target, side, Rect { ..near, left: start.x, top: start.y })
  source = in_blocks(matcher.source, side, blocks_over(matcher.source.area(), side))
  distance = block_distance<T>(_, _, side, matcher.distance)

  // Blocks are slower to compare than cells. Fewer rounds make up for that, and lose little, since
  // the seams are mended again at the next size.
  effort = Effort { ..job.effort, rounds: job.effort.rounds.ceil_div(3) }

  // Smaller grids may have no room for a window. The fill then goes on without them.
  coarse = Job.new(target, source, distance, window, effort, start) catch _ { return none }

  // allow(may-not-terminate): each call halves the grids, and a grid of one cell has one layer.
  var coarser = if coarse.is_deep() { field_in_blocks(job, 2 * side, random) } else { none }

  // The corners of `coarse` are counted from its first block, and those of a result from the
  // grid's.
  if edit coarser is some(field) { field.matches.shift(-x, -y) }
  var found = best_canvas(coarse, coarser, random).field
  found.matches.shift(start.x, start.y)
  found
}
