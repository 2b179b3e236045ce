// Fills a job's holes by way of smaller grids, on which they're less deep.
import ./blocks { block_distance, blocks_over, in_blocks }
import ./canvas { Canvas }
import ./field { Field }
import ./geometry { Point, Rect }
import ./grid { Grid, Side }
import ./job { Effort, Job }

pub fn fill_at_all_scales<T: Owned + Copy>(job: Job<T>, random: fn() -> u64) -> Canvas<T> {
  claim result.is_finished(job)

  best_canvas(job, coarse_field(job, random), random)
}

// Growing from the rim carries thin lines and exact patterns across a hole, but it loses its way in
// a deep one. Enlarging a coarse fill keeps the large shapes, but only moves by whole blocks.
// Neither wins on every grid, so both are tried, and each hole keeps the one whose windows match
// better.
fn best_canvas<T: Owned + Copy>(job: Job<T>, coarse: Field?, random: fn() -> u64) -> Canvas<T> {
  claim result.is_finished(job)

  var grown = Canvas.grown(job, random)
  grown.refine(job, random)
  var enlarged = Canvas.enlarged(job, coarse else return grown, random)
  enlarged.refine(job, random)
  grown.take_better(enlarged, job)
  grown
}

// The matches that fill the halved grids, or none if those would be no help.
fn coarse_field<T: Owned + Copy>(job: Job<T>, random: fn() -> u64) -> Field? {
  if job.is_deep() { field_in_blocks(job, 2, random) } else { none }
}

// The matches that fill the job's grids in blocks of `side` by `side` cells.
fn field_in_blocks<T: Owned + Copy>(job: Job<T>, side: Side, random: fn() -> u64) -> Field? {
  matcher = job.matcher
  window = matcher.sources.window

  // Only the target's blocks near the holes are needed. They start at an even place, which is also
  // where a block of the next size starts.
  near = blocks_over(job.holes.area, side)
    .grown(window)
    .overlap(blocks_over(matcher.target.area(), side))
  (x, y) = (near.left / 2, near.top / 2)
  start = Point { x: 2 * x, y: 2 * y }
  target = in_blocks(matcher.target, side, Rect { ..near, left: start.x, top: start.y })
  source = in_blocks(matcher.source, side, blocks_over(matcher.source.area(), side))
  distance = block_distance<T>(_, _, side, matcher.distance)

  // Blocks are slower to compare than cells. Fewer rounds make up for that, and lose little, since
  // the seams are mended again at the next size.
  effort = Effort { ..job.effort, rounds: job.effort.rounds.ceil_div(3) }

  // Smaller grids may have no room for a window. The fill then goes on without them.
  coarse = Job.new(target, source, distance, window, effort, start) catch _ { return none }

  // allow(may-not-terminate): each call halves the grids, and a grid of one cell has one layer.
  var coarser = if coarse.is_deep() { field_in_blocks(job, 2 * side, random) } else { none }

  // The corners of `coarse` are counted from its first block, and those of a result from the
  // grid's.
  if edit coarser is some(field) { field.matches.shift(-x, -y) }
  var found = best_canvas(coarse, coarser, random).field
  found.matches.shift(start.x, start.y)
  found
}

fn doubled(point: Point) -> Point { Point { x: 2 * point.x, y: 2 * point.y } }

// The source that a field of the halved grids suggests for a window. It may hang over the edge.
pub fn suggested_source(corner: Point, coarse: Field) -> Point? {
  // A coarse window covers twice the width, so this is the one with the same middle.
  area = coarse.area()
  x = (corner.x - coarse.window / 2).floor_div(2).clamp(area.left, area.right - 1)
  y = (corner.y - coarse.window / 2).floor_div(2).clamp(area.top, area.bottom - 1)
  corner.plus(doubled(try coarse.offset(Point { x, y })))
}
