// Fills a job's holes by way of smaller grids, on which they're less deep.
//
// Each scale has blocks of twice the side of the last. Its source is the whole of the user's, but
// its target is only a cutout around the holes. A job counts its windows' corners from the top left
// of its own target. Every other position here is counted in the whole grid of its scale.
import ./blocks { Block, block_distance, blocks_over, in_blocks }
import ./canvas { Canvas }
import ./field { Field }
import ./geometry { Point }
import ./grid { Grid, Side }
import ./job { Effort, Job }

// Where the user's own target lies, since nothing is cut from it.
const uncut = Point { x: 0, y: 0 }

pub fn fill_at_all_scales<T: Owned + Copy>(job: Job<T>, random: fn() -> u64) -> Canvas<T> {
  claim result.is_finished(job)

  best_canvas(job, uncut, coarse_field(job, random), random)
}

// Growing from the rim carries thin lines and exact patterns across a hole, but it loses its way in
// a deep one. Enlarging a coarse fill keeps the large shapes, but only moves by whole blocks.
// Neither wins on every grid, so both are tried, and each hole keeps the one whose windows match
// better. `cut_at` is where the job's target lies in its whole grid.
fn best_canvas<T: Owned + Copy>(
  job: Job<T>,
  cut_at: Point,
  coarse: Field?,
  random: fn() -> u64,
) -> Canvas<T> {
  claim result.is_finished(job)

  var grown = Canvas.grown(job, corner => corner.plus(cut_at), random)
  grown.refine(job, random)
  halved = coarse else return grown
  var enlarged =
    Canvas.enlarged(job, corner => suggested_source(corner.plus(cut_at), halved), random)
  enlarged.refine(job, random)
  grown.take_better(enlarged, job)
  grown
}

// The matches that fill the halved grids, or none if those would be no help.
fn coarse_field<T: Owned + Copy>(job: Job<T>, random: fn() -> u64) -> Field? {
  if job.is_deep() { field_in_blocks(job, 2, random) } else { none }
}

// The matches that fill a job's grids in blocks of `side` by `side` cells.
fn field_in_blocks<T: Owned + Copy>(full_size: Job<T>, side: Side, random: fn() -> u64) -> Field? {
  scale = Scale.of(full_size, side)
  job = try scale.job(full_size)

  // allow(may-not-terminate): each call halves the grids, and a grid of one cell has one layer.
  coarse = if job.is_deep() { field_in_blocks(full_size, 2 * side, random) } else { none }
  var field = best_canvas(job, scale.cut_at, coarse, random).field
  field.matches.shift(scale.cut_at)
  field
}

// A job's grids in blocks. `cut_at` is the block at the cutout's top left.
type Scale<T: Owned> { side: Side, source: Grid<Block<T>>, cutout: Grid<Block<T>>, cut_at: Point }

fn Scale.of<T: Owned + Copy>(full_size: Job<T>, side: Side) -> Scale<T> {
  (target, source) = (full_size.matcher.target, full_size.matcher.source)
  near_holes = blocks_over(full_size.holes.area, side)
    .grown(full_size.holes.window)
    .overlap(blocks_over(target.area(), side))

  Scale {
    side,
    source: in_blocks(source, side, blocks_over(source.area(), side)),
    cutout: in_blocks(target, side, near_holes),
    cut_at: Point { x: near_holes.left, y: near_holes.top },
  }
}

// The job of filling the cutout. It's none if grids this small have no room for a window.
fn Scale.job(self, full_size: Job<T>) -> Job<Block<T>>? {
  distance = block_distance<T>(_, _, @side, full_size.matcher.distance)

  // Blocks are slower to compare than cells. Fewer rounds make up for that, and lose little, since
  // the seams are mended again at the next size.
  effort = Effort { ..full_size.effort, rounds: full_size.effort.rounds.ceil_div(3) }
  Job.new(@cutout, @source, distance, full_size.holes.window, effort) catch _ { none }
}

fn doubled(point: Point) -> Point { Point { x: 2 * point.x, y: 2 * point.y } }

// The source that a field of the halved grids suggests for a window. It may hang over the edge.
fn suggested_source(corner: Point, coarse: Field) -> Point? {
  // A coarse window covers twice the width, so this is the one with the same middle.
  area = coarse.area()
  x = (corner.x - coarse.window / 2).floor_div(2).clamp(area.left, area.right - 1)
  y = (corner.y - coarse.window / 2).floor_div(2).clamp(area.top, area.bottom - 1)
  corner.plus(doubled(try coarse.offset(Point { x, y })))
}
