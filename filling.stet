// Fills a grid's holes with copies of source cells.
import ./canvas { Canvas, Job }
import ./field { Field }
import ./geometry { Point, Rect }
import ./grid { Grid, Side }
import ./holes { Holes }
import ./matcher { Distance, Matcher }
import ./plane { Plane }
import ./problem { Problem }
import ./sources { Sources }

pub type Filled<T: Owned> {
  // It has no holes. The cells that were filled are now known, and forbidden ones still forbidden.
  pub readonly grid: Grid<T>,
  // The matches of the windows that touched a hole, with their costs on the filled grid.
  pub readonly field: Field,
  origins: Plane<Point?>,
}

// The source cell that a hole's value was copied from, or none if the cell wasn't a hole.
pub fn Filled.origin(self, cell: Point) -> Point? {
  if @origins.area.has(cell) { @origins.at(cell) } else { none }
}

internal fn Filled.of<T: Owned + Copy>(
  target: Grid<T>,
  source: Grid<T>,
  take distance: fn(T, T) -> Distance,
  random: fn() -> u64,
  window: Side,
  passes: Size,
  rounds: Size,
) -> Filled<T> fails Problem {
  if not target.has_holes() { return Filled.unchanged(target, window) }
  if not target.fits(window) { fail :window_too_large }
  sources = Sources.of(source.marks, window) else fail :no_source
  holes = Holes.of(target.marks, window) else panic("the holes weren't found")
  job = Job {
    matcher: Matcher { target, source, sources: Frozen.of(sources), distance },
    holes,
    passes,
    rounds,
  }

  var canvas = Canvas.grown(job, random)
  canvas.refine(job, random)
  Canvas { grid, origins, field } = take canvas
  Filled { grid, origins, field }
}

fn Filled.unchanged<T: Owned + Copy>(grid: Grid<T>, window: Side) -> Filled<T> {
  nowhere = Rect.sized(0, 0, 0, 0)
  Filled { grid, field: Field.unmatched(nowhere, window), origins: Plane.new(nowhere, []) }
}
