// Fills a grid's holes with copies of source cells.
import ./canvas { Canvas }
import ./field { Field, same_costs }
import ./geometry { Point, Rect }
import ./grid { Grid, Side }
import ./holes { touches_hole }
import ./job { Effort, Job }
import ./joins { Join, JoinRule, Judge, Rule }
import ./matcher { Distance, Measure }
import ./mending { mend }
import ./plane { Plane }
import ./problem { Problem }
import ./scales { fill_at_all_scales }
import ./sources { has_clear_window, is_clear }

pub type Filled<T: Owned> {
  // It has no holes. The cells that were filled are now known, and forbidden ones still forbidden.
  pub readonly grid: Grid<T>,
  // The matches of the windows that touched a hole, with their costs on the filled grid.
  pub readonly field: Field,
  // The joins that have a filled cell and that the rule refuses, a row at a time, with across
  // before down. It's empty if there was no rule.
  pub readonly bad_joins: List<Join>,
  origins: Plane<Point?>,
}

// The source cell that a hole's value was copied from, or none if the cell wasn't a hole.
pub fn Filled.origin(self, cell: Point) -> Point? {
  if @origins.area.has(cell) { @origins.at(cell) } else { none }
}

// Whether there's nothing to fill, or else room for a window and a source for it.
internal spec fn can_fill<T: Owned>(target: Grid<T>, source: Grid<T>, window: Int) -> Bool {
  (every cell: Point { target.mark_at(cell) != :hole })
    or (window <= target.width()
      and window <= target.height()
      and has_clear_window(source.marks, window))
}

// What a fill promises, in terms of the methods that a user reads it by.
internal spec fn Filled.is_fill_of(self, target: Grid<T>, source: Grid<T>, window: Int) -> Bool {
  @grid.area() == target.area()
    and @field.window == window
    and (every cell: Point {
      if target.mark_at(cell) == :hole {
        @origin(cell) is some(origin)
          and @field.leads_to(cell, origin)
          and source.mark_at(origin) == :known
          and @grid.mark_at(cell) == :known
          and identical(@grid.get(cell), source.get(origin))
      } else {
        @origin(cell) is none
          and @grid.mark_at(cell) == target.mark_at(cell)
          and identical(@grid.get(cell), target.get(cell))
      }
    })
    and every corner: Point {
      match @field.get(corner) {
        some(found) => touches_hole(target.marks, corner, window)
          and is_clear(source.marks, found.source, window)
          and not @field.is_all_holes(corner)
        none => not touches_hole(target.marks, corner, window)
      }
    }
}

internal fn Filled.of<T: Owned + Copy>(
  target: Grid<T>,
  source: Grid<T>,
  take distance: fn(T, T) -> Distance,
  random: fn() -> u64,
  window: Side,
  effort: Effort,
  take fits: JoinRule<T>,
) -> Filled<T> fails Problem {
  claim succeeds == can_fill(target, source, window)
  claim if succeeds { result.is_fill_of(target, source, window) }
  claim if succeeds {
    Judge { filled: result.grid, target, fits: old fits }.is_report(result.bad_joins)
  }

  claim if succeeds {
    result.field.has_costs_by(Measure {
      target: result.grid,
      source,
      distance: old distance,
      window,
    })
  }

  if not target.has_holes() { return Filled.unchanged(target, window) }
  job = Job.new(target, source, distance, window, effort)
  filled = Filled.of_job(job, fits, random)
  proof same_costs(
    filled.field,
    Measure { ..job.matcher.measure(), target: filled.grid },
    Measure { target: filled.grid, source, distance: old distance, window },
  )
  filled
}

fn Filled.of_job<T: Owned + Copy>(
  job: Job<T>,
  take fits: JoinRule<T>,
  random: fn() -> u64,
) -> Filled<T> {
  claim result.is_fill_of(job.matcher.target, job.matcher.source, job.matcher.sources.window)
  claim Judge { filled: result.grid, target: job.matcher.target, fits: old fits }.is_report(
    result.bad_joins
  )
  claim result.field.has_costs_by(Measure { ..job.matcher.measure(), target: result.grid })

  var canvas = fill_at_all_scales(job, random)

  // The rule plays no part until now, so a hole that needs no mending is filled as without it.
  bad_joins = mend(edit canvas, job, Rule { fits }, random)
  Canvas { grid, origins, field } = take canvas
  Filled { grid, origins, field, bad_joins }
}

fn Filled.unchanged<T: Owned + Copy>(grid: Grid<T>, window: Side) -> Filled<T> {
  claim identical(result.grid, grid) and result.field.window == window
  claim result.bad_joins.is_empty()
  claim every point: Point {
    result.field.get(point) is none and result.origin(point) is none
  }

  nowhere = Rect.sized(0, 0, 0, 0)
  Filled {
    grid,
    field: Field.unmatched(nowhere, window),
    bad_joins: [],
    origins: Plane.new(nowhere, []),
  }
}
