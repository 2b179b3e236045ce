// Mends the bad joins of a finished fill.
//
// An attempt starts at one bad join, and changes one of its cells so that it fits. That may break
// the cell's other joins, which are mended in the same way. The changes are kept as soon as fewer
// joins are bad than before, and are undone if that doesn't happen in time. An attempt only spreads
// through joins and windows, so it stays inside one separate hole.
import ./canvas { Canvas }
import ./cures { best_cure }
import ./draft { Draft }
import ./draws { below }
import ./finder { Finder }
import ./geometry { Point }
import ./job { Job }
import ./joins { Join, Judge, Rule, bad_joins_in, joins_around, joins_of }
import ./settling { settle }

// A hole's search may take a step for each of its joins, and these spare ones, which matter to a
// small hole. Each of the fill's passes allows as many again.
const spare_steps = 300

// Returns the bad joins that are left.
pub fn mend<T: Owned + Copy>(
  edit canvas: Canvas<T>,
  job: Job<T>,
  rule: Rule<T>,
  random: fn() -> u64,
) -> List<Join> {
  proved require canvas.is_finished(job)
  claim canvas.is_finished(job)
  claim Judge { filled: canvas.grid, target: job.matcher.target, fits: rule.fits }.is_report(result)
  claim identical(canvas, old canvas) or harms_no_hole(canvas, old canvas, job, rule)

  target = job.matcher.target
  if bad_joins_in(canvas.origins.area, canvas.grid, target, rule).is_empty() { return [] }
  draft = mended_draft(canvas, job, rule, random)
  mended = Canvas.rebuilt(job, draft.canvas.field, draft.canvas.origins)
  if not harms_no_hole(mended, canvas, job, rule) { panic("mending made a hole worse") }
  canvas = mended
  bad_joins_in(canvas.origins.area, canvas.grid, target, rule)
}

// Whether each separate hole has fewer bad joins than it had, or else the same origins.
fn harms_no_hole<T: Owned>(now: Canvas<T>, was: Canvas<T>, job: Job<T>, rule: Rule<T>) -> Bool {
  target = job.matcher.target
  job.holes.cells_by_hole().all(hole => {
    joins = joins_around(hole, target)
    hole.all(cell => now.origins.at(cell) == was.origins.at(cell))
      or joins.count(join => join.is_bad(now.grid, target, rule))
        < joins.count(join => join.is_bad(was.grid, target, rule))
  })
}

fn mended_draft<T: Owned + Copy>(
  canvas: Canvas<T>,
  job: Job<T>,
  rule: Rule<T>,
  random: fn() -> u64,
) -> Draft<T> {
  var draft = Draft.new(canvas, job, rule), finder = Finder.new(job.matcher, rule, random)
  for hole in job.holes.cells_by_hole() {
    mend_hole(edit draft, hole, edit finder, random)
    changed = hole.filter(cell => draft.origin_of(cell) != canvas.origins.at(cell))
    settle(edit draft, changed, random)
  }

  draft
}

// Short attempts come first, since they change the fewest cells.
fn mend_hole<T: Owned + Copy>(
  edit draft: Draft<T>,
  hole: [Point],
  edit finder: Finder,
  random: fn() -> u64,
) {
  joins = joins_around(hole, draft.job.matcher.target)
  effort = draft.job.effort.passes + 1
  var steps_left = effort * (joins.size + spare_steps), length = 1
  while steps_left > 0 and length <= effort * joins.size {
    bad = joins.filter(join => draft.is_bad(join))
    if bad.is_empty() { return }
    for join in bad {
      steps_left -= attempt(edit draft, join, min(length, steps_left), edit finder, random)
    }

    length += length.ceil_div(2)
  }
}

// Tries to leave fewer bad joins within `length` steps, and returns how many steps it took.
fn attempt<T: Owned + Copy>(
  edit draft: Draft<T>,
  first: Join,
  length: Int,
  edit finder: Finder,
  random: fn() -> u64,
) -> Int {
  var open: List<Join> = [first], times_mended = Map<Join, Int>(), steps = 0
  while steps < length and draft.extra_bad >= 0 and not open.is_empty() {
    join = open.swap_remove(below(open.size, random))
    if not draft.is_bad(join) { continue }
    steps += 1
    changed = match best_cure(draft, join, times_mended, edit finder, random) {
      some(cure) => draft.place(cure.cell, cure.origin)
      none if steps == 1 => shake(edit draft, join, random)
      none => continue
    }

    times_mended.increment(join)
    for cell in changed {
      open.extend(joins_of(cell).filter(near => draft.is_bad(near)))
    }
  }

  if draft.extra_bad < 0 { draft.keep() } else { draft.undo() }
  steps
}

// If nothing fits either of a join's values, both have to change. This starts by changing one at
// random, and returns the cells that were changed.
fn shake<T: Owned + Copy>(edit draft: Draft<T>, join: Join, random: fn() -> u64) -> List<Point> {
  if not (draft.was_hole(join.cell) and draft.was_hole(join.other())) { return [] }
  origin = draft.job.matcher.sources.pick_cell(random)
  if draft.can_place(join.cell, origin) { draft.place(join.cell, origin) } else { [] }
}
