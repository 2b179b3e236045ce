// Makes the ground around mended cells look like its surroundings again.
//
// Like refining, it takes turns at matching windows and choosing cells, but it takes back any step
// that leaves more bad joins.
import ./choice { Choice, Stake }
import ./draft { Draft }
import ./field { Match }
import ./geometry { Point }
import ./joins { joins_of }
import ./passes { Direction, best_candidate }
import ./vote { nearest_of, proposals_for }

pub fn settle<T: Owned + Copy>(edit draft: Draft<T>, mended: [Point], random: fn() -> u64) {
  var windows = Set<Point>()
  for cell in mended { windows.extend(draft.windows_over(cell).points()) }
  var corners = windows.keys().sorted_by(corner => (corner.y, corner.x))
  for round in 0..draft.job.effort.rounds {
    for corner in corners {
      improve_match(edit draft, corner, Direction.of_pass(round), random)
    }

    for cell in mended { revote(edit draft, cell) }
    corners.reverse()
  }
}

fn improve_match<T: Owned + Copy>(
  edit draft: Draft<T>,
  corner: Point,
  direction: Direction,
  random: fn() -> u64,
) {
  matcher = draft.job.matcher.with_target(draft.canvas.grid)
  source = draft.canvas.field.match_of(corner).source
  current = Match { source, cost: matcher.cost(corner, source) }
  found = best_candidate(draft.canvas.field, corner, current, direction, matcher, random)
  if found.source == source { return }
  _ = draft.rematch(corner, found)
  if draft.extra_bad <= 0 { draft.keep() } else { draft.undo() }
}

// Votes again, among the proposals that leave the cell with the fewest bad joins.
fn revote<T: Owned + Copy>(edit draft: Draft<T>, cell: Point) {
  proposals = proposals_for(cell, draft.canvas.field)
  var choice = Choice.new(cell, none, joins_of(cell).map(join => Stake { join }), :keep_all)
  for proposal in proposals { choice.offer(proposal.origin, draft) }
  origin =
    nearest_of(choice.best, proposals, draft.job.matcher) else panic("no window covers a hole")
  _ = draft.place(cell, origin)
  draft.keep()
}
