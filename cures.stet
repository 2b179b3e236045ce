// Chooses a new origin for one of a bad join's cells, so that the two fit.
import ./choice { Choice, Stake }
import ./draft { Draft }
import ./draws { below }
import ./finder { Finder }
import ./geometry { Point }
import ./joins { Join, joins_of }
import ./vote { nearest_of, proposals_for }

// How many source cells are tried for a cell each time, from anywhere and from the palette.
const random_origins = 16
const palette_origins = 128

// `harm` is the weight of the joins that it breaks, less that of the ones that it mends.
pub data Cure { cell: Point, origin: Point, harm: Int }

// The cure that does the least harm, or none if no value was found that fits. A join weighs more
// each time that it's been mended, so that a search doesn't go round in circles.
pub fn best_cure<T: Owned + Copy>(
  draft: Draft<T>,
  join: Join,
  times_mended: Map<Join, Int>,
  edit finder: Finder,
  random: fn() -> u64,
) -> Cure? {
  var cures = [join.cell, join.other()].filter_map(
    cell => cure_at(draft, join, cell, times_mended, edit finder, random)
  )
  if below(2, random) == 0 { cures.reverse() }
  try cures.min_by(cure => cure.harm)
}

// Of the values that do the least harm, the cell gets the nearest to what its windows propose.
fn cure_at<T: Owned + Copy>(
  draft: Draft<T>,
  join: Join,
  cell: Point,
  times_mended: Map<Join, Int>,
  edit finder: Finder,
  random: fn() -> u64,
) -> Cure? {
  if not draft.was_hole(cell) { return none }
  proposals = proposals_for(cell, draft.canvas.field)
  stakes =
    joins_of(cell).map(near => Stake { join: near, weight: 1 + (times_mended.get(near) else 0) })
  mended = stakes.sum(stake => if draft.is_bad(stake.join) { stake.weight } else { 0 })
  var choice = Choice.new(cell, join, stakes, :keep_all)
  for proposal in proposals { choice.offer(proposal.origin, draft) }
  for origin in other_origins(draft, join, cell, edit finder, random) {
    choice.offer(origin, draft)
  }

  origin = try nearest_of(choice.best, proposals, draft.job.matcher)
  Cure { cell, origin, harm: choice.broken - mended }
}

// Source cells that are worth trying, though no window may propose them.
fn other_origins<T: Owned + Copy>(
  draft: Draft<T>,
  join: Join,
  cell: Point,
  edit finder: Finder,
  random: fn() -> u64,
) -> List<Point> {
  var origins = List<Point>()

  // What lies beside a neighbor's origin is likely to fit that neighbor.
  for near in joins_of(cell) {
    neighbor = near.neighbor_of(cell)
    if not draft.was_hole(neighbor) { continue }
    beside = draft.origin_of(neighbor).plus(cell.minus(neighbor))
    if draft.job.matcher.source.mark_at(beside) == :known { origins.push(beside) }
  }

  for _ in 0..random_origins { origins.push(draft.job.matcher.sources.pick_cell(random)) }

  origins.append(finder.palette.sample(palette_origins, random))
  if finder.find(draft, join, cell, random) is some(origin) { origins.push(origin) }
  origins
}
