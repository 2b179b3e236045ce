// Raises a few cells of some height maps, and compares one pass from the earlier field with a new
// search.
import patchmatch { Grid, Rect, match_within }
import random
import ./terrain { height_at, squared_gap }

fn main() {
  raised = Rect.sized(90, 90, 10, 10)
  var restarted_cost = 0.0, fresh_cost = 0.0, windows = 0, moved = 0
  for map in 1..=10 {
    before = Grid.filled_by(200, 200, at => height_at(at, map))
    after =
      Grid.filled_by(200, 200, at => height_at(at, map) + if raised.has(at) { 200 } else { 0 })

    var rng = random.new(map), fresh_rng = random.new(map)
    earlier = match_within(before, squared_gap, () => rng.next()).field
    field = match_within(after, squared_gap, () => rng.next(), passes: 1, start_from: earlier).field
    restarted_cost += field.total_cost()
    fresh_cost += match_within(after, squared_gap, () => fresh_rng.next()).field.total_cost()

    corners = field.area().points()
    windows += corners.size
    moved += corners.count(corner => field.get(corner)?.source != earlier.get(corner)?.source)
  }

  cost = restarted_cost / fresh_cost
  Log.line("one pass costs {cost} times a new search, and moves {moved} of {windows} windows")
  if cost > 1.25 { panic("the matches are poor") }
  if 10 * moved > windows { panic("too many matches moved") }
}
