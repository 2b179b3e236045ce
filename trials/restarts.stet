// Raises a few cells of some height maps, and compares one pass from the earlier field with a new
// search.
import patchmatch { Distance, Grid, Point, Rect, match_within }
import random

fn height_at(at: Point, map: Int) -> Int {
  (x, y, k) = (F64(at.x), F64(at.y), F64(map))
  wave = (0.23 * x + k).sin() + (0.31 * y + 2.0 * k).sin() + (0.37 * (x + y) + 3.0 * k).sin()
  (1000.0 * wave).floor().to_int() else panic("a wave is finite")
}

fn squared_gap(a: Int, b: Int) -> Distance { F64((a - b) * (a - b)) }

fn main() {
  raised = Rect.sized(90, 90, 10, 10)
  var restarted_cost = 0.0, fresh_cost = 0.0, windows = 0, moved = 0
  for map in 1..=10 {
    before = Grid.filled_by(200, 200, at => height_at(at, map))
    after =
      Grid.filled_by(200, 200, at => height_at(at, map) + if raised.has(at) { 200 } else { 0 })

    var rng = random.new(map), fresh_rng = random.new(map)
    earlier = match_within(before, squared_gap, () => rng.next()).field
    field = match_within(after, squared_gap, () => rng.next(), passes: 1, start_from: earlier).field
    restarted_cost += field.total_cost()
    fresh_cost += match_within(after, squared_gap, () => fresh_rng.next()).field.total_cost()

    corners = field.area().points()
    windows += corners.size
    moved += corners.count(corner => field.get(corner)?.source != earlier.get(corner)?.source)
  }

  cost = restarted_cost / fresh_cost
  Log.line("one pass costs {cost} times a new search, and moves {moved} of {windows} windows")
  if cost > 1.25 { panic("the matches are poor") }
  if 10 * moved > windows { panic("too many matches moved") }
}
