// Searches maps again from an earlier field, and counts the matches that move.
import patchmatch { Distance, Field, Grid, Point, Rect, match_within }
import random
import /fixtures/distances { differ, squared_gap }
import /fixtures/maps { height_at, tile_at }

fn moved_in(field: Field, earlier: Field) -> List<Point> {
  field.area().points().filter(corner => field.offset(corner) != earlier.offset(corner))
}

// Raises a few cells of some height maps, and compares one pass with a new search.
fn check_retouched_maps() {
  raised = Rect.sized(90, 90, 10, 10)
  var restarted_cost = 0.0, fresh_cost = 0.0, windows = 0, moved = 0
  for map in 1..=10 {
    before = Grid.filled_by(200, 200, at => height_at(at, map))
    after =
      Grid.filled_by(200, 200, at => height_at(at, map) + if raised.has(at) { 200 } else { 0 })

    var rng = random.new(map), fresh_rng = random.new(map)
    earlier = match_within(before, squared_gap, () => rng.next()).field
    field = match_within(after, squared_gap, () => rng.next(), passes: 1, start_from: earlier).field
    restarted_cost += field.total_cost()
    fresh_cost += match_within(after, squared_gap, () => fresh_rng.next()).field.total_cost()

    windows += field.area().points().size
    moved += moved_in(field, earlier).size
  }

  cost = restarted_cost / fresh_cost
  Log.line("one pass costs {cost} times a new search, and moves {moved} of {windows} windows")
  if cost > 1.25 { panic("the matches are poor") }
  if 10 * moved > windows { panic("too many matches moved") }
}

fn check_streets() {
  map = Grid.filled_by(200, 200, at => if at.x % 3 == 0 or at.y % 3 == 2 { 1 } else { 0 })
  for seed in 1..=10 {
    var rng = random.new(seed)
    earlier = match_within(map, differ, () => rng.next()).field
    if earlier.total_cost() != 0.0 { panic("the streets weren't matched exactly") }
    var search = match_within(map, differ, () => rng.next(), passes: 1, start_from: earlier)
    for pass in 1..=4 {
      moved = moved_in(search.field, earlier).size
      if moved > 0 { panic("{moved} perfect matches had moved after pass {pass}") }
      search.improve(() => rng.next())
    }
  }
}

fn check_unchanged(map: Grid<Int>, take distance: fn(Int, Int) -> Distance) {
  for seed in 1..=5 {
    var rng = random.new(seed)
    earlier = match_within(map, distance, () => rng.next()).field
    field = match_within(map, distance, () => rng.next(), passes: 1, start_from: earlier).field
    moved = moved_in(field, earlier)
    if 10 * moved.size > field.area().points().size { panic("{moved.size} matches moved") }
    are_cheaper = moved.all(corner => {
      field.get(corner) is some(now) and earlier.get(corner) is some(was) and now.cost < was.cost
    })

    if not are_cheaper { panic("a match moved for nothing") }
  }
}

fn main() {
  check_retouched_maps()
  check_streets()
  check_unchanged(Grid.filled_by(200, 200, at => tile_at(at, 1)), differ)
  check_unchanged(Grid.filled_by(200, 200, at => max(height_at(at, 1), 1500)), squared_gap)
}
