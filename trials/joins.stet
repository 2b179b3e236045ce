// Fills holes in coasts and height maps with and without a rule for joins, and compares the bad
// joins, the costs and the times.
import patchmatch { Distance, Filled, Grid, JoinDirection, JoinRule, Rect, Side, fill, rule_from }
import random
import /fixtures/distances { differ, squared_gap }
import /fixtures/maps { height_at, tile_at }
import /fixtures/rules { always_says, corners_agree }

fn is_gentle(first: Int, second: Int, _: JoinDirection) -> Bool { (first - second).abs() <= 700 }

type Ground = coast | heights
type Rule = corners | sample | gentle | everything | nothing

// A trial fills 20 maps, each with its own seed. They're `size` wide, with a hole in the middle.
data Trial { ground: Ground, rule: Rule, size: Side, hole: Side, window: Side = 7 }

// `cost` and `time` are multiples of those without the rule.
data Outcome { bad_counts: List<Int>, are_unchanged: Bool, cost: F64, time: F64 }

fn Trial.grid(self, map: Int) -> Grid<Int> {
  var grid = Grid.filled_by(@size, @size, at => {
    if @ground == :coast { tile_at(at, map) } else { height_at(at, map) }
  })

  start = (@size - @hole) / 2
  grid.erase(Rect.sized(start, start, @hole, @hole))
  grid
}

fn Rule.of(self, grid: Grid<Int>) -> JoinRule<Int> {
  match self {
    :corners => corners_agree
    :sample => rule_from(grid)
    :gentle => is_gentle
    :everything => always_says(_, _, _, true)
    :nothing => always_says(_, _, _, false)
  }
}

fn are_same(a: Filled<Int>, b: Filled<Int>) -> Bool {
  a.grid.cells() == b.grid.cells()
    and a.grid.area()
      .points()
      .all(at => a.origin(at) == b.origin(at) and a.field.get(at) == b.field.get(at))
}

fn Trial.run(self) -> Outcome {
  distance: fn(Int, Int) -> Distance = if @ground == :coast { differ } else { squared_gap }
  var fills = List<(Filled<Int>, Filled<Int>)>(), plain_time = 0s, ruled_time = 0s
  for map in 1..=20 {
    grid = @grid(map)
    var first = random.new(map), second = random.new(map)
    start = Clock.monotonic()
    plain = fill(grid, distance, () => first.next(), @window)
    middle = Clock.monotonic()
    ruled = fill(grid, distance, () => second.next(), @window, fits: @rule.of(grid))
    ruled_time += Clock.monotonic() - middle
    plain_time += middle - start
    fills.push((plain, ruled))
  }

  Outcome {
    bad_counts: fills.map(((_, ruled)) => ruled.bad_joins.size),
    are_unchanged: fills.all(((plain, ruled)) => are_same(plain, ruled)),
    cost: fills.sum(((_, ruled)) => ruled.field.total_cost())
      / fills.sum(((plain, _)) => plain.field.total_cost()),
    time: ruled_time.float_seconds() / plain_time.float_seconds(),
  }
}

fn Trial.check(self, is_good: fn(Outcome) -> Bool) {
  outcome = @run()
  Log.line("{self}: {outcome}")
  if not is_good(outcome) { panic("that trial fell short") }
}

// Whether enough maps have no bad join, and they still look like their surroundings.
fn Outcome.mends(self, maps: Int) -> Bool {
  @bad_counts.count(count => count == 0) >= maps and @cost <= 1.6
}

fn main() {
  small = Trial { ground: :coast, rule: :corners, size: 48, hole: 12 }
  large = Trial { ..small, size: 96, hole: 40 }
  heights = Trial { ground: :heights, rule: :gentle, size: 48, hole: 20 }
  if small.grid(1).cells()[..16] != List.filled(15, 15) + [7] { panic("the coast is wrong") }
  if heights.grid(1).cells()[..3] != [1891, 1625, 1339] { panic("the heights are wrong") }

  for window in [3, 5, 7] {
    Trial { ..small, window, rule: :everything }.check(got => got.mends(20) and got.are_unchanged)
    Trial { ..small, window }.check(got => got.mends(19))
  }

  Trial { ..small, rule: :sample }.check(got => got.mends(19))
  large.check(got => got.mends(18) and got.time <= 3.0)
  Trial { ..large, rule: :nothing }.check(got => {
    got.bad_counts.all(count => count == 3280) and got.time <= 10.0
  })

  heights.check(got => got.mends(17))
}
