// That a tile which fits is found, if some window's match could lead to it.
import patchmatch { Distance, Grid, JoinDirection, Point, Rect, fill_from }
import random
import ./model { Window, cells_of, grid_of, is_clear, windows_of }
import /fixtures/distances { differ, gap, placeholder }
import /fixtures/maps { static_at }
import /fixtures/rules { counts_across, counts_up }

test "the one tile that fits is found, though it's rare" {
  target = grid_of(3, [1, placeholder, 3])
  rare = Point { x: 171, y: 188 }
  source = Grid.filled_by(200, 200, at => if at == rare { 2 } else { 10 + at.x / 4 })
  var rng = random.new(each(1..=5))
  filled = fill_from(target, source, differ, () => rng.next(), 1, fits: counts_across)
  expect filled.origin(Point { x: 1, y: 0 }) == rare and filled.bad_joins == []
}

test "so is the one way to count across a long gap" {
  target = grid_of(30, [0] + List.filled(28, placeholder) + [29])
  source = Grid.filled_by(30, 1, at => at.x * 7 % 30)
  var rng = random.new(each(1..=10))
  expect fill_from(target, source, differ, () => rng.next(), 1, fits: counts_across).bad_joins == []
}

test "a tile that would fit isn't used if it's in no source window" {
  target = grid_of(3, [1, placeholder, 3, 0, 0, 0])
  source = grid_of(5, [7, 7, placeholder, 2, placeholder, 7, 7, 7, 7, 7])
  var rng = random.new(each(1..=10))
  filled = fill_from(target, source, gap, () => rng.next(), 2, fits: counts_across)
  expect filled.grid.cells()[1] == 7
}

const wall = 1000
const door = 1001

// Any tile fits a wall on one of its sides, but only a door does on all four.
fn suits_walls(first: Int, second: Int, direction: JoinDirection) -> Bool {
  if first == door or second == door { return true }
  if first == wall { return second % 4 == Int(direction) }
  second != wall or first % 4 == 2 + Int(direction)
}

fn differ_by(a: Int, b: Int, amount: Distance) -> Distance {
  if a == b { 0.0 } else { amount }
}

// A source's rows and columns that are near its edges, where few windows cover a cell, or far away.
const lines = [0, 1, 2, 60, 117, 118, 119]

type Line = Int where 0 <= it < 7
type Doors = List<(Line, Line)> where it.size <= 4

test "a hole in a wall gets a door just if one can be copied there" (
  place: (Line, Line),
  spots: Doors,
  look_alike: Bool,
  window: Window,
  seed: u8,
) {
  hole = Point { x: place.0, y: place.1 }
  var target = Grid.filled_by(7, 7, _ => wall), rng = random.new(seed)
  target.erase_where((at, _) => at == hole)
  doors = spots.map(((x, y)) => Point { x: lines[x], y: lines[y] })
  source = Grid.filled_by(120, 120, at => if doors.has(at) { door } else { static_at(at) })
  can_copy = windows_of(target, window).any(corner => {
    cells_of(corner, window).has(hole)
      and doors.any(at => is_clear(source, corner.plus(at.minus(hole)), window))
  })

  distance = differ_by(_, _, if look_alike { 0.0 } else { 1.0 })
  filled = fill_from(target, source, distance, () => rng.next(), window, 1, 1, suits_walls)
  expect (filled.grid.get(hole) == door) == can_copy and filled.bad_joins.is_empty() == can_copy
}

// The middle cell has no known neighbor, and the three tiles don't lie side by side in the source.
test "a chain of rare tiles is found too" (rows: [Line; 3], look_alike: Bool, seed: u8) {
  var target = Grid.filled_by(5, 1, at => wall + at.x), rng = random.new(seed)
  target.erase(Rect.sized(1, 0, 3, 1))
  spots = List.filled_by(3, i => Point { x: 50 * i, y: lines[rows[i]] })
  source = Grid.filled_by(120, 120, at => spots.find(at).map(i => wall + 1 + i) else 0)
  distance = differ_by(_, _, if look_alike { 0.0 } else { 1.0 })
  expect fill_from(target, source, distance, () => rng.next(), 1, fits: counts_up).bad_joins == []
}
