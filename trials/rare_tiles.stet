// Fills holes that only one rare tile can close, wherever it lies and whatever it looks like.
import patchmatch { Distance, Filled, Grid, Join, JoinDirection, JoinRule, Point, Rect, fill }
import random
import ./seeds { check_seeds }
import /fixtures/distances { differ }
import /fixtures/rules { corners_agree }

const frame = 100
const door = 101

fn frames_need_doors(first: Int, second: Int, direction: JoinDirection) -> Bool {
  direction == :down or first != frame or second == door
}

fn by_looks(a: Int, b: Int) -> Distance { differ(min(a, frame), min(b, frame)) }

fn all_alike(_: Int, _: Int) -> Distance { 0.0 }

// Panics unless at least 18 of seeds 1 to 20 give a right fill.
fn check(
  grid: Grid<Int>,
  take distance: fn(Int, Int) -> Distance,
  take fits: JoinRule<Int>,
  is_right: fn(Filled<Int>) -> Bool,
) {
  check_seeds("doors in {grid.width()} by {grid.height()}", 18, seed => {
    var rng = random.new(seed)
    is_right(fill(grid, distance, () => rng.next(), fits: fits))
  })
}

// A map with a doorway on each of some rows, and a lone frame to the left of its hole.
fn doorways(side: Int, rows: [Int], hole: Point) -> Grid<Int> {
  var grid = Grid.filled_by(side, side, at => {
    if at.x == 10 and rows.has(at.y) { return door }
    if (at.x == 9 and rows.has(at.y)) or at == Point { ..hole, x: hole.x - 1 } { return frame }
    (at.x + 5 * at.y) % 16
  })

  grid.erase(Rect.sized(hole.x, hole.y, 1, 1))
  grid
}

fn check_door(side: Int, row: Int, take distance: fn(Int, Int) -> Distance) {
  hole = Point { x: 24, y: 24 }
  check(doorways(side, [row], hole), distance, frames_need_doors, filled => {
    filled.grid.get(hole) == door and filled.bad_joins.is_empty()
  })
}

// No window's match can lead from the bottom row to row 2.
fn check_bottom_row() {
  hole = Point { x: 24, y: 199 }
  check(doorways(200, [2, 100], hole), differ, frames_need_doors, filled => {
    filled.origin(hole) == Point { x: 10, y: 100 } and filled.bad_joins.is_empty()
  })

  check(doorways(200, [2], hole), differ, frames_need_doors, filled => {
    filled.bad_joins == [Join { cell: Point { x: 23, y: 199 }, direction: :across }]
  })
}

fn island_tile(at: Point) -> Int {
  if Rect.sized(0, 0, 2, 2).has(at) { [8, 4, 2, 1][at.x + 2 * at.y] } else { 0 }
}

fn check_islands() {
  check_seeds("islands", 18, seed => {
    islands = [Point { x: 19, y: 19 }, Point { x: 69, y: 59 + seed }]
    var grid = Grid.filled_by(96, 96, at => islands.sum(island => island_tile(at.minus(island))))
    grid.erase(Rect.sized(20, 20, 1, 1))
    var rng = random.new(seed)
    filled = fill(grid, all_alike, () => rng.next(), fits: corners_agree)
    filled.grid.get(Point { x: 20, y: 20 }) == 1 and filled.bad_joins.is_empty()
  })
}

// Each even tile from `frame` up is a kind of frame, and the next tile is its door.
fn frames_need_own_doors(first: Int, second: Int, direction: JoinDirection) -> Bool {
  direction == :down or first < frame or first % 2 == 1 or second == first + 1
}

// Of 60 kinds of frame, the first 30 have no door. Looking for those mustn't use up the search.
fn check_many_kinds() {
  var grid = Grid.filled_by(1500, 1500, at => {
    (kind, place) = (at.x / 20, at.x % 20)
    if kind < 60 and at.y == 24 and place == 0 { return frame + 2 * kind }
    if 30 <= kind < 60 and at.y == 24 * kind and place <= 1 { return frame + 2 * kind + place }
    (at.x + 5 * at.y) % 16
  })

  for kind in 0..60 { grid.erase(Rect.sized(20 * kind + 1, 24, 1, 1)) }
  check(grid, by_looks, frames_need_own_doors, filled => filled.bad_joins.size == 30)
}

fn main() {
  check_door(500, 290, differ)
  check_door(500, 490, differ)
  check_door(2000, 1990, differ)
  check_door(200, 100, by_looks)
  check_bottom_row()
  check_islands()
  check_many_kinds()
}
