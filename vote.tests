import ./field { Match }
import ./geometry { Rect, window_at }
import ./grid { Grid }
import ./matcher { Distance }
import /fixtures/distances { absolute_gap, differ, gap, same_or_never }

const middle = Point { x: 2, y: 2 }

// The nine windows of 3 by 3 that cover the middle cell propose these values, a row at a time. A
// value is its cell's column in the source.
fn winner_of(proposed: [Int], take distance: fn(Int, Int) -> Distance) -> Int? {
  source = Grid.filled_by(20, 5, at => at.x)
  var field = Field.unmatched(Rect.sized(0, 0, 3, 3), 3)
  for i, value in proposed {
    corner = Point { x: i % 3, y: i / 3 }
    field.matches.set(corner, Match {
      source: Point { ..corner, x: corner.x + value - 2 },
      cost: 0.0,
    })
  }

  (try vote(middle, field, Matcher.new(source, source, distance, 3, 0))).x
}

test "among heights, the one in the middle wins" {
  expect winner_of([2, 17, 9, 8, 3], absolute_gap) == 8
}

test "among tiles, the one that the most windows propose wins" {
  expect winner_of([2, 3, 3, 17, 4, 17, 5, 17, 6], differ) == 17
}

test "there's no winner if no window is matched" { expect winner_of([], absolute_gap) is none }

type Spot = Int where 0 <= it <= 2
type Window = Int where 1 <= it <= 3

// Each window has one of a few offsets, so that several often propose the same cell.
test "the winner is proposed, and no other proposal is nearer to what all the windows propose" (
  values: [u8; 7],
  choices: [Spot?; 25],
  window: Window,
) {
  source = Grid.filled_by(9, 9, at => Int(values[(at.x + 3 * at.y) % 7]))
  offsets = [Point { x: 0, y: 2 }, Point { x: 1, y: 0 }, Point { x: 2, y: 1 }]
  var field = Field.unmatched(Rect.sized(0, 0, 5, 5), window)
  for i, corner in field.area().points() {
    offset = offsets[choices[i] else continue]
    field.matches.set(corner, Match { source: corner.plus(offset), cost: 0.0 })
  }

  matcher = Matcher.new(source, source, gap, window, 0)
  for cell in field.area().points() {
    covering = field.area().points().filter(corner => window_at(corner, window).has(cell))
    origins = covering.filter_map(corner => field.offset(corner)).map(offset => cell.plus(offset))
    proposed = origins.map(origin => source.values.at(origin))
    totals = proposed.map(value => proposed.sum(other => gap(value, other)))
    winner = vote(cell, field, matcher) else {
      expect origins.is_empty()
      continue
    }

    expect origins.find(winner) is some(at) and totals[at] == totals.min()
  }
}

// Values more than 5 apart can't stand in for each other.
fn near_or_never(a: Int, b: Int) -> Distance {
  if (a - b).abs() <= 5 { absolute_gap(a, b) } else { F64.infinity() }
}

test "one window that's infinitely far from the rest doesn't outvote them" {
  expect winner_of([2, 9, 9, 9, 9, 9, 9, 9, 9], same_or_never) == 9
  expect winner_of([2, 13, 10, 11, 9, 12], near_or_never) == 11
}

fn near_or(a: Int, b: Int, penalty: F64) -> Distance {
  if (a - b).abs() <= 5 { absolute_gap(a, b) } else { penalty }
}

test "two windows don't outvote seven, if the largest float stands for never" {
  expect winner_of([2, 2, 9, 9, 9, 9, 9, 9, 9], near_or(_, _, F64.max_value())) == 9
}

test "one window that's very far from the rest doesn't hide which of them is in the middle" {
  expect winner_of([2, 13, 10, 11, 9, 12], near_or(_, _, each(1e9, 1e30))) == 11
}

type Value = Int where 2 <= it <= 17

// A penalty of a million outweighs all the other distances, and adds to them with no rounding.
test "how large a penalty is makes no difference, once it outweighs the rest" (
  proposed: [Value; 9],
) {
  values = proposed.map(value => Int(value))
  penalty = each(1e17, 1e30, F64.max_value(), F64.infinity())
  expect winner_of(values, near_or(_, _, penalty)) == winner_of(values, near_or(_, _, 1e6))
}

// Near 1e16 a float's steps are of 2, so a sum's rounding depends on the order of its terms.
test "rounding can't put two close totals in the wrong order" {
  for digits in 0..4096 {
    values = [17] + List.filled_by(6, place => 2 + digits / 4.pow(place) % 4)
    expect winner_of(values, near_or(_, _, 1e16)) == winner_of(values, near_or(_, _, 1e6))
  }
}
