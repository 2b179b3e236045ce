import ./grid { Grid }
import /fixtures/distances { differ }

const middle = Point { x: 1, y: 1 }
const own_offset = Point { x: 2, y: 2 }
const other_offset = Point { x: 5, y: 5 }

// The offset that the middle window takes, when it has one neighbor that moved another way.
fn offset_taken(source: Grid<Int>, step: Point, direction: Direction) -> Point {
  target = Grid.filled_by(3, 3, _ => 0)
  matcher = Matcher.new(target, source, differ, 1, 0)
  var field = Field.unmatched(target.area(), 1)
  field.assign(middle, middle.plus(own_offset), matcher)
  field.assign(middle.plus(step), middle.plus(step).plus(other_offset), matcher)
  current = field.get(middle) else panic("it was just assigned")
  field.best_of_neighbors(middle, current, direction, matcher).source.minus(middle)
}

test "a better offset is taken from any of the four neighbors" {
  source = Grid.filled_by(9, 9, at => if at == middle.plus(other_offset) { 0 } else { 1 })
  (x, y) = each((1, 0), (0, 1), (-1, 0), (0, -1))
  expect offset_taken(source, Point { x, y }, each(Direction.all)) == other_offset
}

test "an offset that ties is only taken from a neighbor that the pass has visited" {
  (x, y) = each((1, 0), (0, 1), (-1, 0), (0, -1))
  direction = each(Direction.all)
  is_visited = (x < 0 or y < 0) == (direction == :forward)
  expect offset_taken(Grid.filled_by(9, 9, _ => 0), Point { x, y }, direction)
    == if is_visited { other_offset } else { own_offset }
}

// A row of windows with these costs, where none stands for the penalty.
fn row_of(costs: [u8?], penalty: Distance) -> Field {
  var field = Field.unmatched(Rect.sized(0, 0, costs.size, 1), 1)
  for x, cost in costs {
    field.put(Point { x, y: 0 }, Match { source: middle, cost: cost.map(n => F64(n)) else penalty })
  }

  field
}

fn weight_of(costs: [u8?]) -> (Int, Int) {
  (costs.count(cost => cost is none), costs.sum(cost => Int(cost else 0)))
}

test "the better field has fewer windows with a huge cost, or else a lower sum of the rest" (
  ours: [u8?; 6],
  theirs: [u8?; 6],
) {
  penalty = each(1e6, 1e19, 1e30, F64.max_value(), F64.infinity())
  field = row_of(ours, penalty)
  expect field.is_better_than(row_of(theirs, penalty), field.area().points())
    == (weight_of(ours) < weight_of(theirs))
}
