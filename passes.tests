import ./grid { Grid }
import /fixtures/distances { differ }

const middle = Point { x: 1, y: 1 }
const own_offset = Point { x: 2, y: 2 }
const other_offset = Point { x: 5, y: 5 }

// The offset that the middle window takes, when it has one neighbor that moved another way.
fn offset_taken(source: Grid<Int>, step: Point, direction: Direction) -> Point {
  target = Grid.filled_by(3, 3, _ => 0)
  matcher = Matcher.new(target, source, differ, 1, 0)
  var field = Field.unmatched(target.area(), 1)
  field.assign(middle, middle.plus(own_offset), matcher)
  field.assign(middle.plus(step), middle.plus(step).plus(other_offset), matcher)
  current = field.get(middle) else panic("it was just assigned")
  best_of_neighbors(field, middle, current, direction, matcher).source.minus(middle)
}

test "a better offset is taken from any of the four neighbors" {
  source = Grid.filled_by(9, 9, at => if at == middle.plus(other_offset) { 0 } else { 1 })
  (x, y) = each((1, 0), (0, 1), (-1, 0), (0, -1))
  expect offset_taken(source, Point { x, y }, each(Direction.all)) == other_offset
}

test "an offset that ties is only taken from a neighbor that the pass has visited" {
  (x, y) = each((1, 0), (0, 1), (-1, 0), (0, -1))
  direction = each(Direction.all)
  is_visited = (x < 0 or y < 0) == (direction == :forward)
  expect offset_taken(Grid.filled_by(9, 9, _ => 0), Point { x, y }, direction)
    == if is_visited { other_offset } else { own_offset }
}
