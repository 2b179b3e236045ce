// Makes a rule for joins from a grid that shows which values may be neighbors.
import ./grid { Grid }
import ./joins { Join, JoinDirection, JoinRule }

// For each direction, the values that may come after each value.
type Followers<T: Owned + Key> = List<Map<T, Set<T>>>

pub fn rule_from<T: Owned + Copy + Key>(sample: Grid<T>) -> JoinRule<T> {
  var followers: Followers<T> = JoinDirection.all.map(_ => Map<T, Set<T>>())
  sample.area().each_point(cell => {
    first = sample.get(cell) else return
    for direction in JoinDirection.all {
      second = sample.get(Join { cell, direction }.other()) else continue
      followers[Int(direction)].get_or_insert(first, Set<T>()).add(second)
    }
  })

  // It's frozen so that the rule is cheap to copy.
  follows<T>(_, _, _, Frozen.of(followers))
}

fn follows<T: Owned + Key>(
  first: T,
  second: T,
  direction: JoinDirection,
  followers: Frozen<Followers<T>>,
) -> Bool {
  followers[Int(direction)].get(first) is some(allowed) and allowed.has(second)
}
