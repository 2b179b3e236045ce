import ./canvas { Canvas }
import ./grid { Grid }
import ./job { Effort, Job }
import ./joins { Rule }
import /fixtures/distances { absolute_gap }
import /fixtures/rules { is_near }

const hole = Point { x: 1, y: 0 }
const left = Join { cell: Point { x: 0, y: 0 }, direction: :across }
const right = Join { cell: hole, direction: :across }

// Offers the values from 0 to 9 for the hole between a 2 and a 7. The 6 can't be copied.
fn chosen(must_fit: Join?, take stakes: List<Stake>, ties: Ties) -> (List<Int>, Int) {
  var target = Grid.new(3, 1, [2, 0, 7]), source = Grid.filled_by(10, 1, at => at.x)
  target.erase_where((at, _) => at == hole)
  source.forbid_where((_, value) => value == 6)
  job = Job.new(target, source, absolute_gap, 1, Effort { passes: 0, rounds: 0 })
  rule = Rule<Int> { fits: is_near }
  draft = Draft.new(Canvas.grown(job, corner => corner, () => 0), job, rule)
  var choice = Choice.new(hole, must_fit, stakes, ties)
  for origin in source.area().points() { choice.offer(origin, draft) }
  (choice.best.map(origin => origin.x), choice.broken)
}

test "the origins that can be copied and break the least weight are kept, or just the first" {
  even: List<Stake> = [Stake { join: left }, Stake { join: right }]
  expect chosen(none, even, :keep_all) == ([1, 2, 3, 7, 8], 1)
  expect chosen(none, even, :keep_first) == ([1], 1)
  expect chosen(
    none,
    [Stake { join: left, weight: 2 }, Stake { join: right, weight: 3 }],
    :keep_all,
  ) == ([7, 8], 2)
}

test "a join that has to fit comes before any weight" {
  expect chosen(left, [Stake { join: right, weight: 9 }], :keep_all) == ([1, 2, 3], 9)
}
