import random
import ./grid { Grid }
import ./job { Effort }
import ./joins { JoinDirection }
import /fixtures/distances { absolute_gap }
import /fixtures/rules { is_near }

// The canvas whose two holes are copied from these columns of the source.
fn canvas_from(job: Job<Int>, left: Int, right: Int) -> Canvas<Int> {
  var rng = random.new(1)
  rule = Rule<Int> { fits: is_near }
  var draft = Draft.new(Canvas.grown(job, corner => corner, () => rng.next()), job, rule)
  _ = draft.place(Point { x: 1, y: 0 }, Point { x: left, y: 0 })
  _ = draft.place(Point { x: 3, y: 0 }, Point { x: right, y: 0 })
  draft.canvas
}

test "the last check refuses a hole that got worse, or was redrawn for nothing" {
  var target = Grid.filled_by(4, 1, _ => 0)
  target.erase_where((at, _) => at.x % 2 == 1)
  source = Grid.filled_by(4, 1, at => at.x)
  job = Job.new(target, source, absolute_gap, 1, Effort { passes: 0, rounds: 0 })
  rule = Rule<Int> { fits: is_near }
  was = canvas_from(job, 3, 0)
  expect harms_no_hole(was, was, job, rule)
  expect harms_no_hole(canvas_from(job, 0, 0), was, job, rule)
  expect not harms_no_hole(canvas_from(job, 0, 1), was, job, rule)

  // This has fewer bad joins in all, but the second hole has one more.
  expect not harms_no_hole(canvas_from(job, 0, 3), was, job, rule)
}
