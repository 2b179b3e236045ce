// A row of windows with these costs, where none stands for the penalty.
fn row_of(costs: [u8?], penalty: Distance) -> Field {
  var field = Field.unmatched(Rect.sized(0, 0, costs.size, 1), 1)
  for x, cost in costs {
    corner = Point { x, y: 0 }
    field.put(corner, Match { source: corner, cost: cost.map(n => F64(n)) else penalty })
  }

  field
}

fn weight_of(costs: [u8?]) -> (Int, Int) {
  (costs.count(cost => cost is none), costs.sum(cost => Int(cost else 0)))
}

test "the better field has fewer windows with a huge cost, or else a lower sum of the rest" (
  ours: [u8?; 6],
  theirs: [u8?; 6],
) {
  penalty = each(1e6, 1e19, 1e30, F64.max_value(), F64.infinity())
  field = row_of(ours, penalty)
  expect field.is_better_than(row_of(theirs, penalty), field.area().points())
    == (weight_of(ours) < weight_of(theirs))
}
