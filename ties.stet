// Says when a rival beats a window's match. A cheaper one always does, and a dearer one never does,
// so what's settled here is every tie of a pass.
//
// A window's turn has two stages. It first looks for a candidate, and then decides whether to move
// there. A candidate may win a tie in the first stage and lose it in the second. That win still
// matters, since the random tries are made around the candidate.
import ./field { Field, Match }
import ./geometry { Point }
import ./matcher { Distance }

pub type Rival =
  // While the window looks:
  | visited_neighbor
  | unvisited_neighbor
  | random_try
  // When it decides:
  | move_from_earlier_source
  | other_move

table wins_tie(rival: Rival) -> Bool {
  // Flat or repeating ground then moves as one region, and not as specks.
  :visited_neighbor or :other_move   => true
  :unvisited_neighbor or :random_try => false
  // Matches would otherwise wander over ground that hasn't changed since the earlier field.
  :move_from_earlier_source          => false
}

pub fn Rival.beats(self, our_cost: Distance, their_cost: Distance) -> Bool {
  our_cost < their_cost or (wins_tie(self) and our_cost == their_cost)
}

// The kind of move that would take a window away from its current match.
pub fn Rival.of_move(corner: Point, current: Match, earlier: read Field?) -> Rival {
  is_at_earlier_source = earlier?.get(corner)?.source == current.source
  if is_at_earlier_source { :move_from_earlier_source } else { :other_move }
}
