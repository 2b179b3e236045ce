// Chooses a value for a hole from the matches of the windows that cover it.
//
// PatchMatch is usually followed by an average of the proposed values, but tiles have no average,
// and a filled value has to be a copy. So the winner is the proposal that's nearest to all the
// others.
import ./field { Field }
import ./geometry { Point }
import ./matcher { Matcher }

// A source cell, and how many windows propose it.
type Proposal { origin: Point, votes: Int }

// Returns the source cell to copy, or none if no matched window covers the cell.
pub fn vote<T: Owned>(cell: Point, field: Field, matcher: Matcher<T>) -> Point? {
  proposals = proposals_for(cell, field)
  if proposals.size == 1 { return proposals[0].origin }
  values = matcher.source.values
  winner = try proposals.min_by(candidate => {
    value = values.at(candidate.origin)
    var total = 0.0
    for other in proposals {
      total += F64(other.votes) * matcher.distance(value, values.at(other.origin))
    }

    total
  })

  winner.origin
}

// Neighbors mostly move together, so there are far fewer proposals than windows.
fn proposals_for(cell: Point, field: Field) -> List<Proposal> {
  var proposals = List<Proposal>()
  for y in cell.y - field.window + 1..=cell.y {
    for x in cell.x - field.window + 1..=cell.x {
      origin = cell.plus(field.offset(Point { x, y }) else continue)
      match proposals.find_last_where(proposal => proposal.origin == origin) {
        some(at) => proposals[at].votes += 1
        none => proposals.push(Proposal { origin, votes: 1 })
      }
    }
  }

  proposals
}
