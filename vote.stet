// Chooses a value for a hole from the matches of the windows that cover it.
//
// PatchMatch is usually followed by an average of the proposed values, but tiles have no average,
// and a filled value has to be a copy. So the winner is the proposal that's nearest to all the
// others.
import ./field { Field }
import ./geometry { Point }
import ./matcher { Matcher }

// A source cell, and how many windows propose it.
type Proposal { origin: Point, votes: Int }

// Returns the source cell to copy, or none if no matched window covers the cell.
pub fn vote<T: Owned>(cell: Point, field: Field, matcher: Matcher<T>) -> Point? {
  claim if result is some(origin) { field.leads_to(cell, origin) }
  claim if field.uses_only(matcher.sources) and result is some(origin) {
    matcher.source.mark_at(origin) == :known
  }

  proposals = proposals_for(cell, field)
  if proposals.size == 1 { return proposals[0].origin }
  (try proposals.min_by(candidate => remoteness(candidate.origin, proposals, matcher))).origin
}

// How many windows propose a value that's infinitely far from this cell's, and the sum of the
// distances to the rest. In a single sum, one such window could make every proposal tie.
fn remoteness<T: Owned>(origin: Point, proposals: [Proposal], matcher: Matcher<T>) -> (Int, F64) {
  values = matcher.source.values
  value = values.at(origin)
  var opposed = 0, total = 0.0
  for other in proposals {
    distance = matcher.distance(value, values.at(other.origin))
    if distance.is_finite() { total += F64(other.votes) * distance } else { opposed += other.votes }
  }

  (opposed, total)
}

// Neighbors mostly move together, so there are far fewer proposals than windows.
fn proposals_for(cell: Point, field: Field) -> List<Proposal> {
  claim are_proposed(result, cell, field)

  var proposals = List<Proposal>()
  for y in cell.y - field.window + 1..cell.y + 1 {
    for x in cell.x - field.window + 1..cell.x + 1 {
      origin = cell.plus(field.offset(Point { x, y }) else continue)
      match proposals.find_last_where(proposal => proposal.origin == origin) {
        some(at) => proposals[at].votes += 1
        none => proposals.push(Proposal { origin, votes: 1 })
      }
    }
  }

  proposals
}

// Whether each origin is where the match of some window that covers the cell puts it.
spec fn are_proposed(proposals: [Proposal], cell: Point, field: Field) -> Bool {
  every proposal in proposals { field.leads_to(cell, proposal.origin) }
}
