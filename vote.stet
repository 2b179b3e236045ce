// Chooses a value for a hole from the matches of the windows that cover it.
//
// PatchMatch is usually followed by an average of the proposed values, but tiles have no average,
// and a filled value has to be a copy. So the winner is the proposal that's nearest to all the
// others.
import ./balance { Balance }
import ./field { Field }
import ./geometry { Point }
import ./matcher { Distance, Matcher }

// A source cell, and how many windows propose it.
pub data Proposal { origin: Point, votes: Votes }

pub type Votes = Int where it >= 1

// Returns the source cell to copy, or none if no matched window covers the cell.
pub fn vote<T: Owned>(cell: Point, field: Field, matcher: Matcher<T>) -> Point? {
  claim if result is some(origin) { field.leads_to(cell, origin) }
  claim if field.uses_only(matcher.sources) and result is some(origin) {
    matcher.source.mark_at(origin) == :known
  }

  proposals = proposals_for(cell, field)
  if proposals is [only] { return only.origin }
  nearest_of(proposals.map(proposal => proposal.origin), proposals, matcher)
}

// The candidate origin that's nearest to all the proposals, or none if there are no
// candidates. The earlier one wins a tie.
pub fn nearest_of<T: Owned>(
  candidates: [Point],
  proposals: [Proposal],
  matcher: Matcher<T>,
) -> Point? {
  claim if result is some(origin) { candidates.has(origin) }

  var best = try candidates.first()
  if candidates.size == 1 { return best }

  // Exact sums are slow, so they only settle what the rounded ones can't.
  var best_gaps = List<Distance>(), gaps = List<Distance>()
  var best_total = measure_gaps(best, proposals, matcher, F64.infinity(), edit best_gaps)
  for rival in candidates[1..] {
    total = measure_gaps(rival, proposals, matcher, best_total, edit gaps)
    if is_clearly_lower(best_total, total) { continue }
    if is_clearly_lower(total, best_total) or is_nearer(gaps, best_gaps, proposals) {
      best = rival
      best_total = total
      swap(edit gaps, edit best_gaps)
    }
  }

  best
}

// Lists the distances from a source cell to each proposal, and returns their rounded sum over all
// the votes. It stops early if the sum is clearly above `limit`.
fn measure_gaps<T: Owned>(
  origin: Point,
  proposals: [Proposal],
  matcher: Matcher<T>,
  limit: F64,
  edit gaps: List<Distance>,
) -> F64 {
  values = matcher.source.values
  value = values.at(origin)
  var total = 0.0
  gaps.clear()
  gaps.reserve(proposals.size)
  for proposal in proposals {
    gap = matcher.distance(value, values.at(proposal.origin))
    gaps.push(gap)
    total += F64(proposal.votes) * gap
    if is_clearly_lower(limit, total) { break }
  }

  total
}

// No term is negative, so rounding moves a sum of a billion terms by less than this margin.
fn is_clearly_lower(total: F64, other: F64) -> Bool { total * (1.0 + 1e-6) < other }

// Whether one source cell is nearer than another to all that the windows propose, by exact sums of
// their distances to each proposal.
fn is_nearer(ours: [Distance], theirs: [Distance], proposals: [Proposal]) -> Bool {
  if ours == theirs { return false }
  var balance = Balance.new()
  for i, proposal in proposals { balance.weigh(ours[i], theirs[i], proposal.votes) }
  balance.is_ours_lower()
}

// Neighbors mostly move together, so there are far fewer proposals than windows.
pub fn proposals_for(cell: Point, field: Field) -> List<Proposal> {
  claim are_proposed(result, cell, field)

  var proposals = List<Proposal>()
  for y in cell.y - field.window + 1..cell.y + 1 {
    for x in cell.x - field.window + 1..cell.x + 1 {
      origin = cell.plus(field.offset(Point { x, y }) else continue)
      match proposals.find_last_where(proposal => proposal.origin == origin) {
        some(at) => proposals[at].votes += 1
        none => proposals.push(Proposal { origin, votes: 1 })
      }
    }
  }

  proposals
}

// Whether each origin is where the match of some window that covers the cell puts it.
spec fn are_proposed(proposals: [Proposal], cell: Point, field: Field) -> Bool {
  every proposal in proposals { field.leads_to(cell, proposal.origin) }
}
