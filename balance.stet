// Says which of two sums of distances is lower.
//
// A user may write 1e30, the largest float or infinity for "never". In a plain sum, one of those
// drowns all the other terms, and two sums that have one would tie.
import math { ExactSum }
import ./matcher { Distance }

// Our sum less theirs, as a count of infinite terms and the exact sum of the rest.
pub type Balance { infinite: Int, finite: ExactSum }

pub fn Balance.new() -> Balance { Balance { infinite: 0, finite: ExactSum.new() } }

// Adds a term to each sum, some number of times.
pub fn Balance.weigh(edit self, ours: Distance, theirs: Distance, times: Size = 1) {
  if ours == theirs { return }
  @add(ours, times)
  @add(-theirs, times)
}

fn Balance.add(edit self, term: F64, times: Size) {
  if not term.is_finite() {
    @infinite += if term > 0.0 { times } else { -times }
  } else if (term * F64(times)).is_finite() {
    @finite.add_product(term, F64(times))
  } else {
    // An exact sum may go past the largest float, but a product that's added to it may not.
    for _ in 0..times { @finite.add(term) }
  }
}

// Whether our sum has fewer infinite terms, or as many and a lower sum of the rest.
pub fn Balance.is_ours_lower(self) -> Bool {
  if @infinite != 0 { @infinite < 0 } else { @finite.value() < 0.0 }
}
