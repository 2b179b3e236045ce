// Chooses among the origins that a filled cell could be copied from, by the joins they'd break.
import ./draft { Draft }
import ./geometry { Point }
import ./joins { Join }

// One of the cell's joins, and how much it counts against an origin that would break it.
pub data Stake { join: Join, weight: Int = 1 }

// Keeping every tie would be wasted on a choice among millions of origins.
pub type Ties = keep_all | keep_first

pub type Choice {
  cell: Point,
  must_fit: Join?,
  stakes: List<Stake>,
  ties: Ties,
  // The origins that break the least so far, in the order that they were offered.
  pub readonly best: List<Point> = [],
  // The weight of the joins that each of those breaks.
  pub readonly broken: Int = Int.max_value(),
}

pub fn Choice.new(cell: Point, must_fit: Join?, take stakes: List<Stake>, ties: Ties) -> Choice {
  Choice { cell, must_fit, stakes, ties }
}

// An origin only counts if it makes `must_fit` fit, and some window could lead the cell to it.
// It's inline since most offers end at its first line.
pub inline fn Choice.offer<T: Owned + Copy>(edit self, origin: Point, draft: Draft<T>) {
  if @must_fit is some(join) and not draft.would_fit(join, @cell, origin) { return }
  broken =
    @stakes.sum(stake => if draft.would_fit(stake.join, @cell, origin) { 0 } else { stake.weight })
  is_kept = broken < @broken or (broken == @broken and @ties == :keep_all)
  if not is_kept or not draft.can_place(@cell, origin) { return }
  if broken < @broken { @best.clear() }
  @best.push(origin)
  @broken = broken
}

pub fn Choice.first(self) -> Point? { try @best.first() }

// Whether no origin could do better.
pub fn Choice.is_perfect(self) -> Bool { @broken == 0 }
