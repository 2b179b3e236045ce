// Looks through the whole source for a tile that the palette lacks. Cells needn't have `==`, so no
// list of the source's different values can be known to be complete.
import ./choice { Choice, Stake }
import ./draft { Draft }
import ./geometry { Point }
import ./joins { Join, Rule, joins_of }
import ./matcher { Matcher }
import ./palette { palette_of, walk_known_cells }

// A fill may try as many cells as its source has, and these spare ones. With no limit, a rule that
// can't be met would cost a look at the whole source for each bad join.
const spare_tries = 10_000_000

// A cell needs a value that fits one of its joins. If that's with a filled cell, `neighbor` is the
// origin that that one has for now.
data Need { cell: Point, join: Join, neighbor: Point? }

pub type Finder {
  // It gains the cells that are found, since other holes are likely to need them too.
  pub readonly palette: List<Point>,
  answers: Map<Need, Point?> = Map(),
  tries_left: Int,
}

pub fn Finder.new<T: Owned>(matcher: Matcher<T>, rule: Rule<T>, random: fn() -> u64) -> Finder {
  Finder {
    palette: palette_of(matcher, rule, random),
    tries_left: matcher.source.cells().size + spare_tries,
  }
}

// An origin that one of a join's cells can be copied from, and that makes the join fit.
pub fn Finder.find<T: Owned + Copy>(
  edit self,
  draft: Draft<T>,
  join: Join,
  cell: Point,
  random: fn() -> u64,
) -> Point? {
  other = join.neighbor_of(cell)
  neighbor = if draft.was_hole(other) { some(draft.origin_of(other)) } else { none }
  need = Need { cell, join, neighbor }
  if @answers.get(need) is some(answer) { return answer }
  if @tries_left <= 0 { return none }

  // Known cells never change, so a cell on a hole's rim has to suit all of them at once.
  others = joins_of(cell).filter(near => {
    neighbor is none and near != join and not draft.was_hole(near.neighbor_of(cell))
  })

  var choice = Choice.new(cell, join, others.map(near => Stake { join: near }), :keep_first)
  for origin in @palette {
    @tries_left -= 1
    choice.offer(origin, draft)
    if choice.is_perfect() { return origin }
  }

  in_palette: Point? = choice.best.first()
  walk_known_cells(draft.job.matcher.source, random, origin => {
    @tries_left -= 1
    choice.offer(origin, draft)
    not choice.is_perfect() and @tries_left > 0
  })

  found: Point? = choice.best.first()
  if found != in_palette and found is some(origin) { @palette.push(origin) }
  @answers[need] = found
  found
}
