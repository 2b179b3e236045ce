// Finds a tile that fits a join, first in the palette, and then in the whole source.
import ./choice { Choice, Stake }
import ./draft { Draft }
import ./geometry { Point }
import ./joins { Join, Rule, joins_of }
import ./matcher { Matcher }
import ./palette { Palette }
import ./scan { Budget, walk_known_cells }

// A fill may try as many cells as its source has, and these spare ones. With no limit, a rule that
// can't be met would cost a look at the whole source for each bad join.
const spare_tries = 10_000_000

// A cell needs a value that fits one of its joins. If that's with a filled cell, `neighbor` is the
// origin that that one has for now.
data Need { cell: Point, join: Join, neighbor: Point? }

fn Need.of<T: Owned + Copy>(draft: Draft<T>, join: Join, cell: Point) -> Need {
  other = join.neighbor_of(cell)
  neighbor = if draft.was_hole(other) { some(draft.origin_of(other)) } else { none }
  Need { cell, join, neighbor }
}

// Known cells never change, so a cell that has to fit one should suit all of them at once.
fn Need.choice<T: Owned + Copy>(self, draft: Draft<T>) -> Choice {
  others = joins_of(@cell).filter(near => {
    @neighbor is none and near != @join and not draft.was_hole(near.neighbor_of(@cell))
  })

  Choice.new(@cell, @join, others.map(join => Stake { join }), :keep_first)
}

pub type Finder {
  pub readonly palette: Palette,
  tries: Budget,
  // What each search of the source has found, so that none is made twice.
  answers: Map<Need, Point?> = Map(),
}

pub fn Finder.new<T: Owned>(matcher: Matcher<T>, rule: Rule<T>, random: fn() -> u64) -> Finder {
  Finder {
    palette: Palette.of(matcher, rule, random),
    tries: Budget { left: matcher.source.cells().size + spare_tries },
  }
}

// An origin that one of a join's cells can be copied from, and that makes the join fit.
pub fn Finder.find<T: Owned + Copy>(
  edit self,
  draft: Draft<T>,
  join: Join,
  cell: Point,
  random: fn() -> u64,
) -> Point? {
  need = Need.of(draft, join, cell)
  if @answers.get(need) is some(answer) { return answer }
  if @tries.is_spent() { return none }
  var choice = need.choice(draft)
  @search_palette(edit choice, draft)
  if not choice.is_perfect() {
    @search_source(edit choice, draft, random)
    @answers[need] = choice.first()
  }

  choice.first()
}

fn Finder.search_palette<T: Owned + Copy>(edit self, edit choice: Choice, draft: Draft<T>) {
  for origin in @palette.cells {
    @tries.spend()
    choice.offer(origin, draft)
    if choice.is_perfect() { return }
  }
}

// If the source has a better cell than the palette had, the palette gains it.
fn Finder.search_source<T: Owned + Copy>(
  edit self,
  edit choice: Choice,
  draft: Draft<T>,
  random: fn() -> u64,
) {
  in_palette = choice.first()
  walk_known_cells(draft.job.matcher.source, random, origin => {
    @tries.spend()
    choice.offer(origin, draft)
    not choice.is_perfect() and not @tries.is_spent()
  })

  if choice.first() is some(origin) and origin != in_palette { @palette.add_found(origin) }
}
