// Chooses the source that a fill's window starts from.
//
// A pass only tries sources from anywhere and around the best so far, so in a large grid it would
// seldom come upon the ground beside a hole, though that's the likeliest to match.
import ./draws { pick_in }
import ./geometry { Point, window_at }
import ./job { Job }
import ./matcher { Matcher }

// A job's windows share this many looks around them, on top of one each. A small hole needs them,
// since it has few windows that could pass a lucky find on.
const spare_looks = 5000

// How many looks each window gets.
pub fn looks_in<T: Owned>(job: Job<T>) -> Int {
  1 + min(spare_looks, job.matcher.source.cells().size) / job.holes.windows.size
}

// The best of one source from anywhere, and some around `home`, which is the window's own place in
// the source grid. A look tries one source within each doubling of the distance from there. So a
// source's chance goes by how near it is, and not by the grid's size.
pub fn guess<T: Owned>(
  corner: Point,
  home: Point,
  looks: Int,
  matcher: Matcher<T>,
  random: fn() -> u64,
) -> Point {
  claim matcher.sources.has(result)

  sources = matcher.sources
  area = sources.area()
  var best = sources.pick(random)
  var least = matcher.cost(corner, best), radius = sources.window
  while radius < max(area.width(), area.height()) {
    radius *= 2
    near = window_at(home, 1).grown(radius).overlap(area)
    if near.width() == 0 or near.height() == 0 { continue }
    for _ in 0..looks {
      if least == 0.0 { return best }
      source = pick_in(near, random)
      if not sources.has(source) { continue }
      cost = matcher.cost_up_to(corner, source, least)
      if cost < least { (best, least) = (source, cost) }
    }
  }

  best
}
