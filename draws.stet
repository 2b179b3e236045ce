// Turns the user's random bits into numbers and places.
import ./geometry { Point, Rect }

// Picks any point of a rectangle that isn't empty.
pub fn pick_in(area: Rect, random: fn() -> u64) -> Point {
  Point { x: area.left + below(area.width(), random), y: area.top + below(area.height(), random) }
}

// A number from 0 to `count - 1`. It's a remainder, so that a generator with under 64 bits will do.
pub fn below(count: Int, random: fn() -> u64) -> Int {
  require count >= 1
  claim 0 <= result < count

  Int(random() % u64(count))
}
