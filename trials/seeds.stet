// A fill is a random search, so a trial judges it by how many seeds it gets right.
import patchmatch { Problem }

// Panics unless at least `needed` of seeds 1 to 20 give a right fill.
pub fn check_seeds(title: Str, needed: Int, is_right: fn(Int) -> Bool fails Problem) {
  var right = 0
  for seed in 1..=20 {
    if is_right(seed) { right += 1 }
  }

  Log.line("{title}: {right} of 20 seeds are right")
  if right < needed { panic("that trial fell short") }
}
