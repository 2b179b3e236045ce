// The maps, distances and rules that several trials use.
import patchmatch { Distance, JoinDirection, Point }

fn wave(x: Int, y: Int, map: Int) -> F64 {
  k = F64(map)
  (0.23 * F64(x) + k).sin() + (0.31 * F64(y) + 2.0 * k).sin() + (0.37 * F64(x + y) + 3.0 * k).sin()
}

// A tile has a bit for each of its corners that's land.
pub fn tile_at(at: Point, map: Int) -> Int {
  [(0, 0, 1), (1, 0, 2), (0, 1, 4), (1, 1, 8)].sum(((x, y, bit)) => {
    if wave(at.x + x, at.y + y, map) > 0.0 { bit } else { 0 }
  })
}

pub fn height_at(at: Point, map: Int) -> Int {
  (1000.0 * wave(at.x, at.y, map)).floor().to_int() else panic("a wave is finite")
}

pub fn corners_agree(first: Int, second: Int, direction: JoinDirection) -> Bool {
  match direction {
    :across => ((first >> 1) & 5) == (second & 5)
    :down => (first >> 2) == (second & 3)
  }
}
