// Mends a town, a height map and a coast, and then finds a piece that was cloned.
import patchmatch { Distance, Grid, JoinDirection, Point, Rect, fill, match_within }
import random

const town = """
  ~~~~~~~~~~~~~~~~~~~~~~~~~~~~~~~~~~~~~~~~~~~~~~~~~~~~~~~~
  ~~~~~~~~~~~~~~~~~~~~~~~~~~~~~~~~~~~~~~~??????????~~~~~~~
  .......................................??????????.......
  -+------+------+------+------+------+--??????????-+-----
  .|.####.|.####.|.####.|.####.|.####.|.#??????????.|.####
  .|.####.|.#XX#.|.####.|.####.|.####.|.####.|.####.|.####
  -+------+------+--????????????????--+------+------+-----
  .|.####.|.####.|.#????????????????#.|.####.|.####.|.####
  .|.####.|.####.|.#????????????????#.|.####.|.####.|.####
  -+------+------+--????????????????--+------+------+-----
  .|.####.|.####.|.#????????????????#.|.####.|.####.|.####
  .|.####.|.####.|.####.|.####.|.####.|.####.|.####.|.####
  -+------+------+------+------+------+------+------+-----
  """

fn tile_distance(a: Char, b: Char) -> Distance {
  if a == b { 0.0 } else { 1.0 }
}

fn height_distance(a: F64, b: F64) -> Distance { (a - b) * (a - b) }

fn shade(height: F64) -> Char { Char(" .:-=+*#%@"[(height * 10.0).to_int_clamped(0, 9)]) }

fn draw<T: Owned>(title: Str, grid: Grid<T>, glyph: fn(T) -> Char) {
  Console.print("\n{title}")
  for y in 0..grid.height() {
    var line = ""
    for x in 0..grid.width() {
      line.push_char(if grid.get(Point { x, y }) is some(cell) { glyph(cell) } else { '?' })
    }

    Console.print(line)
  }
}

fn mend_tiles(edit rng: random.Rng) {
  rows = town.lines()
  var map = Grid.new(rows[0].size, rows.size, rows.flat_map(row => row.char_list()))
  map.erase_where((_, tile) => tile == '?')
  map.forbid_where((_, tile) => tile == 'X')
  draw("A town with two gaps. The treasure at XX mustn't be copied.", map, tile => tile)

  filled = fill(map, tile_distance, () => rng.next(), window: 5)
  draw("Filled:", filled.grid, tile => tile)
  if filled.origin(Point { x: 22, y: 9 }) is some(from) {
    Console.print("The crossing at (22, 9) was copied from ({from.x}, {from.y}).")
  }
}

fn dune_height(at: Point) -> F64 {
  (x, y) = (F64(at.x), F64(at.y))
  0.5 + 0.4 * (x / 3.0 + y / 2.0 + 1.2 * (y / 2.5).sin()).sin() + 0.08 * (x / 9.0).sin()
}

fn mend_heights(edit rng: random.Rng) {
  var dunes = Grid.filled_by(72, 20, dune_height)
  dunes.erase(Rect.sized(26, 6, 20, 8))
  draw("Dunes, where a cloud hid part of the survey.", dunes, shade)
  draw("Filled:", fill(dunes, height_distance, () => rng.next()).grid, shade)
}

// A tile has a bit for each of its corners that's land, a row at a time.
fn coast_tile(at: Point) -> Int {
  [(0, 0, 1), (1, 0, 2), (0, 1, 4), (1, 1, 8)].sum(((right, down, bit)) => {
    (x, y) = (F64(at.x + right), F64(at.y + down))
    if (0.23 * x).sin() + (0.31 * y).sin() + (0.37 * (x + y)).sin() > 0.0 { bit } else { 0 }
  })
}

fn coast_glyph(tile: Int) -> Char { " ▘▝▀▖▌▞▛▗▚▐▜▄▙▟█".char_list()[tile] }

fn coast_distance(a: Int, b: Int) -> Distance {
  if a == b { 0.0 } else { 1.0 }
}

fn corners_agree(first: Int, second: Int, direction: JoinDirection) -> Bool {
  match direction {
    :across => ((first >> 1) & 5) == (second & 5)
    :down => (first >> 2) == (second & 3)
  }
}

fn mend_coast(edit rng: random.Rng) {
  var coast = Grid.filled_by(72, 24, coast_tile)
  coast.erase(Rect.sized(24, 6, 24, 12))
  draw("A coast, whose tiles have to agree on the corners that they share.", coast, coast_glyph)

  filled = fill(coast, coast_distance, () => rng.next(), fits: corners_agree)
  draw("Filled:", filled.grid, coast_glyph)
  Console.print("{filled.bad_joins.size} bad joins are left.")
}

fn find_clone(edit rng: random.Rng) {
  gravel = List.filled_by(60 * 40, _ => rng.float())
  clone = Rect.sized(35, 20, 20, 16)
  doctored = Grid.filled_by(60, 40, at => {
    from = if clone.has(at) { at.minus(Point { x: 31, y: 17 }) } else { at }
    gravel[from.y * 60 + from.x]
  })

  Console.print("\nThe largest regions of some gravel, where a piece was cloned by (31, 17):")
  search = match_within(doctored, height_distance, () => rng.next(), window: 5)
  for region in search.field.regions().first_items(3) {
    Console.print("{region.windows.size} windows moved by ({region.offset.x}, {region.offset.y})")
  }
}

fn main() {
  var rng = random.new(1)
  mend_tiles(edit rng)
  mend_heights(edit rng)
  mend_coast(edit rng)
  find_clone(edit rng)
}
