// Mends a tile map and a height map, and then finds a piece that was cloned.
import patchmatch { Distance, Grid, Point, Rect, fill, match_within }
import random

const town = """
  ~~~~~~~~~~~~~~~~~~~~~~~~~~~~~~~~~~~~~~~~~~~~~~~~~~~~~~~~
  ~~~~~~~~~~~~~~~~~~~~~~~~~~~~~~~~~~~~~~~??????????~~~~~~~
  .......................................??????????.......
  -+------+------+------+------+------+--??????????-+-----
  .|.####.|.####.|.####.|.####.|.####.|.#??????????.|.####
  .|.####.|.#XX#.|.####.|.####.|.####.|.####.|.####.|.####
  -+------+------+--????????????????--+------+------+-----
  .|.####.|.####.|.#????????????????#.|.####.|.####.|.####
  .|.####.|.####.|.#????????????????#.|.####.|.####.|.####
  -+------+------+--????????????????--+------+------+-----
  .|.####.|.####.|.#????????????????#.|.####.|.####.|.####
  .|.####.|.####.|.####.|.####.|.####.|.####.|.####.|.####
  -+------+------+------+------+------+------+------+-----
  """

fn tile_distance(a: Char, b: Char) -> Distance {
  if a == b { 0.0 } else { 1.0 }
}

fn height_distance(a: F64, b: F64) -> Distance { (a - b) * (a - b) }

fn shade(height: F64) -> Char { Char(" .:-=+*#%@"[(height * 10.0).to_int_clamped(0, 9)]) }

fn draw<T: Owned>(title: Str, grid: Grid<T>, glyph: fn(T) -> Char) {
  Console.print("\n{title}")
  for y in 0..grid.height() {
    var line = ""
    for x in 0..grid.width() {
      line.push_char(if grid.get(Point { x, y }) is some(cell) { glyph(cell) } else { '?' })
    }

    Console.print(line)
  }
}

fn mend_tiles(edit rng: random.Rng) {
  rows = town.lines()
  var map = Grid.new(rows[0].size, rows.size, rows.flat_map(row => row.char_list()))
  map.erase_where((_, tile) => tile == '?')
  map.forbid_where((_, tile) => tile == 'X')
  draw("A town with two gaps. The treasure at XX mustn't be copied.", map, tile => tile)

  filled = fill(map, tile_distance, () => rng.next(), window: 5)
  draw("Filled:", filled.grid, tile => tile)
  if filled.origin(Point { x: 22, y: 9 }) is some(from) {
    Console.print("The crossing at (22, 9) was copied from ({from.x}, {from.y}).")
  }
}

fn dune_height(at: Point) -> F64 {
  (x, y) = (F64(at.x), F64(at.y))
  0.5 + 0.4 * (x / 3.0 + y / 2.0 + 1.2 * (y / 2.5).sin()).sin() + 0.08 * (x / 9.0).sin()
}

fn mend_heights(edit rng: random.Rng) {
  var dunes = Grid.filled_by(72, 20, dune_height)
  dunes.erase(Rect.sized(26, 6, 20, 8))
  draw("Dunes, where a cloud hid part of the survey.", dunes, shade)
  draw("Filled:", fill(dunes, height_distance, () => rng.next()).grid, shade)
}

fn find_clone(edit rng: random.Rng) {
  gravel = List.filled_by(60 * 40, _ => rng.float())
  clone = Rect.sized(35, 20, 20, 16)
  doctored = Grid.filled_by(60, 40, at => {
    from = if clone.has(at) { at.minus(Point { x: 31, y: 17 }) } else { at }
    gravel[from.y * 60 + from.x]
  })

  Console.print("\nThe largest regions of some gravel, where a piece was cloned by (31, 17):")
  search = match_within(doctored, height_distance, () => rng.next(), window: 5)
  for region in search.field.regions().first_items(3) {
    Console.print("{region.windows.size} windows moved by ({region.offset.x}, {region.offset.y})")
  }
}

fn main() {
  var rng = random.new(1)
  mend_tiles(edit rng)
  mend_heights(edit rng)
  find_clone(edit rng)
}
