#!/bin/sh
# A program that imports the package has to prove some of its claims again, for its own cell type.
# A proof that only just passes here can fail there, so this checks one from outside.
# Run it from the package's folder. It takes a minute or two.
set -eu
package=$PWD
project=$(mktemp -d)
trap 'rm -rf "$project"' EXIT
cd "$project"
stet new . tool empty
stet add "$package" scope/patchmatch

cat > src/main.stet <<'END'
import random
import scope/patchmatch { Distance, Grid, fill, match_within }

data Tile { name: Text, height: F32 }

fn tile_distance(a: Tile, b: Tile) -> Distance { if a.name == b.name { 0.0 } else { 1.0 } }

fn main() {
  var map = Grid.filled_by(16, 16, at => Tile { name: "row {at.y % 3}", height: 1.0 })
  var rng = random.new(1)
  map.erase_where((_, _) => rng.below(50) == 0)
  filled = fill(map, tile_distance, () => rng.next(), window: 3)
  search = match_within(filled.grid, tile_distance, () => rng.next(), window: 3)
  again = match_within(map, tile_distance, () => rng.next(), 3, 1, start_from: search.field)
  Console.print("{search.field.regions().size} regions, and then {again.field.regions().size}")
}
END

stet prove

# The same goes for one that has a rule for joins. A sample's cells can't hold floats.
sed -i.old -e 's/fill, match_within/&, rule_from/' -e '/filled = /s/window: 3/&, fits: rule_from(map)/' \
  -e 's/height: F32/height: Int/' -e 's/height: 1.0/height: 1/' src/main.stet
stet prove
