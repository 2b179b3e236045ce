#!/bin/sh
# Runs trials/rare_tiles.stet as an optimized build, since its maps are large.
set -eu
stet build trials/rare_tiles.stet -o tmp/rare_tiles
tmp/rare_tiles
