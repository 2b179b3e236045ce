#!/bin/sh
# Runs trials/joins.stet as an optimized build, since it compares times.
set -eu
stet build trials/joins.stet -o tmp/joins
tmp/joins
