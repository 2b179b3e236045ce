#!/bin/sh
# Runs trials/tables.stet as an optimized build, since it compares times.
set -eu
stet build trials/tables.stet -o tmp/tables
tmp/tables
