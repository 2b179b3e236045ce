#!/bin/sh
# Runs trials/nearby.stet as an optimized build, since its maps are large.
set -eu
stet build trials/nearby.stet -o tmp/nearby
tmp/nearby
