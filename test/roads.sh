#!/bin/sh
# Runs trials/roads.stet as an optimized build. As a script of its own, it would take two minutes.
set -eu
stet build trials/roads.stet -o tmp/roads
tmp/roads
