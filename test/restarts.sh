#!/bin/sh
# Runs trials/restarts.stet as an optimized build, since it makes many large searches.
set -eu
stet build trials/restarts.stet -o tmp/restarts
tmp/restarts
