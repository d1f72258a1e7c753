#!/bin/sh
# Holds README.md's limits to the simulated motors. It's slow, so it runs beside hosts.sh. For a longer
# search, give it a number of draws and a seed.
set -eu
build=dist/limits
. test/build.sh

run test_limits "$@"
