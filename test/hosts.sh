#!/bin/sh
# Runs the small caller, and every C test but the one in limits.sh.
set -eu
build=dist/hosts
. test/build.sh

run fan

# A recording's first line has the arguments that made it.
compile record
for recording in test/runs/*.csv; do
  command="$build/record $(sed -n '1s/^# record //p' "$recording")"
  if ! $command | cmp -s - "$recording"; then
    echo "$recording is out of date. If the model or the motor was meant to change, run:" >&2
    echo "$command > $recording" >&2
    exit 1
  fi
done

run test_replay test/runs/*.csv

# These two are slow, so they run beside the rest.
trap wait EXIT
run test_overshoot &
overshoot=$!
run test_recovery &
recovery=$!

run test_recovery_margin
run test_known_misses
run test_looser_limits
run test_trip_level
run test_restart
run test_speed
run test_dead_time
run test_closed_loop
run test_sharing
wait $overshoot
wait $recovery

# This times the cycle, so it runs last.
run test_extremes
