#!/bin/sh
# Builds the library as firmware would, and runs the C callers. It runs in the package's folder.
set -eu

stet release foc.stet --lib c --freestanding -o dist/c
cc -O2 -ffreestanding -c dist/c/foc_rt.c -o dist/foc_rt.o

# Fusing multiplies with adds would make the recorded runs depend on the processor.
compile() {
  cc -O2 -ffp-contract=off -Wall -Wextra -Werror -iquote dist/c "hosts/c/$1.c" \
    dist/foc_rt.o dist/c/libfoc.a -lm -pthread -o "dist/$1"
}

compile fan
dist/fan

# A run's first line has the arguments that recorded it.
compile record
for run in test/runs/*.csv; do
  command="dist/record $(sed -n '1s/^# record //p' "$run")"
  if ! $command | cmp -s - "$run"; then
    echo "$run is out of date. If the model or the motor was meant to change, run: $command > $run" >&2
    exit 1
  fi
done

compile test_replay
dist/test_replay test/runs/*.csv

# These three are slow, so they run side by side.
compile test_overshoot
compile test_recovery
dist/test_overshoot &
overshoot=$!
dist/test_recovery --with-speed &
with_speed=$!
dist/test_recovery && wait $overshoot && wait $with_speed || { wait; exit 1; }

compile test_direct_limit
dist/test_direct_limit

compile test_trip_level
dist/test_trip_level

compile test_restart
dist/test_restart

compile test_speed
dist/test_speed

compile test_dead_time
dist/test_dead_time

compile test_closed_loop
dist/test_closed_loop

compile test_sharing
dist/test_sharing

compile test_extremes
dist/test_extremes
