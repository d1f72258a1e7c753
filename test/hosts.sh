#!/bin/sh
# Builds the library as firmware would, and runs the C callers. It runs in the package's folder.
set -eu

stet release foc.stet --lib c --freestanding -o dist/c
cc -O2 -ffreestanding -c dist/c/foc_rt.c -o dist/foc_rt.o

compile() {
  cc -O2 -Wall -Wextra -Werror -iquote dist/c "hosts/c/$1.c" dist/foc_rt.o dist/c/libfoc.a -lm -o "dist/$1"
}

compile fan
dist/fan

compile record
compile test_replay
dist/test_replay test/runs/*.csv

compile test_recovery
dist/test_recovery

compile test_closed_loop
dist/test_closed_loop

compile test_extremes
dist/test_extremes
