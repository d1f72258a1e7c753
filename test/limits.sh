#!/bin/sh
# Holds README.md's limits to the simulated motors. It has a build of its own, so that it can run beside
# hosts.sh. For a longer search, give it a number of draws and a seed.
set -eu

stet release foc.stet --lib c --freestanding -o dist/limits/c
cc -O2 -ffreestanding -c dist/limits/c/foc_rt.c -o dist/limits/foc_rt.o
cc -O2 -ffp-contract=off -Wall -Wextra -Werror -iquote dist/limits/c hosts/c/test_limits.c \
  dist/limits/foc_rt.o dist/limits/c/libfoc.a -lm -o dist/limits/test_limits
dist/limits/test_limits "$@"
