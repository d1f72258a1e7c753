# Builds the library as firmware would. The scripts here source this from the package's folder. They run
# side by side, so each first sets $build to a folder of its own.

stet release foc.stet --lib c --freestanding -o "$build/c"
cc -O2 -ffreestanding -c "$build/c/foc_rt.c" -o "$build/foc_rt.o"

# Builds hosts/c/$1.c as $build/$1. Fusing multiplies with adds would make the recorded runs depend on
# the processor.
compile() {
  cc -O2 -ffp-contract=off -Wall -Wextra -Werror -iquote "$build/c" "hosts/c/$1.c" \
    "$build/foc_rt.o" "$build/c/libfoc.a" -lm -pthread -o "$build/$1"
}

# Builds it, and runs it with any further arguments.
run() {
  name=$1
  shift
  compile "$name"
  "$build/$name" "$@"
}
