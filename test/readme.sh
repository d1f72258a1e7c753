#!/bin/sh
# Builds and runs README.md's example by the commands that it gives, and checks what it prints.
set -eu

# Prints the lines inside README.md's code blocks in language $1.
blocks() { sed -n "/^\`\`\`$1\$/,/^\`\`\`\$/p" README.md | grep -v '^```'; }

mkdir -p dist
blocks c > dist/example.c
blocks sh | sh -e > dist/example.txt
printed=$(tail -n 1 dist/example.txt)
if ! grep -qF "It prints \`$printed\`" README.md; then
  echo "README.md's example prints \"$printed\", which isn't what it says." >&2
  exit 1
fi
