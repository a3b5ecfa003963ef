#!/bin/sh
# Builds the library for C, and runs the programs in hosts/c. It runs in the package's folder.
set -eu

stet build --lib c growfold.stet -o dist/c

compile() {
  cc -O2 -Wall -Wextra -Idist/c "hosts/c/$1.c" dist/c/growfold_rt.c dist/c/libgrowfold.a -pthread -lm -o "dist/$1"
}

compile coral
dist/coral 200 1 > dist/first.svg
dist/coral 200 1 > dist/again.svg
dist/coral 200 2 > dist/other.svg
cmp dist/first.svg dist/again.svg
if cmp -s dist/first.svg dist/other.svg; then echo "the seed made no difference"; exit 1; fi
test "$(grep -c '<polygon' dist/first.svg)" = 3  # One ring of three loops.
test "$(tail -n 1 dist/first.svg)" = "</svg>"

# A drawing that can't be written is a failure, whether it's short enough to be buffered or not.
for ticks in 0 200; do
  if dist/coral $ticks >&- 2>/dev/null; then echo "a lost drawing went unnoticed"; exit 1; fi
done

compile test_growfold
dist/test_growfold
