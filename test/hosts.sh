#!/bin/sh
# Builds the library for C, and runs the programs in hosts/c. It runs in the package's folder.
set -eu

stet build --lib c growfold.stet -o dist/c

compile() {
  cc -O2 -Wall -Wextra -Idist/c "hosts/c/$1.c" dist/c/growfold_rt.c dist/c/libgrowfold.a -pthread -lm -o "dist/$1"
}

compile coral
dist/coral 200 1 > dist/first.svg
dist/coral 200 1 > dist/again.svg
dist/coral 200 2 > dist/other.svg
cmp dist/first.svg dist/again.svg
if cmp -s dist/first.svg dist/other.svg; then echo "the seed made no difference"; exit 1; fi
test "$(grep -c '<polygon' dist/first.svg)" = 3  # One ring of three loops.
test "$(tail -n 1 dist/first.svg)" = "</svg>"

compile stack
dist/stack > dist/stack.svg
dist/stack | cmp - dist/stack.svg
test "$(grep -A 1 '<g id="pen' dist/stack.svg | grep -c '<polyline')" = 4  # Each pen has strokes.
test "$(tail -n 1 dist/stack.svg)" = "</svg>"

# A drawing that can't be written is a failure, whether it's short enough to be buffered or not.
for sketch in "coral 0" "coral 200" "stack 0" "stack 200"; do
  if dist/$sketch >&- 2>/dev/null; then echo "a lost drawing went unnoticed"; exit 1; fi
done

# Bad arguments get the usage on standard error, no drawing, and a status of 2.
for sketch in coral stack; do
  for arguments in "abc" "-1" "10 x" "1 2 3"; do
    status=0
    dist/$sketch $arguments > dist/refused.svg 2> dist/usage.txt || status=$?
    test $status = 2
    test ! -s dist/refused.svg
    test "$(cat dist/usage.txt)" = "usage: $sketch [TICKS [SEED]] > $sketch.svg"
  done
done

compile test_growfold
dist/test_growfold
