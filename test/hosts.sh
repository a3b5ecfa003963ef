#!/bin/sh
# Runs the two sketches, and tests growth from C. It starts in the package's folder.
set -eu

sh test/c/build.sh dist/hosts hosts/c/coral.c hosts/c/stack.c test/c/test_growfold.c
cd dist/hosts

./coral 200 1 > first.svg
./coral 200 1 > again.svg
./coral 200 2 > other.svg
cmp first.svg again.svg
if cmp -s first.svg other.svg; then echo "the seed made no difference"; exit 1; fi
test "$(grep -c '<polygon' first.svg)" = 3  # One ring of three loops.
test "$(tail -n 1 first.svg)" = "</svg>"

./stack > stack.svg
./stack | cmp - stack.svg
test "$(grep -A 1 '<g id="pen' stack.svg | grep -c '<polyline')" = 4  # Each pen has strokes.
test "$(tail -n 1 stack.svg)" = "</svg>"

# A drawing that can't be written is a failure, whether it's short enough to be buffered or not.
for sketch in "coral 0" "coral 200" "stack 0" "stack 200"; do
  if ./$sketch >&- 2>/dev/null; then echo "a lost drawing went unnoticed"; exit 1; fi
done

# Bad arguments get the usage on standard error, no drawing, and a status of 2.
for sketch in coral stack; do
  for arguments in "abc" "-1" "10 x" "1 2 3"; do
    status=0
    ./$sketch $arguments > refused.svg 2> usage.txt || status=$?
    test $status = 2
    test ! -s refused.svg
    test "$(cat usage.txt)" = "usage: $sketch [TICKS [SEED]] > $sketch.svg"
  done
done

./test_growfold
