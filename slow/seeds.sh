#!/bin/sh
# Makes the long runs with five seeds, which takes a few minutes. Run it from the package's folder.
set -eu

sh test/c/build.sh dist/seeds test/c/test_long_runs.c test/c/test_dish.c
for program in test_long_runs test_dish; do
  for seed in 1 2 3 4 5; do "dist/seeds/$program" "$seed"; done
done
