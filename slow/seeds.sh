#!/bin/sh
# Makes the long runs with five seeds, which takes a few minutes. Run it from the package's folder.
set -eu

stet build --lib c growfold.stet -o dist/seeds
for program in test_long_runs test_dish; do
  cc -O2 -Wall -Wextra -Idist/seeds "hosts/c/$program.c" dist/seeds/growfold_rt.c dist/seeds/libgrowfold.a -pthread -lm -o "dist/seeds/$program"
  for seed in 1 2 3 4 5; do "dist/seeds/$program" "$seed"; done
done
