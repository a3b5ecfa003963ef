#!/bin/sh
# Fills a dish from C. It builds in a folder of its own, since the scripts run side by side.
set -eu

stet build --lib c growfold.stet -o dist/dish
cc -O2 -Wall -Wextra -Idist/dish hosts/c/test_dish.c dist/dish/growfold_rt.c dist/dish/libgrowfold.a -pthread -lm -o dist/test_dish
dist/test_dish
