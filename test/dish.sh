#!/bin/sh
# Fills a dish from C.
set -eu

sh test/c/build.sh dist/dish test/c/test_dish.c
dist/dish/test_dish
