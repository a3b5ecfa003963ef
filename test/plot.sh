#!/bin/sh
# Plots a full-sized stack from C.
set -eu

sh test/c/build.sh dist/plot test/c/test_plot.c
dist/plot/test_plot
