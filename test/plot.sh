#!/bin/sh
# Plots a full-sized stack from C. It builds in a folder of its own, since the scripts run side by side.
set -eu

stet build --lib c growfold.stet -o dist/plot
cc -O2 -Wall -Wextra -Idist/plot hosts/c/test_plot.c dist/plot/growfold_rt.c dist/plot/libgrowfold.a -pthread -lm -o dist/test_plot
dist/test_plot
