#!/bin/sh
# Runs README.md's sketch by README.md's own commands, in a folder where it can't replace yours.
set -eu

block() { sed -n "/^\`\`\`$1\$/,/^\`\`\`\$/p" README.md | grep -v '^```'; }

rm -rf dist/readme
mkdir -p dist/readme
block c > dist/readme/sketch.c
block sh | sed 's|dist/|dist/readme/|g; s| sketch.c | dist/readme/sketch.c |' | sh -eu

for ink in crimson navy; do grep -q "<polyline stroke='$ink'" dist/readme/sketch.svg; done
test "$(tail -n 1 dist/readme/sketch.svg)" = "</svg>"
