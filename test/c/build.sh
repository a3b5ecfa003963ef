# Builds the library in a folder, and compiles each C file to a program of the same name there. The
# scripts in test/ run side by side, so each needs a folder of its own.
#
#   sh test/c/build.sh FOLDER FILE.c...
set -eu

folder=$1
shift
stet build --lib c growfold.stet -o "$folder"
for source in "$@"; do
  cc -O2 -Wall -Wextra -I"$folder" "$source" "$folder/growfold_rt.c" "$folder/libgrowfold.a" -pthread -lm \
    -o "$folder/$(basename "$source" .c)"
done
