#!/bin/sh
# Usage, in the package's folder: hosts/c/build.sh OUT SOURCE...
# Builds the library for C in the folder OUT, and then each source as a program there. The scripts
# in test/ run side by side, so each needs its own folder.
set -e

out=$1
shift
stet build --lib c neb.stet -o "$out"
cc -O2 -c "$out/neb_rt.c" -o "$out/neb_rt.o"
for source in "$@"; do
  cc -O2 -Wall -Wextra -Werror -iquote "$out" "$source" "$out/neb_rt.o" "$out/libneb.a" \
    -pthread -lm -o "$out/$(basename "$source" .c)"
done
