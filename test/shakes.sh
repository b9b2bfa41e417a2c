#!/bin/sh
# Shakes single hops in large systems, from C. An argument says how many seeds to try in copper. It
# runs in the package's folder.
set -e

out=dist/shakes-${1:-few}
stet build --lib c neb.stet -o "$out"
cc -O2 -c "$out/neb_rt.c" -o "$out/neb_rt.o"
cc -O2 -Wall -Wextra -Werror -iquote "$out" hosts/c/shakes.c "$out/neb_rt.o" "$out/libneb.a" \
  -pthread -lm -o "$out/shakes"
"$out/shakes" "$@"
