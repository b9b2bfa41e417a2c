#!/bin/sh
# Tests shaking from C. An argument says how many seeds to try in large copper. It runs in the
# package's folder.
set -e

out=dist/shakes-${1:-few}
hosts/c/build.sh "$out" hosts/c/tests/shakes.c
"$out/shakes" "$@"
