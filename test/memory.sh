#!/bin/sh
# Tests how the library uses memory. It runs in the package's folder.
set -e

out=dist/memory
hosts/c/build.sh $out hosts/c/tests/memory.c

# Tuning malloc would hide what a step borrows, but it would affect the caller's whole program.
nm -u $out/libneb.a $out/neb_rt.o > $out/needs.txt
if grep -E 'mallopt|malloc_trim|brk$|madvise' $out/needs.txt; then exit 1; fi

$out/memory
