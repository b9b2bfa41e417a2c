#!/bin/sh
# Tests the C boundary, and routes through copper. It runs in the package's folder.
set -e

out=dist/hosts
hosts/c/build.sh $out hosts/c/tests/checks.c hosts/c/tests/routes.c
$out/checks
$out/routes
