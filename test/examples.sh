#!/bin/sh
# Runs each program in hosts/c/examples, and checks what it prints. It runs in the package's folder.
set -e

out=dist/examples
hosts/c/build.sh $out hosts/c/examples/*.c

# README.md's first program is valley.c, word for word.
awk '/^```$/ { exit } is_code { print } /^```c$/ { is_code = 1 }' README.md |
  diff - hosts/c/examples/valley.c
$out/valley > $out/valley.txt
echo '1.000 forward, 1.000 back' | diff - $out/valley.txt

$out/vacancy > $out/vacancy.txt
cat $out/vacancy.txt
grep -qx 'The barrier is 0.747 eV forward and 0.747 eV back.' $out/vacancy.txt

$out/hops > $out/hops.txt
diff - $out/hops.txt <<'END'
images 0 to 6: 1.104 forward, 0.904 back, converged
images 6 to 12: 1.104 forward, 0.904 back, converged
END
