#!/bin/sh
# Runs each program in hosts/c/examples, and checks what it prints. It runs in the package's folder.
set -e

out=dist/examples
hosts/c/build.sh $out hosts/c/examples/*.c

$out/vacancy > $out/vacancy.txt
cat $out/vacancy.txt
grep -qx 'The barrier is 0.747 eV forward and 0.747 eV back.' $out/vacancy.txt

$out/hops > $out/hops.txt
diff - $out/hops.txt <<'END'
images 0 to 6: 1.104 forward, 0.904 back, converged
images 6 to 12: 1.104 forward, 0.904 back, converged
END
