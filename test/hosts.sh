#!/bin/sh
# Builds the library for C, and runs each program in hosts/c. It runs in the package's folder.
set -e

stet build --lib c neb.stet -o dist/c
cc -O2 -c dist/c/neb_rt.c -o dist/neb_rt.o

compile() {
  cc -O2 -Wall -Wextra -Werror -iquote dist/c "hosts/c/$1.c" dist/neb_rt.o dist/c/libneb.a \
    -pthread -lm -o "dist/$1"
}

compile vacancy
dist/vacancy > dist/vacancy.txt
cat dist/vacancy.txt
grep -qx 'The barrier is 0.747 eV forward and 0.747 eV back.' dist/vacancy.txt

compile hops
dist/hops > dist/hops.txt
diff - dist/hops.txt <<'END'
images 0 to 6: 1.104 forward, 0.904 back, converged
images 6 to 12: 1.104 forward, 0.904 back, converged
END

compile checks
dist/checks

compile routes
dist/routes
