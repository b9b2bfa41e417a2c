#!/bin/sh
# Tries 100 seeds on each hop in large copper, which takes minutes. Run it in the package's folder.
exec test/shakes.sh 100
