#!/bin/sh
# Runs many bands of up to 20,000 atoms, and counts their evaluations. slow/speed.sh times such
# loads. It runs in the package's folder.
set -e

out=dist/loads
hosts/c/build.sh $out hosts/c/tests/loads.c
while read -r atoms images call evaluations; do
  found=$($out/loads "$atoms" "$images" "$call")
  echo "$atoms $images $call: $found"
  test "${found%% *}" = "$evaluations"
done <<'END'
1000 7 relax 5045
1000 7 resolve 5045
2000 7 relax 2625
4000 9 resolve 2171
20000 7 resolve 225
30 9 relax 273296
END
