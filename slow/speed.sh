#!/bin/sh
# Usage, in the package's folder: slow/speed.sh [COMMIT]
# Times this library and an earlier commit's in turns, which takes minutes on an idle machine. It
# fails if the large loads together, or the small ones, take over 3% longer. One load alone says
# little, since its page faults depend on where malloc happens to put each block.
set -e

commit=${1:-cedfaa6}  # The speed of this one is what users have been promised.
out=$PWD/dist/speed
earlier=$(mktemp -d)
trap 'rm -rf "$earlier"' EXIT
git archive "$commit" | tar -x -C "$earlier"
cp -R hosts "$earlier"
(cd "$earlier" && hosts/c/build.sh "$out/earlier" hosts/c/tests/loads.c)
hosts/c/build.sh "$out/present" hosts/c/tests/loads.c

for atoms in 30 500 1000 2000 4000 20000; do
  for load in "7 relax" "7 resolve" "9 relax" "9 resolve"; do
    for _ in 1 2 3 4 5; do
      for build in earlier present; do
        found=$("$out/$build/loads" $atoms $load)
        echo "$build $atoms $load $found"
      done
    done
  done
done > "$out/runs.txt"

# Each line has the build, the atoms, the images, the call, the evaluations, the time and the faults.
awk '
  {
    run = ($2 < 500 ? "small" : "large") SUBSEP $1 SUBSEP $2 SUBSEP $3 SUBSEP $4
    if (!(run in best) || $6 < best[run]) { best[run] = $6; best_faults[run] = $7 }
  }

  function is_slower(size) {
    printf "The %s loads took %.2f s with %d page faults, and now take %.2f s with %d.\n", size,
      time[size, "earlier"], faults[size, "earlier"], time[size, "present"], faults[size, "present"]
    return time[size, "present"] > 1.03 * time[size, "earlier"]
  }

  END {
    for (run in best) {
      split(run, part, SUBSEP)
      time[part[1], part[2]] += best[run]
      faults[part[1], part[2]] += best_faults[run]
    }
    exit is_slower("small") + is_slower("large")
  }
' "$out/runs.txt"
