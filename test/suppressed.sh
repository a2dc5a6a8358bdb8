#!/bin/sh
# Does for runs with --occupancy what full-size.sh does for the others.
set -eu
. "$(dirname "$0")/helpers.sh"

# With every part suppressed, a default sweep finds the same misses with and without samples.
printf 'tracker 1.5\ncalorimeter 50\nendcap 60\nmuon 40\n' > levels
"$PROGRAM" sweep 256 --occupancy levels > sweep
"$PROGRAM" sweep 256 --occupancy levels --timing-only > timing
same "$(head -n "$(wc -l < timing)" sweep)" "$(cat timing)" "the suppressed misses without samples"
"$PROGRAM" trace 256 --occupancy levels > trace
same "$(cell sweep 256 2 2)" "$(grep -c accepted trace)" "the suppressed events"

# Prints each hit of a burst's events once, and fails if two events disagree about a sample.
hits_in() {
  "$PROGRAM" events "$@" --collisions 30 --spacing 5 > events
  awk -F, 'NR > 1 {
    count = split($4, samples, " ")
    for (i = 1; i <= count; i++) {
      key = $2 "@" ($3 + i)
      if (!(key in seen)) { seen[key] = samples[i]; if (samples[i] != "-") print key, samples[i] }
      if (seen[key] != samples[i]) exit 1
    }
  }' events > unsorted
  sort unsorted
}

# Each hit is sent once, depths agree on the hits, and a higher occupancy keeps them all.
hits_in 1000 --occupancy levels > hits
"$PROGRAM" sweep 1000 --collisions 30 --spacing 5 --occupancy levels > sweep
same "$(cell sweep 1000 2 2) $(cell sweep 1000 2 4)" "30 $(($(wc -l < hits)))" "the hits sent"
hits_in 2000 --occupancy levels > deeper
cmp hits deeper
printf 'tracker 2\ncalorimeter 50\nendcap 100\nmuon 40.0001\n' > raised
hits_in 2000 --occupancy raised > more
same "$(comm -23 hits more)" "" "the hits that a higher occupancy lost"

# The most links that can each have a queue, and the most channels that one link can number.
echo 'pixels 100' > levels
for shape in '1000000 1 16 16' '1 1000000 16 36000000'; do
  echo "pixels $shape 1 1" > largest
  "$PROGRAM" sweep 16 --detector largest --occupancy levels --collisions 3 --latency 5 --jitter 0 > sweep
  same "$(cell sweep 16 2 4)" 9000000 "the hits of the largest detector, $shape"
done
