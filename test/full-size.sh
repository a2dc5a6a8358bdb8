#!/bin/sh
# Runs the built program, $PROGRAM, on thousands of channels, and checks the commands against each
# other from their output alone.
set -eu
. "$(dirname "$0")/helpers.sh"

# Every collision is a checked event or a refusal that names a buffer.
"$PROGRAM" sweep 208 256 > sweep
"$PROGRAM" sweep 208 256 --timing-only > timing
same "$(head -n "$(wc -l < timing)" sweep)" "$(cat timing)" "the misses without samples"
for depth in 208 256; do
  "$PROGRAM" trace $depth > trace
  refused=$(grep -cE ',(no_room|overwritten),[a-z]+/[0-9]+/[0-9]+,[0-9]+$' trace)
  same "$(cell sweep $depth 1 2)" "$refused" "the misses at $depth"
  same "$(cell sweep $depth 2 2)" "$((20000 - refused))" "the events at $depth"
done

# In a burst, events have all 4,096 channels, agree where they overlap, and share what's sent.
burst="300 --collisions 30 --spacing 5"
"$PROGRAM" sweep $burst > sweep
"$PROGRAM" events $burst > events
awk -F, 'NR > 1 {
  if (channels[$1]++ == 0) events++
  count = split($4, samples, " ")
  total += count
  for (i = 1; i <= count; i++) {
    key = $2 "@" ($3 + i)
    if (!(key in seen)) { seen[key] = samples[i]; distinct++ }
    if (seen[key] != samples[i]) exit 1
  }
}
END {
  for (collision in channels) if (channels[collision] != 4096) exit 1
  if (events < 2 || events == 30 || distinct == total) exit 1
  print events, total, distinct
}' events > counted
same "$(cat counted)" "$(cell sweep 300 2 2) $(cell sweep 300 2 3) $(cell sweep 300 2 4)" "the burst"

# The most channels that a detector can have.
echo 'pixels 1000 1000 16 16000 1 1' > largest
"$PROGRAM" sweep 32 --detector largest --collisions 100 --latency 10 --jitter 0 > sweep
same "$(cell sweep 32 2 3)" 300000000 "the samples of the largest detector"

# A million triggers that are all out of order.
"$PROGRAM" sweep 100000000 --collisions 1000000 --spacing 1 --jitter 1000000 --timing-only > sweep
same "$(cell sweep 100000000 1 2)" 0 "the misses with a long jitter"

# One miss in ten million collisions isn't shown as none.
"$PROGRAM" sweep 680 --collisions 10000000 --timing-only > sweep
same "$(cell sweep 680 1 2) $(cell sweep 680 1 3)" "1 0.00001%" "the rarest miss"
