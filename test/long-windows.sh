#!/bin/sh
# Times the built program, $PROGRAM, on long suppressed windows that its links lack room for.
set -eu
. "$(dirname "$0")/helpers.sh"

# Runs a command on the files tpc and levels, and fails if it takes over half a minute.
quickly() {
  timeout 30 "$PROGRAM" "$@" --detector tpc --occupancy levels --latency 4000 > printed 2> warnings ||
    { echo "$*: exited with $?, where 124 is too slow"; exit 1; }
}

echo 'tpc 5' > levels
echo 'tpc 2 128 10 40 0 3999' > tpc
quickly sweep 8192 --timing-only --spacing 40
diff - printed <<'END'
256 channels on 2 links, 20,000 collisions

depth  missed   fraction  channels responsible  overwritten  no room  sole cause  noisiest                      hits
 8192  20,000  100.0000%  tpc/0/0-127                     0   20,000           0  tpc/0/76  4,063,952 of 511,823,322
                          tpc/1/0-127                     0   20,000           0  tpc/1/39  4,057,007 of 512,426,484
END

echo 'tpc 32 128 10 40 0 3999' > tpc
quickly sweep 8192 --timing-only --spacing 40
same "$(grep -c ' 20,000  *0  tpc/' printed)" 32 "the links that lacked room"
grep -q 'tpc/0/76  *4,063,952 of 511,823,322' printed
quickly trace 8192 --spacing 40
same "$(grep -c no_room,tpc/0/0, printed)" 20000 "the refusals"
