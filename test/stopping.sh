#!/bin/sh
# Runs the built program, $PROGRAM, with --misses on thousands of channels.
set -eu
. "$(dirname "$0")/helpers.sh"

# Neither the output nor the time depends on a limit that isn't reached. Drawing all of the largest
# would take a minute and over 30 GB.
cat > expected <<'END'
4,096 channels on 43 links, 1,641 collisions

depth  missed  fraction  channels responsible   overwritten  no room  sole cause
  256     100   6.0938%  endcap/0/0-127                   0       95          91
                         muon/0-7/0-63                    0        7           5
                         calorimeter/0-13/0-63            0        2           0

depth  events checked  samples in events  samples sent
  256           1,541        134,917,632   125,793,280
END
for limit in 2000000 1000000000; do
  timeout 20 "$PROGRAM" sweep 256 --collisions $limit --misses 100 > sweep
  diff expected sweep
done

# A trace is the start of the whole run's, up to its 100th miss, even if jitter mixes the triggers.
for beam in '384' '4000 --spacing 20 --jitter 2000' '100000 --spacing 300 --jitter 100000'; do
  "$PROGRAM" trace $beam --collisions 200000 > whole
  "$PROGRAM" trace $beam --collisions 200000 --misses 100 > stopped
  awk 'NR > 1 && !/accepted/ { missed++ } { print } missed == 100 { exit } END { exit missed != 100 }' whole > start
  cmp start stopped
done

# A sweep of several depths is that of the triggers that its slowest depth handles.
"$PROGRAM" trace 384 --collisions 200000 --misses 100 | awk -F, 'NR > 1 { print $1, $2 }' > handled
"$PROGRAM" sweep 256 384 208 --timing-only --collisions 200000 --misses 100 > sweep
same "$(cat sweep)" "$("$PROGRAM" sweep 256 384 208 --timing-only --triggers handled)" "three depths"

# The percentages have the decimals of the collisions handled, and not of the limit.
"$PROGRAM" sweep 512 --timing-only --collisions 1000000000 --misses 100 > sweep
grep -qE '^ +512 +100 +0\.[0-9]{5}% ' sweep

# A depth that never has enough takes the others to the last trigger, and is the only one warned of.
"$PROGRAM" sweep 384 512 --timing-only --collisions 1000000 --misses 100 > sweep 2>&1
diff - sweep <<'END'
4,096 channels on 43 links, 1,000,000 collisions

depth  missed  fraction  channels responsible  overwritten  no room  sole cause
  384   1,149   0.1149%  endcap/0/0-127                  0    1,149       1,149
  512      34   0.0034%  endcap/0/0-127                  0       34          34
readout: warning: the triggers ran out before depth 512 had enough misses
END
