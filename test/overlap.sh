#!/bin/bash
# Refused windows that overlap mustn't each pay for finding the same hits again. So the built
# program, $PROGRAM, has to get through 3,000 that are crowded together in less processor time than
# 300 that are far apart, whatever the command, the occupancy, the window and the triggers' order.
set -eu

# Prints the milliseconds of processor time that a command takes.
cost() {
  local TIMEFORMAT=%3U
  { time "$PROGRAM" "$@" --detector parts --occupancy levels > printed 2> warnings; } 2> seconds
  grep -q wide/0/ printed || { echo "$*: nothing was refused" >&2; exit 1; }
  tr -d ., < seconds
}

for shape in '400 5 0' '400 100 1000' '600 1 100' '300 5 5000'; do
  read -r window percentage jitter <<< "$shape"
  echo "wide 1 2048 10 40 0 $((window - 1))" > parts
  echo "wide $percentage" > levels
  for command in 'sweep --timing-only' 'sweep --timing-only --misses 3000' trace events; do
    run="$command $((2 * window + jitter)) --latency $window --jitter $jitter"
    apart=$(cost $run --collisions 300 --spacing 1000000)
    crowded=$(cost $run --collisions 3000 --spacing 2)
    [ "$crowded" -lt "$apart" ] ||
      { echo "$run at $percentage%: $crowded ms crowded, and $apart ms apart"; exit 1; }
  done
done
