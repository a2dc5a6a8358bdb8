#!/bin/bash
# Refused windows that overlap mustn't each pay for finding the same hits again. So the built
# program, $PROGRAM, has to get through 10,000 that are crowded together in less processor time than
# 2,000 that are far apart, whatever the command, the occupancy, the window and the triggers' order.
set -eu

# Prints the milliseconds of processor time that a command takes.
cost() {
  local TIMEFORMAT=%3U
  { time "$PROGRAM" "$@" --detector parts --occupancy levels > printed 2> warnings; } 2> seconds ||
    { echo "$*: $(cat warnings)" >&2; exit 1; }
  tr -d ., < seconds
}

for shape in '400 5 0' '400 100 1000' '600 1 100' '300 5 5000'; do
  read -r window percentage jitter <<< "$shape"
  echo "wide 1 2048 10 40 0 $((window - 1))" > parts
  echo "wide $percentage" > levels
  given="$((2 * window + jitter)) --latency $window --jitter $jitter"
  cost trace $given --collisions 10000 --spacing 2 > /dev/null
  [ "$(grep -c no_room printed)" = 10000 ] || { echo "$shape: some windows had room"; exit 1; }
  for command in 'sweep --timing-only' 'sweep --timing-only --misses 10000' trace events; do
    apart=$(cost $command $given --collisions 2000 --spacing 1000000)
    crowded=$(cost $command $given --collisions 10000 --spacing 2)
    [ "$crowded" -lt "$apart" ] ||
      { echo "$command $given at $percentage%: $crowded ms crowded, and $apart ms apart"; exit 1; }
  done
done
