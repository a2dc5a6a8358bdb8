#!/bin/sh
# Compares the peak memory of the built program, $PROGRAM, with README.md's figures. It depends on
# the machine and needs GNU time, so run it by hand, in an empty folder.
set -eu

failed=0

# Takes a part's links, channels and ticks in a window, the collisions, and the depth.
check() {
  links=$1 channels=$(($1 * $2)) window=$3 collisions=$4 depth=$5
  echo "tpc $1 $2 16 100000000 0 $((window - 1))" > parts
  echo 'tpc 100' > levels
  for command in sweep events; do
    for hits in '' '--occupancy levels'; do
      /usr/bin/time -o peak -f %M "$PROGRAM" $command $depth --detector parts $hits \
        --latency $window --jitter 0 --collisions $collisions > /dev/null 2> warnings
      measured=$(($(cat peak) * 1024))
      figure=$(figure)
      echo "$command $* $hits: $((measured / 1000000)) MB, for a figure of $((figure / 1000000))"
      if [ $measured -gt $((figure * 3 / 2)) ] || [ $measured -lt $((figure / 2)) ]; then
        echo "  which is too far off"
        failed=1
      fi
    done
  done
}

# README.md's figures, in bytes, for the run that's being checked.
figure() {
  if [ -n "$hits" ]; then
    ring=6 event=8
    blame=$((10 * channels + links * (600 + 8 * $(least $window 1024))))
    cache=$(least 67000000 $(($(least $depth $((32 * window))) * (8 * links + 16))))
  else
    ring=4 event=4 blame=0 cache=0
  fi

  rings=$((depth * (ring * channels + 8 * links)))
  events=$((event * channels * window))
  [ $events -gt 17000000 ] || events=17000000
  [ $command = sweep ] || events=$((events + 6 * window))
  echo $((5000000 + 300 * links + 50 * collisions + rings + events + blame + cache))
}

least() { echo $(($1 < $2 ? $1 : $2)); }

check 32 128 20000 3 20100
check 32 128 20000 3 60000
check 32 128 16 2000 20000
check 32 128 200 100 300
check 1024 4 20000 3 20100
check 383 5 8829 4 8900
check 1 4096 20000 3 20100
check 1 1 20000000 3 20000100
check 1000000 1 3 3 16
check 1 1000000 3 3 16
exit $failed
