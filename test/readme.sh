#!/bin/sh
# Runs README.md's examples on the built program, $PROGRAM. A command after a $ has to print just
# what's shown below it, warnings included, and any other has to succeed.
set -eu

project=$(dirname "$0")/..
mkdir tmp
ln -s "$PROGRAM" tmp/readout

# Splits the examples into N.command and N.expected, and gathers the other commands.
awk '
  /^    \$ / {
    name = sprintf("%03d", ++count)
    print substr($0, 7) > (name ".command")
    printf "" > (name ".expected")
    in_example = 1; blanks = ""; next
  }
  in_example && /^$/ { blanks = blanks "\n"; next }
  in_example && /^    / { print blanks substr($0, 5) > (name ".expected"); blanks = ""; next }
  { in_example = 0 }
  /^    .*tmp\// && !/^    stet / { print substr($0, 5) > "others" }
' "$project/README.md"

for example in *.command; do
  sh "$example" > printed 2>&1
  diff "${example%.command}.expected" printed || { echo "in: $(cat "$example")"; exit 1; }
done

sh -e others > /dev/null

# A change of README.md's layout mustn't hide an example from this script.
for command in sweep trace events; do
  grep -q "^tmp/readout $command " ./*.command || { echo "no example of $command"; exit 1; }
done
