# Functions that the scripts share. This file has no #! line, so that it isn't run as a test.

# Takes what was found, what was expected, and what to call it if they differ.
same() { [ "$1" = "$2" ] || { echo "$3: got '$1', but expected '$2'"; exit 1; }; }

# Prints a word from the nth line that starts with this depth, without commas.
cell() { awk -v depth="$2" -v n="$3" -v word="$4" '$1 == depth && ++seen == n { print $word }' "$1" | tr -d ,; }
