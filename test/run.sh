#!/bin/sh
# Runs the built program, $PROGRAM, on the sample lists.
set -eu
samples=$(dirname "$0")/../samples

"$PROGRAM" -w "$samples/spelling.txt" -d "$samples/dictionary.txt" -a 'A gummy bear' > out 2> err
circled=$(grep -o '(.)' out | tr -d '()' | sort | tr -d '\n')
test "$circled" = AABEGMMRUY
grep -q 'left out LISTEN' err
