#!/bin/sh
# Runs the built program on 13,000 made-up words, with --max-words so tight that the search is hard.
set -eu

python3 - > list <<'END'
import random

random.seed(1)
letters = "E" * 24 + "TAOINSR" * 15 + "HLDC" * 8 + "UMPG" * 5 + "FYWB" * 3 + "VK" * 2 + "JQXZ"
for _ in range(13000):
    print("".join(letters[int(random.random() * len(letters))] for _ in range(4 + _ % 7)))
END

# Prints the exit code. The timeout is only there to catch a search that has no end.
run() {
  timeout 120 "$PROGRAM" -w list -d list -r 'What?' -o sheet "$@" > out 2> err && echo 0 || echo $?
}

pangram='The quick brown fox jumps over the lazy dog'

# The default steps are enough to settle this answer, either way.
test "$(run -a "$pangram" -n 5)" = 0
test "$(wc -l < out)" = 5
test "$(run -a "$pangram" -n 4)" = 0
test "$(wc -l < out)" = 4
test "$(run -a "$pangram" -n 3)" = 1
grep -q "so few words can't supply" err

# They aren't for this one, so it has to stop and say so.
test "$(run -a "$pangram and packs a box with five dozen liquor jugs" -n 8)" = 1
grep -q 'gave up looking' err
