#!/bin/sh
# Runs the built program on half a million made-up words, in five ways: as both lists, the same with
# hints, as a dictionary with marks, as phrases and as a review list. Each check is a function.
set -eu

awk 'BEGIN {
  srand(1)
  letters = "EEEETTTAAAOOIINNSSHHRRDLCUMWFGYPBVK"
  for (i = 0; i < 500000; i++) {
    word = ""
    for (n = 3 + int(rand() * 10); n > 0; n--) word = word substr(letters, 1 + int(rand() * 35), 1)
    print word
  }
}' > list

run_on_both_lists() {
  "$PROGRAM" -w list -d list -r 'Why did the scarecrow win?' -a 'Outstanding in his field' \
    -o sheet "$@"
}

# As both lists, they give a puzzle that keeps the rules.
check_rules() {
  run_on_both_lists > plain 2> plain_err
  python3 - <<'END'
import re

listed = set(open("list").read().split())
readings = {}
for word in listed:
    readings.setdefault("".join(sorted(word)), []).append(word)

rows = [line.split() for line in open("plain")]
circled = []
for scramble, marked in rows:
    circles = re.findall(r"\((.)\)", marked)
    assert circles, marked
    assert readings["".join(sorted(scramble))] == [re.sub("[()]", "", marked)], marked
    assert scramble not in listed, scramble
    circled += circles

assert len(rows) == 21
assert sorted(circled) == sorted("OUTSTANDINGINHISFIELD")
END
}

# With hints, it's the sheet that check_rules got, and each scramble begins as its word does.
check_hints() {
  run_on_both_lists --hint > hinted 2> hinted_err
  cmp plain_err hinted_err
  test "$(awk '{ print $2 }' hinted)" = "$(awk '{ print $2 }' plain)"
  test "$(cut -c 1 hinted)" = "$(awk '{ print $2 }' plain | tr -d '()' | cut -c 1)"
}

# With syllable and stress marks, the dictionary still rules out each word that it did without them.
check_marks() {
  head -n 20000 list > spelling
  sed 's/^\(.\)\(.\)/ˈ\1·\2ˌ/' list > marked
  for dictionary in list marked; do
    "$PROGRAM" -w spelling -d $dictionary -r 'What?' -a 'Field' -o sheet > out 2> err
    awk '/also spell/ { print $3 }' err | sort > $dictionary.out
  done
  test -s list.out
  test -z "$(comm -23 list.out marked.out)"
}

# As phrases of two words, or as one huge phrase, none of those words is used.
check_phrases() {
  paste -d ' ' - - < list > pairs
  paste -s -d ' ' list > phrase
  for phrases in pairs phrase; do
    echo jigsaw | cat "$phrases" - > spelling
    "$PROGRAM" -w spelling -d list -r 'What?' -a 'Jig' -o sheet > out 2> err
    test "$(awk '{ print $2 }' out | tr -d '()')" = JIGSAW
    test "$(grep -c 'it is more than one word$' err)" -eq "$(sort -u "$phrases" | wc -l)"
  done
}

# As a review list, they fill in for a week's one word.
check_review() {
  echo jigsaw > spelling
  "$PROGRAM" -w spelling --review list -d spelling -r 'What?' -a 'Jigs and reels' -o sheet \
    > out 2> err
  test "$(grep -o '(.)' out | tr -d '()' | sort | tr -d '\n')" = ADEEGIJLNRSS
  test "$(wc -l < out)" = 2
  test "$(grep -c ' \*$' out)" = 1
  test ! -s err
}

check_rules
check_hints
check_marks
check_phrases
check_review
