#!/bin/sh
# Runs the built program, $PROGRAM, on the sample lists.
set -eu
samples=$(dirname "$0")/../samples

"$PROGRAM" -w "$samples/spelling.txt" -d "$samples/dictionary.txt" -o sheet \
  -r 'What do you call a bear with no teeth?' -a 'A gummy bear!' > out 2> err
test "$(grep -o '(.)' out | tr -d '()' | sort | tr -d '\n')" = AABEGMMRUY
grep -q 'left out LISTEN' err

# Each of the answer's ten letters has a circle in a word and a circle below the riddle.
test "$(grep -c '<circle' sheet/worksheet.svg)" = 20
test "$(grep -c '<circle' sheet/key.svg)" = 20

# Markup and control characters in the teacher's text mustn't break the files.
"$PROGRAM" -w "$samples/spelling.txt" -d "$samples/dictionary.txt" -o odd \
  -t '</svg>' -r "$(printf 'Is "1 < 2" & \001 ]]>?')" -a '<b>&' > out 2> err
python3 -c 'import sys, xml.dom.minidom as dom; [dom.parse(f) for f in sys.argv[1:]]' \
  sheet/*.svg odd/*.svg

# README.md's second example. The spelling words have no Z, and PUZZLE has both that it needs.
"$PROGRAM" -w "$samples/spelling.txt" --review "$samples/review.txt" -d "$samples/dictionary.txt" \
  -r 'What do you call a bear caught in the rain?' -a 'A drizzly bear!' -n 5 -o rain > out 2> err
test "$(grep -o '(.)' out | tr -d '()' | sort | tr -d '\n')" = AABDEILRRYZZ
test "$(grep ' \*$' out | awk '{ print $2 }' | tr -d '()')" = PUZZLE
test "$(cat rain/worksheet.svg rain/key.svg | grep -c '>\*[1-5]\.<')" = 2

# README.md's third example is the first one with hints.
"$PROGRAM" -w "$samples/spelling.txt" -d "$samples/dictionary.txt" \
  -r 'What do you call a bear with no teeth?' -a 'A gummy bear!' -n 4 --hint -o hint > out 2> err
test "$(awk '{ print $1 }' out | tr '\n' ' ')" = 'MENOKY BUESACE PUPIMNK GAIFREF '
python3 - hint/worksheet.svg hint/key.svg <<'END'
import sys, xml.dom.minidom as dom

for page in sys.argv[1:]:
    spans = dom.parse(page).getElementsByTagName("tspan")
    underlined = [s.firstChild.data for s in spans if s.getAttribute("text-decoration") == "underline"]
    assert underlined == list("MBPG"), page
END
