#!/bin/sh
# Runs the built program with ten spelling words and 600 review words, and checks that the default
# steps settle ordinary riddles. Without --max-words, it works out the fewest review words itself.
set -eu

python3 - "$(dirname "$0")/../samples/dictionary.txt" <<'END'
import os, random, re, subprocess, sys
from collections import Counter

dictionary = sys.argv[1]
listed = open(dictionary).read().upper().split()
readings = Counter("".join(sorted(word)) for word in set(listed))
fair = sorted({word for word in listed if readings["".join(sorted(word))] == 1})

answers = [
    "A gummy bear",
    "Nacho cheese",
    "To get to the other side",
    "Because seven ate nine",
    "It had too many problems",
    "He was outstanding in his field",
]


# This lets a word be used twice, so it gives a lower bound. A sheet that meets it has the fewest.
def fewest(missing, review):
    states, count = {tuple(sorted(missing.elements()))}, 0
    offers = {tuple((Counter(word) & missing).elements()) for word in review}
    while () not in states:
        states = {
            tuple(sorted((Counter(state) - Counter(offer)).elements()))
            for state in states
            for offer in offers
            if state[0] in offer
        }
        count += 1
    return count


def run(answer, *options):
    command = ["-w", "week", "--review", "review", "-d", dictionary, "-r", "What?", "-o", "sheet"]
    done = subprocess.run(
        [os.environ["PROGRAM"], *command, "-a", answer, *options], capture_output=True, text=True
    )
    assert "--max-steps" not in done.stderr, (answer, options)
    return done


for seed in range(4):
    random.seed(seed)
    drawn = sorted(fair, key=lambda _: random.random())
    spelling, review = drawn[:10], drawn[10:610]
    assert len(review) == 600
    open("week", "w").write("\n".join(spelling))
    open("review", "w").write("\n".join(review))

    for answer in answers:
        letters = Counter(answer.upper().replace(" ", ""))
        printed = run(answer).stdout
        assert Counter(re.findall(r"\((.)\)", printed)) == letters, answer
        assert printed.count("*") == fewest(letters - Counter("".join(spelling)), review), answer

        for max_words in range(3, 9):
            done = run(answer, "-n", str(max_words))
            if done.returncode == 0:
                assert done.stdout.count("*") < len(done.stdout.splitlines()) <= max_words
            else:
                assert re.search("so few words can't|none of the spelling words", done.stderr)
END
