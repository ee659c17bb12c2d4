// Makes the easier version of a puzzle, whose scrambles begin with their words' first letters.
import random
import ./pairs { Pairs }
import ./puzzle { Puzzle, Request }
import ./scramble { can_scramble, scramble }

// The plain puzzle is finished first, so that hints can't change anything but its scrambles.
pub fn make(request: Request) -> Puzzle {
  var hinted = puzzle.make(request), rng = random.new(request.seed)
  pairs = Pairs.learn(request.dictionary)
  for edit row in hinted.rows {
    // A word such as GO or EGG keeps its plain scramble, since a hinted one would be the word
    // itself.
    if can_scramble(row.word[1..]) { row.scramble = scramble(row.word, pairs, edit rng, kept: 1) }
  }

  hinted
}
