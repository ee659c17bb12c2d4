// Makes the easier version of a puzzle, whose scrambles begin with their words' first letters.
import random
import ./lists { parts_of }
import ./pairs { Pairs }
import ./puzzle { NoPuzzle, Puzzle, is_fair }
import ./request { Request }
import ./rows { Row }
import ./scramble { can_scramble, scramble }

// The word has two different letters after its first, which GO and EGG don't.
spec fn has_room_for_hint(word: [Char]) -> Bool {
  any i in 1..word.size {
    any j in 1..word.size { word[i] != word[j] }
  }
}

// `row` is `plain` with a hint, if its word has room for one, and is otherwise the same.
spec fn adds_only_a_hint(row: Row, plain: Row) -> Bool {
  row.word == plain.word
    and row.circles == plain.circles
    and row.is_review == plain.is_review
    and row.has_hint == has_room_for_hint(row.word)
    and if row.has_hint {
      row.scramble.first() == row.word.first()
    } else {
      row.scramble == plain.scramble
    }
}

// The plain puzzle is finished first, so that hints can't change its words, order, circles or
// stars.
pub fn make(request: Request) -> Puzzle {
  claim if succeeds {
    plain = puzzle.make(request)
    result.rows.size == plain.rows.size
      and result.left_out == plain.left_out
      and result.is_settled == plain.is_settled
      and every i, row in result.rows { adds_only_a_hint(row, plain.rows[i]) }
  }

  claim if succeeds {
    every row in result.rows { is_fair(row, request.listed()) }
  }

  claim succeeds == (puzzle.make(request) succeeds)
  claim if fails NoPuzzle(refusal) {
    puzzle.make(request) fails NoPuzzle(plain) and plain == refusal
  }

  claim never panics except ["deep recursion", Pairs.learn, pairs.is_vowel, prelude.Slice.sum]

  var hinted = puzzle.make(request), rng = random.new(request.seed)
  letter_pairs = Pairs.learn(parts_of(request.dictionary))
  for edit row in hinted.rows {
    // A word such as GO or EGG keeps its plain scramble, since a hinted one would spell it out.
    row.has_hint = can_scramble(row.word[1..])
    if row.has_hint {
      row.scramble = scramble(row.word, letter_pairs, edit rng, kept: 1)
    }
  }

  hinted
}
