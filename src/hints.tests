import random
import ./helpers { WordShape, typed_list }
import ./lists { parse_class_list, parse_dictionary }
import ./puzzle
import ./request { Request }
import ./rows { Row }

// Short words of few letters are often anagrams, or like GO and EGG.
const short = WordShape { alphabet: "ABCDE", min_size: 2, max_size: 5 }

test "hints change only the scrambles, and never show a listed word" (seed: u32) {
  var rng = random.new(seed)
  spelling = short.words(1 + rng.below(6), edit rng)
  review = short.words(rng.below(6), edit rng)
  dictionary = short.words(5, edit rng)
  request = Request {
    spelling: parse_class_list(typed_list(spelling)),
    review: parse_class_list(typed_list(review)),
    dictionary: parse_dictionary(typed_list(dictionary)),
    answer: short.words(2, edit rng).flat_map(word => word),
    max_words: each(2, 99),
    max_steps: each(Int.max_value(), 0),
    seed,
  }

  plain = puzzle.make(request) catch refusal {
    _ = make(request) catch hinted_refusal {
      expect hinted_refusal == refusal
      return
    }

    panic("hints made a puzzle possible")
  }

  hinted = make(request)
  expect hinted == Puzzle { ..plain, rows: hinted.rows } and hinted.rows.size == plain.rows.size
  for i, row in hinted.rows {
    has_hint = Set.of(row.word[1..]).size > 1
    expect row == Row { ..plain.rows[i], scramble: row.scramble, has_hint }
    expect not plain.rows[i].has_hint
    expect row.scramble.sorted() == row.word.sorted()
    expect not (spelling + review + dictionary).has(row.scramble)
    expect if has_hint { row.scramble[0] == row.word[0] } else { row == plain.rows[i] }
  }
}
