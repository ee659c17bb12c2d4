import random { Rng }
import ./cells { letters_of }
import ./lists { parse_class_list, parse_dictionary }
import ./puzzle
import ./request { Request }
import ./rows { Row }
import ./words { Word, spell }

// Short words of few letters are often anagrams, or like GO and EGG.
fn short_words(count: Int, edit rng: Rng) -> List<Word> {
  alphabet = letters_of("abcde")
  List.filled_by(count, _ => List.filled_by(2 + rng.below(4), _ => alphabet[rng.below(5)]))
}

test "hints change only the scrambles, and never show a listed word" (seed: u32) {
  var rng = random.new(seed)
  spelling = short_words(1 + rng.below(6), edit rng)
  review = short_words(rng.below(6), edit rng)
  dictionary = short_words(5, edit rng)
  request = Request {
    spelling: parse_class_list(spelling.map(word => spell(word)).join("\n")),
    review: parse_class_list(review.map(word => spell(word)).join("\n")),
    dictionary: parse_dictionary(dictionary.map(word => spell(word)).join("\n")),
    answer: short_words(2, edit rng).flat_map(word => word),
    max_words: each(2, 99),
    max_steps: each(Int.max_value(), 0),
    seed,
  }

  plain = puzzle.make(request) catch refusal {
    _ = make(request) catch hinted_refusal {
      expect hinted_refusal == refusal
      return
    }

    panic("hints made a puzzle possible")
  }

  hinted = make(request)
  expect hinted == Puzzle { ..plain, rows: hinted.rows } and hinted.rows.size == plain.rows.size
  for i, row in hinted.rows {
    has_hint = Set.of(row.word[1..]).size > 1
    expect row == Row { ..plain.rows[i], scramble: row.scramble, has_hint }
    expect not plain.rows[i].has_hint
    expect row.scramble.sorted() == row.word.sorted()
    expect not (spelling + review + dictionary).has(row.scramble)
    expect if has_hint { row.scramble[0] == row.word[0] } else { row == plain.rows[i] }
  }
}
