// Makes a whole puzzle: chooses its words, circles their letters and scrambles them.
import random { Rng }
import ./cover { can_supply, needs_reviews }
import ./lexicon { Lexicon, has_one_reading }
import ./lists { Entry, parts_of }
import ./pairs { Pairs }
import ./request { Request }
import ./rows { Row, arrange, rows_for, total_circled }
import ./screening { LeftOut, screen, screen_review, usable_words }
import ./supply { Obstacle, crowds_out, is_shortfall, share_out }
import ./words { Word, has_no_repeats, total_of }

part proofs/puzzle

pub data Puzzle {
  rows: List<Row>,
  left_out: List<LeftOut>,
  is_settled: Bool,  // Whether it's known that no puzzle has fewer review words.
}

// Says why no puzzle can be made. The words that were left out often explain it.
pub data NoPuzzle { obstacle: Obstacle, left_out: List<LeftOut> }

// The word has no other reading, and its scramble has the same letters but isn't a listed word.
pub spec fn is_fair(row: Row, listed: [Word]) -> Bool {
  has_one_reading(row.word, listed)
    and is_permutation(row.scramble, row.word)
    and not listed.has(row.scramble)
}

// The list has this word as an entry of its own, with nothing but letters.
spec fn is_entry(word: [Char], list: [Entry]) -> Bool {
  any entry in list {
    entry.letters == word and entry.has_only_letters() and not entry.is_phrase()
  }
}

// Fails with NoPuzzle if no choice of the usable words that has a spelling word can supply the
// answer, or if `max_words` is so tight that `max_steps` can't settle whether one does.
pub fn make(request: Request) -> Puzzle {
  claim if succeeds {
    every letter: Char {
      total_circled(result.rows, letter) == request.answer.count_of(letter)
    }
  }

  claim if succeeds {
    every row in result.rows { row.circles.size == row.word.size and row.circles.has(true) }
  }

  claim if succeeds {
    every row in result.rows { is_fair(row, request.listed()) }
  }

  claim if succeeds {
    every row in result.rows {
      is_entry(row.word, request.spelling) or is_entry(row.word, request.review)
    }
  }

  claim if succeeds {
    every row in result.rows { row.is_review == not is_entry(row.word, request.spelling) }
  }

  claim if succeeds {
    any row in result.rows { not row.is_review }
  }

  claim if succeeds {
    every row in result.rows { not row.has_hint }
  }

  claim if succeeds { has_no_repeats(result.rows.map(row => row.word)) }
  claim if succeeds { result.rows.size <= request.max_words }

  spec usable_spelling = usable_words(request.spelling, request.listed(), request.answer)
  spec usable_review = usable_words(request.review, request.listed(), request.answer)
  spec usable = usable_spelling + usable_review.filter(word => not usable_spelling.has(word))
  claim if succeeds and result.is_settled {
    needs_reviews(
      usable,
      usable_spelling,
      request.answer,
      request.max_words,
      result.rows.count(row => row.is_review),
    )
  }

  claim if fails NoPuzzle { obstacle: :no_spelling_word, .. } {
    crowds_out(usable, usable_spelling, request.answer, request.max_words)
  }

  claim if fails NoPuzzle { obstacle: :lacks_letters(missing), .. } {
    is_shortfall(missing, usable, request.answer)
  }

  claim if fails NoPuzzle { obstacle: :needs_more_words, .. } {
    not can_supply(usable, request.answer, request.max_words)
  }

  // Raising `max_words` is only suggested when the words do have all the letters.
  claim if fails NoPuzzle { obstacle: :needs_more_words | :search_too_long, .. } {
    every letter: Char { request.answer.count_of(letter) <= total_of(usable, letter) }
  }

  // With room for every word, only a lack of letters or of spelling words is a reason to fail.
  claim if fails and request.max_words >= usable.size {
    (fails NoPuzzle { obstacle: :lacks_letters(_), .. })
      or (usable_spelling.is_empty() and fails NoPuzzle { obstacle: :no_spelling_word, .. })
  }

  // Learning the pairs is only tested. It adds up counts, and looks up keys that it has stored.
  claim never panics except ["deep recursion", Pairs.learn, pairs.is_vowel, prelude.Slice.sum]

  lexicon = Lexicon(request.listed())
  spelling = screen(request.spelling, lexicon, request.answer)
  review = screen_review(request.review, spelling.usable, lexicon, request.answer)
  prove usable == spelling.usable + review.usable

  var rng = random.new(request.seed)
  first_review = spelling.usable.size
  pool = shuffled_pool(spelling.usable, review.usable, edit rng)
  proof usable_words_are_offered(request, request.listed())
  prove every word in pool { is_offered(word, request, request.listed(), usable_spelling) }

  (shares, least_review) = share_out(pool, first_review, request) catch obstacle {
    fail NoPuzzle {
      obstacle,
      left_out: worth_reporting(obstacle, spelling.left_out, review.left_out),
    }
  }

  var rows = rows_for(shares, first_review, Pairs.learn(parts_of(request.dictionary)), edit rng)
  arrange(edit rows, request.answer, edit rng)
  is_settled = rows.count(row => row.is_review) <= least_review
  Puzzle { rows, left_out: spelling.left_out, is_settled }
}

// Returns the spelling words in a random order, and then the review words in one.
fn shuffled_pool(take spelling: List<Word>, take review: List<Word>, edit rng: Rng) -> List<Word> {
  proved require has_no_repeats(spelling) and has_no_repeats(review)
  proved require every word in review { not spelling.has(word) }

  spec both = old spelling + old review
  spec first_review = (old spelling).size
  claim result.size == both.size and has_no_repeats(result)
  claim every letter: Char { total_of(result, letter) == total_of(both, letter) }
  claim every word: Word { result.has(word) == both.has(word) }
  claim every word: Word { result[..first_review].has(word) == (old spelling).has(word) }

  rng.shuffle(edit spelling)

  // This draws from a copy, so that review words which aren't needed don't change the sheet.
  var review_rng = copy rng
  review_rng.shuffle(edit review)
  spelling + review
}

// Returns the left-out entries to report with this obstacle, each once. The review list may be
// long, so its entries are reported only if they have a letter that's lacking.
fn worth_reporting(obstacle: Obstacle, spelling: [LeftOut], review: [LeftOut]) -> List<LeftOut> {
  :lacks_letters(missing) = obstacle else return spelling
  relevant = review.filter(entry => entry.text.chars.any(c => missing.has(c)))
  Set.of(spelling + relevant).keys()
}
