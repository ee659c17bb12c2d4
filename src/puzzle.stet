// Makes a whole puzzle: chooses its words, circles their letters and scrambles them.
import random { Rng }
import ./choosing { review_count }
import ./cover { can_supply, is_choice, needs_reviews, reviews_in, stock }
import ./lexicon { Lexicon, has_one_reading }
import ./lists { Entry, parts_of }
import ./pairs { Pairs }
import ./request { Request }
import ./rows { Row, arrange, rows_for, total_circled }
import ./screening { LeftOut, usable_words }
import ./shares { Shares }
import ./words { Word, has_no_repeats, total_of }

pub data Puzzle {
  rows: List<Row>,
  left_out: List<LeftOut>,
  is_settled: Bool,  // Whether it's known that no puzzle has fewer review words.
}

pub type Obstacle =
  | lacks_letters(List<Char>)
  | needs_more_words
  | no_spelling_word
  | search_too_long

// Says why no puzzle can be made. The words that were left out often explain it.
pub data NoPuzzle { obstacle: Obstacle, left_out: List<LeftOut> }

// The word has no other reading, and its scramble has the same letters but isn't a listed word.
pub spec fn is_fair(row: Row, listed: [Word]) -> Bool {
  has_one_reading(row.word, listed)
    and is_permutation(row.scramble, row.word)
    and not listed.has(row.scramble)
}

// The list has this word as an entry of its own, with nothing but letters.
spec fn is_entry(word: [Char], list: [Entry]) -> Bool {
  any entry in list {
    entry.letters == word and entry.has_only_letters() and not entry.is_phrase()
  }
}

// Some choice of words supplies the answer, but none that has a spelling word.
spec fn crowds_out(words: [Word], spelling: [Word], answer: [Char], max_words: Int) -> Bool {
  can_supply(words, answer, max_words) and every choice: List<Word> {
    if is_choice(choice, words, answer, max_words) {
      every word in choice { not spelling.has(word) }
    }
  }
}

// `missing` has each letter as often as the words fall short of the answer, which they do.
spec fn is_shortfall(missing: [Char], words: [Word], answer: [Char]) -> Bool {
  not missing.is_empty() and every letter: Char {
    missing.count_of(letter) == max(answer.count_of(letter) - total_of(words, letter), 0)
  }
}

// Fails with NoPuzzle if no choice of the usable words that has a spelling word can supply the
// answer, or if `max_words` is so tight that `max_steps` can't settle whether one does.
pub fn make(request: Request) -> Puzzle {
  claim if succeeds {
    every letter: Char {
      total_circled(result.rows, letter) == request.answer.count_of(letter)
    }
  }

  claim if succeeds {
    every row in result.rows { row.circles.size == row.word.size and row.circles.has(true) }
  }

  claim if succeeds {
    every row in result.rows { is_fair(row, request.listed()) }
  }

  claim if succeeds {
    every row in result.rows {
      is_entry(row.word, request.spelling) or is_entry(row.word, request.review)
    }
  }

  claim if succeeds {
    every row in result.rows { row.is_review == not is_entry(row.word, request.spelling) }
  }

  claim if succeeds {
    any row in result.rows { not row.is_review }
  }

  claim if succeeds { has_no_repeats(result.rows.map(row => row.word)) }
  claim if succeeds { result.rows.size <= request.max_words }

  spec own = usable_words(request.spelling, request.listed(), request.answer)
  spec known = usable_words(request.review, request.listed(), request.answer)
  spec usable = own + known.filter(word => not own.has(word))
  claim if succeeds and result.is_settled {
    needs_reviews(
      usable,
      own,
      request.answer,
      request.max_words,
      result.rows.count(row => row.is_review),
    )
  }

  claim if fails NoPuzzle { obstacle: :no_spelling_word, .. } {
    crowds_out(usable, own, request.answer, request.max_words)
  }

  claim if fails NoPuzzle { obstacle: :lacks_letters(missing), .. } {
    is_shortfall(missing, usable, request.answer)
  }

  claim if fails NoPuzzle { obstacle: :needs_more_words, .. } {
    not can_supply(usable, request.answer, request.max_words)
  }

  // Raising `max_words` is only suggested when the words do have all the letters.
  claim if fails NoPuzzle { obstacle: :needs_more_words | :search_too_long, .. } {
    every letter: Char { request.answer.count_of(letter) <= total_of(usable, letter) }
  }

  // With room for every word, only a lack of letters or of spelling words is a reason to fail.
  claim if fails and request.max_words >= usable.size {
    (fails NoPuzzle { obstacle: :lacks_letters(_), .. })
      or (own.is_empty() and fails NoPuzzle { obstacle: :no_spelling_word, .. })
  }

  // Learning the pairs is only tested. It adds up counts, and looks up keys that it has stored.
  claim never panics except ["deep recursion", Pairs.learn, pairs.is_vowel, prelude.Slice.sum]

  lexicon = Lexicon(request.listed())
  screened = screening.screen(request.spelling, lexicon, request.answer)
  first_review = screened.usable.size
  var rng = random.new(request.seed)
  review = screening.review_words(request.review, screened.usable, lexicon, request.answer)
  prove usable == screened.usable + review
  pool = shuffled_pool(screened.usable, review, edit rng)
  proof lists_of(request, request.listed())
  prove every word in pool { is_offered(word, request, request.listed(), own) }

  (shares, least_review) = share_out(pool, first_review, request) catch obstacle {
    :lacks_letters(missing) = obstacle else fail NoPuzzle { obstacle, left_out: screened.left_out }

    // The review list may be long, so only the entries that might have helped are reported.
    relevant = request.review.filter(entry => entry.letters.any(letter => missing.has(letter)))
    both = screening.screen(request.spelling + relevant, lexicon, request.answer)
    fail NoPuzzle { obstacle, left_out: both.left_out }
  }

  var rows = rows_for(shares, first_review, Pairs.learn(parts_of(request.dictionary)), edit rng)
  arrange(edit rows, request.answer, edit rng)
  is_settled = rows.count(row => row.is_review) <= least_review
  Puzzle { rows, left_out: screened.left_out, is_settled }
}

// What's known of a word that may go on the sheet, given the usable spelling words.
spec fn is_offered(word: Word, request: Request, listed: [Word], own: [Word]) -> Bool {
  has_one_reading(word, listed)
    and (any letter in request.answer { word.has(letter) })
    and (is_entry(word, request.spelling) or is_entry(word, request.review))
    and own.has(word) == is_entry(word, request.spelling)
}

proof fn lists_of(request: Request, listed: [Word]) {
  spec own = usable_words(request.spelling, listed, request.answer)
  claim every word in own { is_offered(word, request, listed, own) }
  claim every word in usable_words(request.review, listed, request.answer) {
    is_offered(word, request, listed, own)
  }
}

// Returns the spelling words in a random order, and then the review words in one.
fn shuffled_pool(take spelling: List<Word>, take review: List<Word>, edit rng: Rng) -> List<Word> {
  proved require has_no_repeats(spelling) and has_no_repeats(review)
  proved require every word in review { not spelling.has(word) }

  spec both = old spelling + old review
  spec first_review = (old spelling).size
  claim result.size == both.size and has_no_repeats(result)
  claim every letter: Char { total_of(result, letter) == total_of(both, letter) }
  claim every word: Word { result.has(word) == both.has(word) }
  claim every word: Word { result[..first_review].has(word) == (old spelling).has(word) }

  rng.shuffle(edit spelling)

  // This draws from a copy, so that review words which aren't needed don't change the sheet.
  var review_rng = copy rng
  review_rng.shuffle(edit review)
  spelling + review
}

// The review words are those from the index `first_review` on. Also returns how many of them are
// known to be needed.
fn share_out(pool: [Word], first_review: Size, request: Request) -> (Shares, Size) {
  from pool
  proved require has_no_repeats(pool) and first_review <= pool.size
  proved require every word in pool {
    any letter in request.answer { word.has(letter) }
  }

  spec answer = request.answer
  spec max_words = request.max_words
  claim if succeeds { result.0.words == pool and result.0.letters() == answer }
  claim if succeeds { result.0.word_count() <= max_words }
  claim if succeeds {
    any gift in result.0.gifts { gift.giver < first_review }
  }

  claim if succeeds {
    needs_reviews(pool, pool[..first_review], answer, max_words, result.1)
  }

  claim if fails :no_spelling_word { crowds_out(pool, pool[..first_review], answer, max_words) }
  claim if fails :lacks_letters(missing) { is_shortfall(missing, pool, answer) }
  claim if fails :needs_more_words { not can_supply(pool, answer, max_words) }
  claim if fails :needs_more_words | :search_too_long {
    every letter: Char { answer.count_of(letter) <= total_of(pool, letter) }
  }

  claim if fails and max_words >= pool.size {
    (fails :lacks_letters(_)) or (first_review == 0 and fails :no_spelling_word)
  }

  claim never panics except ["deep recursion"]

  proof words.total_when_joined(pool)
  missing = cover.lacking(request.answer, pool.flat_map(word => word))
  if not missing.is_empty() { fail Obstacle.lacks_letters(missing.sorted()) }

  found = choosing.choose(
    pool, first_review, request.answer, request.max_words, request.max_steps, request.seed,
  ) catch _ {
    fail Obstacle.search_too_long
  }

  choice = found else fail Obstacle.needs_more_words
  proof cover.chosen_by_word(pool, choice.chosen, answer, max_words)
  if first_review == 0 or choice.least_review >= request.max_words {
    fail Obstacle.no_spelling_word
  }

  // The steps ran out before it found a choice that leaves room for a spelling word.
  if review_count(choice.chosen, first_review) >= request.max_words {
    fail Obstacle.search_too_long
  }

  starters = spelling_first(choice.chosen, first_review)
  prove every letter: Char {
    stock(pool, choice.chosen, letter) <= stock(pool, starters, letter)
  }

  var shares = Shares(pool, request.answer, starters)
  shares.spread(request.max_words, first_review)
  (shares, choice.least_review)
}

// The first starter is sure of a letter, so that's a spelling word, even if none was chosen.
fn spelling_first(chosen: [Size], first_review: Size) -> List<Size> {
  require first_review >= 1
  claim result.size >= 1 and result[0] < first_review
  claim every word in chosen { result.has(word) }
  claim result.size == max(chosen.size, reviews_in(chosen, first_review) + 1)

  var starters = chosen.filter(word => word < first_review)
  if starters.is_empty() { starters.push(0) }
  starters + chosen.filter(word => word >= first_review)
}
