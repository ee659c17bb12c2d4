// Finds words to supply the answer and shares its letters among them, or says what's in the way.
import ./choosing { review_count }
import ./cover { can_supply, is_choice, needs_reviews, reviews_in, stock }
import ./request { Request }
import ./shares { Shares }
import ./words { Word, has_no_repeats, total_of }

pub type Obstacle =
  | lacks_letters(List<Char>)
  | needs_more_words
  | no_spelling_word
  | search_too_long

// Some choice of words supplies the answer, but none that has a spelling word.
pub spec fn crowds_out(words: [Word], spelling: [Word], answer: [Char], max_words: Int) -> Bool {
  can_supply(words, answer, max_words) and every choice: List<Word> {
    if is_choice(choice, words, answer, max_words) {
      every word in choice { not spelling.has(word) }
    }
  }
}

// `missing` has each letter as often as the words fall short of the answer, which they do.
pub spec fn is_shortfall(missing: [Char], words: [Word], answer: [Char]) -> Bool {
  not missing.is_empty() and every letter: Char {
    missing.count_of(letter) == max(answer.count_of(letter) - total_of(words, letter), 0)
  }
}

// The review words are those from the index `first_review` on. Also returns how many of them are
// known to be needed.
pub fn share_out(pool: [Word], first_review: Size, request: Request) -> (Shares, Size) {
  from pool
  proved require has_no_repeats(pool) and first_review <= pool.size
  proved require every word in pool {
    any letter in request.answer { word.has(letter) }
  }

  spec answer = request.answer
  spec max_words = request.max_words
  claim if succeeds { result.0.words == pool and result.0.letters() == answer }
  claim if succeeds { result.0.word_count() <= max_words }
  claim if succeeds {
    any gift in result.0.gifts { gift.giver < first_review }
  }

  claim if succeeds {
    needs_reviews(pool, pool[..first_review], answer, max_words, result.1)
  }

  claim if fails :no_spelling_word { crowds_out(pool, pool[..first_review], answer, max_words) }
  claim if fails :lacks_letters(missing) { is_shortfall(missing, pool, answer) }
  claim if fails :needs_more_words { not can_supply(pool, answer, max_words) }
  claim if fails :needs_more_words | :search_too_long {
    every letter: Char { answer.count_of(letter) <= total_of(pool, letter) }
  }

  claim if fails and max_words >= pool.size {
    (fails :lacks_letters(_)) or (first_review == 0 and fails :no_spelling_word)
  }

  claim never panics except ["deep recursion"]

  proof words.total_when_joined(pool)
  missing = cover.lacking(request.answer, pool.flat_map(word => word))
  if not missing.is_empty() { fail Obstacle.lacks_letters(missing.sorted()) }

  found = choosing.choose(
    pool, first_review, request.answer, request.max_words, request.max_steps, request.seed,
  ) catch _ {
    fail Obstacle.search_too_long
  }

  choice = found else fail Obstacle.needs_more_words
  proof cover.chosen_by_word(pool, choice.chosen, answer, max_words)
  if first_review == 0 or choice.least_review >= request.max_words {
    fail Obstacle.no_spelling_word
  }

  // The steps ran out before it found a choice that leaves room for a spelling word.
  if review_count(choice.chosen, first_review) >= request.max_words {
    fail Obstacle.search_too_long
  }

  starters = spelling_first(choice.chosen, first_review)
  prove every letter: Char {
    stock(pool, choice.chosen, letter) <= stock(pool, starters, letter)
  }

  var shares = Shares(pool, request.answer, starters)
  shares.spread(request.max_words, first_review)
  (shares, choice.least_review)
}

// The first starter is sure of a letter, so that's a spelling word, even if none was chosen.
fn spelling_first(chosen: [Size], first_review: Size) -> List<Size> {
  require first_review >= 1
  claim result.size >= 1 and result[0] < first_review
  claim every word in chosen { result.has(word) }
  claim result.size == max(chosen.size, reviews_in(chosen, first_review) + 1)

  var starters = chosen.filter(word => word < first_review)
  if starters.is_empty() { starters.push(0) }
  starters + chosen.filter(word => word >= first_review)
}
