// Makes a whole puzzle: chooses its words, circles their letters and scrambles them.
import random { Rng }
import ./cover { Room, can_supply }
import ./lexicon { Lexicon, has_one_reading }
import ./pairs { Pairs }
import ./screening { LeftOut, usable_words }
import ./scramble { can_scramble, scramble }
import ./shares { Gift, Shares }
import ./words { Entry, Word, has_no_repeats, total_of }

pub type WordCount = Int where it >= 1, "must be at least 1"

pub data Request {
  spelling: List<Entry>,
  review: List<Entry>,
  dictionary: List<Word>,
  answer: Word,
  max_words: WordCount,
  max_steps: Int,  // This limits the search for so few words.
  seed: Int,
}

pub data Row {
  word: Word,
  scramble: Word,
  circles: List<Bool>,  // Whether each letter of the word is circled.
} where circles.size == word.size

pub data Puzzle { rows: List<Row>, left_out: List<LeftOut> }

pub type Obstacle = lacks_letters(List<Char>) | needs_more_words | search_too_long

// Says why no puzzle can be made. The words that were left out often explain it.
pub data NoPuzzle { obstacle: Obstacle, left_out: List<LeftOut> }

fn Request.listed(self) -> List<Word> {
  claim every entry in @spelling + @review { result.has(entry.letters) }
  claim every entry in @spelling + @review {
    every part in entry.parts { result.has(part) }
  }

  claim every word in @dictionary { result.has(word) }
  claim every word in result {
    @dictionary.has(word)
      or any entry in @spelling + @review { entry.letters == word or entry.parts.has(word) }
  }

  words_in(@spelling) + @dictionary + words_in(@review)
}

fn words_in(entries: [Entry]) -> List<Word> {
  divided = entries.flat_map(entry => entry.parts.filter(part => part != entry.letters))
  entries.map(entry => entry.letters) + divided
}

// How many of the word's circles are around this letter.
spec fn times_circled(word: [Char], circles: [Bool], letter: Char) -> Int {
  range_list(0, circles.size).count(i => circles[i] and word.get(i) == letter)
}

spec fn total_circled(rows: [Row], letter: Char) -> Int {
  rows.sum(row => times_circled(row.word, row.circles, letter))
}

// Returns the circled letters in reading order.
fn circled(rows: [Row]) -> List<Char> {
  var letters = List<Char>()
  for row in rows {
    for i, letter in row.word {
      if row.circles[i] { letters.push(letter) }
    }
  }

  letters
}

// The word has no other reading, and its scramble has the same letters but isn't a listed word.
spec fn is_fair(row: Row, listed: [Word]) -> Bool {
  has_one_reading(row.word, listed)
    and is_permutation(row.scramble, row.word)
    and not listed.has(row.scramble)
}

// `missing` has each letter as often as the words fall short of the answer, which they do.
spec fn is_shortfall(missing: [Char], words: [Word], answer: [Char]) -> Bool {
  not missing.is_empty() and every letter: Char {
    missing.count_of(letter) == max(answer.count_of(letter) - total_of(words, letter), 0)
  }
}

// Fails with NoPuzzle if no choice of the usable words can supply the answer, or if `max_words` is
// so tight that `max_steps` can't settle whether one does.
pub fn make(request: Request) -> Puzzle {
  claim if succeeds {
    every letter: Char {
      total_circled(result.rows, letter) == request.answer.count_of(letter)
    }
  }

  claim if succeeds {
    every row in result.rows { row.circles.size == row.word.size and row.circles.has(true) }
  }

  claim if succeeds {
    every row in result.rows { is_fair(row, request.listed()) }
  }

  claim if succeeds {
    every row in result.rows {
      any entry in request.spelling {
        entry.letters == row.word and entry.has_only_letters() and not entry.is_phrase()
      }
    }
  }

  claim if succeeds { has_no_repeats(result.rows.map(row => row.word)) }
  claim if succeeds { result.rows.size <= request.max_words }

  spec usable = usable_words(request.spelling, request.listed(), request.answer)
  claim if fails NoPuzzle { obstacle: :lacks_letters(missing), .. } {
    is_shortfall(missing, usable, request.answer)
  }

  claim if fails NoPuzzle { obstacle: :needs_more_words, .. } {
    not can_supply(usable, request.answer, request.max_words)
  }

  // Raising `max_words` is only suggested when the words do have all the letters.
  claim if fails NoPuzzle { obstacle: :needs_more_words | :search_too_long, .. } {
    every letter: Char { request.answer.count_of(letter) <= total_of(usable, letter) }
  }

  // With room for every word, only a lack of letters is a reason to fail.
  claim if fails and request.max_words >= usable.size {
    fails NoPuzzle { obstacle: :lacks_letters(_), .. }
  }

  // Learning the pairs is only tested. It adds up counts, and looks up keys that it has stored.
  claim never panics except ["deep recursion", Pairs.learn, pairs.is_vowel, prelude.Slice.sum]

  lexicon = Lexicon(request.listed())
  screened = screening.screen(request.spelling, lexicon, request.answer)
  var rng = random.new(request.seed), pool = screened.usable
  rng.shuffle(edit pool)

  // Shuffling changes neither which words there are nor their letters.
  prove has_no_repeats(pool)
  prove every letter: Char { total_of(pool, letter) == total_of(usable, letter) }
  shares = share_out(pool, request.answer, request.max_words, request.max_steps) catch obstacle {
    fail NoPuzzle { obstacle, left_out: screened.left_out }
  }

  var rows = rows_for(shares, Pairs.learn(request.dictionary), edit rng)

  // The answer should take some unscrambling too.
  if circled(rows) == request.answer { rows.reverse() }

  Puzzle { rows, left_out: screened.left_out }
}

// Makes a row for each word that has a share.
fn rows_for(shares: Shares, pairs: Pairs, edit rng: Rng) -> List<Row> {
  proved require has_no_repeats(shares.words) and every word in shares.words { can_scramble(word) }
  claim every letter: Char {
    total_circled(result, letter) == shares.letters().count_of(letter)
  }

  claim result.size <= shares.word_count()
  claim has_no_repeats(result.map(row => row.word))
  claim every row in result {
    shares.words.has(row.word)
      and row.circles.has(true)
      and is_permutation(row.scramble, row.word)
      and row.scramble != row.word
  }

  var rows = List<Row>()
  for i, word in shares.words {
    invariant every letter: Char {
      total_circled(rows, letter)
        == shares.gifts.count(gift => gift.letter == letter and gift.giver < i)
    }

    invariant rows.size <= range_list(0, i).count(earlier => shares.gives(earlier))
    invariant every row in rows { shares.words[..i].has(row.word) }

    proof one_more_giver(shares.gifts, i)
    circles = circle(word, shares.of(i), edit rng)
    if circles.has(true) {
      rows.push(Row { word, scramble: scramble(word, pairs, edit rng), circles })
    }
  }

  rows
}

proof fn one_more_giver(gifts: [Gift], giver: Size) {
  claim every letter: Char {
    gifts.count(gift => gift.letter == letter and gift.giver < giver + 1)
      == gifts.count(gift => gift.letter == letter and gift.giver < giver)
        + gifts.count_of(Gift { letter, giver })
  }
}

fn share_out(pool: [Word], answer: [Char], max_words: WordCount, max_steps: Int) -> Shares {
  from pool
  proved require has_no_repeats(pool)
  claim if succeeds { result.words == pool and result.letters() == answer }
  claim if succeeds { result.word_count() <= max_words }
  claim if fails :lacks_letters(missing) { is_shortfall(missing, pool, answer) }
  claim if fails :needs_more_words { not can_supply(pool, answer, max_words) }
  claim if fails :needs_more_words | :search_too_long {
    every letter: Char { answer.count_of(letter) <= total_of(pool, letter) }
  }

  claim if fails and max_words >= pool.size { fails :lacks_letters(_) }
  claim never panics except ["deep recursion"]

  proof words.total_when_joined(pool)
  missing = cover.lacking(answer, pool.flat_map(word => word))
  if not missing.is_empty() { fail Obstacle.lacks_letters(missing.sorted()) }

  var steps_left = max_steps
  room = Room { words: max_words, review_words: 0, first_review: pool.size }
  proof cover.chosen_by_index(pool, answer, max_words)
  found = cover.find(pool, answer, room, edit steps_left) catch _ { fail Obstacle.search_too_long }
  starters = found else fail Obstacle.needs_more_words
  var shares = Shares(pool, answer, starters)
  shares.spread(max_words, pool.size)
  shares
}

// Circles the letters of `share`. Where the word has spare copies of one, it chooses at random.
fn circle(word: [Char], share: [Char], edit rng: Rng) -> List<Bool> {
  proved require every letter: Char { share.count_of(letter) <= word.count_of(letter) }
  claim result.size == word.size and result.has(true) == not share.is_empty()
  claim every letter: Char {
    times_circled(word, result, letter) == share.count_of(letter)
  }

  claim never panics

  var circles = List.filled(word.size, false)
  for done, letter in share {
    invariant every c: Char { times_circled(word, circles, c) == share[..done].count_of(c) }

    var free = List<Size>()
    for i, own in word {
      invariant every at in free { at < i and word[at] == letter and not circles[at] }
      invariant free.size + times_circled(word, circles[..i], letter) == word[..i].count_of(letter)

      if own == letter and not circles[i] { free.push(i) }
    }

    prove share[..done].count_of(letter) < share.count_of(letter)
    at = rng.choice(free) else never
    spec before = circles
    circles[at] = true
    prove every c: Char {
      times_circled(word, circles, c) == times_circled(word, before, c) + Int(c == letter)
    } by {
      count_differs_at(
        range_list(0, word.size),
        at,
        i => circles[i] and word.get(i) == c,
        i => before[i] and word.get(i) == c,
      )
    }
  }

  circles
}
