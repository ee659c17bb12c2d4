// Makes a whole puzzle: chooses its words, circles their letters and scrambles them.
import random { Rng }
import ./cover
import ./lexicon { Lexicon, has_one_reading }
import ./pairs { Pairs }
import ./screening { LeftOut, has_no_repeats }
import ./scramble { can_scramble, scramble }
import ./shares { Shares }
import ./words { Entry, Word, spell }

pub data Request {
  spelling: List<Entry>,
  dictionary: List<Word>,
  answer: Word,
  max_words: Int,
  max_steps: Int,  // This limits the search for so few words.
  seed: Int,
}

pub data Row {
  word: Word,
  scramble: Word,
  circles: List<Bool>,  // Whether each letter of the word is circled.
}

pub data Puzzle { rows: List<Row>, left_out: List<LeftOut> }

pub type Obstacle = lacks_letters(List<Char>) | needs_more_words | search_too_long

// Says why no puzzle can be made. The words that were left out often explain it.
pub data NoPuzzle { obstacle: Obstacle, left_out: List<LeftOut> }

fn Request.listed(self) -> List<Word> {
  claim every entry in @spelling { result.has(entry.letters) }
  claim every word in @dictionary { result.has(word) }

  @spelling.map(entry => entry.letters) + @dictionary
}

pub fn Row.circled(self) -> List<Char> {
  var letters = List<Char>()
  for i, letter in @word {
    if @circles[i] { letters.push(letter) }
  }

  letters
}

// Returns the circled letters in reading order.
pub fn circled(rows: [Row]) -> List<Char> { rows.flat_map(row => row.circled()) }

// The word has no other reading, and its scramble has the same letters but isn't a listed word.
spec fn is_fair(row: Row, listed: [Word]) -> Bool {
  has_one_reading(row.word, listed)
    and is_permutation(row.scramble, row.word)
    and not listed.has(row.scramble)
}

// Fails with NoPuzzle if no choice of the usable words can supply the answer, or if `max_words` is
// so tight that `max_steps` can't settle whether one does.
pub fn make(request: Request) -> Puzzle {
  claim if succeeds { is_permutation(circled(result.rows), request.answer) }
  claim if succeeds {
    every row in result.rows { row.circles.size == row.word.size and row.circles.has(true) }
  }

  claim if succeeds {
    every row in result.rows { is_fair(row, request.listed()) }
  }

  claim if succeeds {
    every row in result.rows {
      any entry in request.spelling { entry.letters == row.word }
    }
  }

  claim if succeeds { has_no_repeats(result.rows.map(row => row.word)) }

  lexicon = Lexicon(request.listed())
  screened = screening.screen(request.spelling, lexicon, request.answer)
  var rng = random.new(request.seed), pool = screened.usable
  rng.shuffle(edit pool)
  prove has_no_repeats(pool)
  shares = share_out(pool, request.answer, request.max_words, request.max_steps) catch obstacle {
    fail NoPuzzle { obstacle, left_out: screened.left_out }
  }

  pairs = Pairs.learn(request.dictionary)
  var rows = List<Row>()
  for i, word in pool {
    invariant has_no_repeats(rows.map(row => row.word))
    invariant every row in rows { pool[..i].has(row.word) }

    circles = circle(word, shares.of(i), edit rng)
    if circles.has(true) {
      rows.push(Row { word, scramble: scramble(word, pairs, edit rng), circles })
    }
  }

  // The answer should take some unscrambling too.
  if circled(rows) == request.answer { rows.reverse() }

  if circled(rows).sorted() != request.answer.sorted() {
    panic("the circles don't match the answer")
  }

  Puzzle { rows, left_out: screened.left_out }
}

fn share_out(pool: [Word], answer: [Char], max_words: Int, max_steps: Int) -> Shares {
  from pool

  missing = cover.lacking(answer, pool.flat_map(word => word))
  if not missing.is_empty() { fail Obstacle.lacks_letters(missing.sorted()) }

  found = cover.find(pool, answer, max_words, max_steps) catch _ { fail Obstacle.search_too_long }
  starters = found else fail Obstacle.needs_more_words
  var shares = Shares(pool, answer, starters)
  shares.spread(max_words)
  shares
}

// Circles the letters of `share`. Where the word has spare copies of one, it chooses at random.
fn circle(word: [Char], share: [Char], edit rng: Rng) -> List<Bool> {
  claim result.size == word.size

  var circles = List.filled(word.size, false)
  for letter in share {
    free = List.filled_by(word.size, i => i).filter(i => word[i] == letter and not circles[i])
    circles[rng.choice(free) else panic("a word's share is made of its own letters")] = true
  }

  circles
}
