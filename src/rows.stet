// Turns the words' shares of the answer into a sheet's rows, with their circles and scrambles.
import random { Rng }
import ./pairs { Pairs }
import ./scramble { can_scramble, scramble }
import ./shares { Gift, Shares }
import ./words { Word, has_no_repeats }

part proofs/rows

pub data Row {
  word: Word,
  scramble: Word,
  circles: List<Bool>,  // Whether each letter of the word is circled.
  is_review: Bool,
  has_hint: Bool = false,  // Whether the scramble's first letter was kept in place as a hint.
} where circles.size == word.size

// How many of the word's circles are around this letter.
spec fn times_circled(word: [Char], circles: [Bool], letter: Char) -> Int {
  range_list(0, circles.size).count(i => circles[i] and word.get(i) == letter)
}

pub spec fn total_circled(rows: [Row], letter: Char) -> Int {
  rows.sum(row => times_circled(row.word, row.circles, letter))
}

// Makes a row for each word that has a share.
pub fn rows_for(shares: Shares, first_review: Size, pairs: Pairs, edit rng: Rng) -> List<Row> {
  proved require first_review <= shares.words.size
  proved require has_no_repeats(shares.words) and every word in shares.words { can_scramble(word) }
  claim every letter: Char {
    total_circled(result, letter) == shares.letters().count_of(letter)
  }

  claim result.size <= shares.word_count()
  claim has_no_repeats(result.map(row => row.word))
  claim every row in result {
    shares.words.has(row.word)
      and row.circles.has(true)
      and is_permutation(row.scramble, row.word)
      and row.scramble != row.word
      and not row.has_hint
      and row.is_review == not shares.words[..first_review].has(row.word)
  }

  claim if any gift in shares.gifts { gift.giver < first_review } {
    any row in result { not row.is_review }
  }

  var rows = List<Row>()
  for i, word in shares.words {
    invariant every letter: Char {
      total_circled(rows, letter)
        == shares.gifts.count(gift => gift.letter == letter and gift.giver < i)
    }

    invariant rows.size <= range_list(0, i).count(earlier => shares.gives(earlier))
    invariant every row in rows { shares.words[..i].has(row.word) }
    invariant if any gift in shares.gifts { gift.giver < min(i, first_review) } {
      any row in rows { not row.is_review }
    }

    proof one_more_giver(shares.gifts, i)
    circles = circle(word, shares.of(i), edit rng)
    if circles.has(true) {
      rows.push(Row {
        word,
        scramble: scramble(word, pairs, edit rng),
        circles,
        is_review: i >= first_review,
      })
    }
  }

  rows
}

// Circles the letters of `share`. Where the word has spare copies of one, it chooses at random.
fn circle(word: [Char], share: [Char], edit rng: Rng) -> List<Bool> {
  proved require every letter: Char { share.count_of(letter) <= word.count_of(letter) }
  claim result.size == word.size and result.has(true) == not share.is_empty()
  claim every letter: Char {
    times_circled(word, result, letter) == share.count_of(letter)
  }

  claim never panics

  var circles = List.filled(word.size, false)
  for done, letter in share {
    invariant every c: Char { times_circled(word, circles, c) == share[..done].count_of(c) }

    var free = List<Size>()
    for i, own in word {
      invariant every at in free { at < i and word[at] == letter and not circles[at] }
      invariant free.size + times_circled(word, circles[..i], letter) == word[..i].count_of(letter)

      if own == letter and not circles[i] { free.push(i) }
    }

    prove share[..done].count_of(letter) < share.count_of(letter)
    at = rng.choice(free) else never
    spec before = circles
    circles[at] = true
    prove every c: Char {
      times_circled(word, circles, c) == times_circled(word, before, c) + Int(c == letter)
    } by {
      count_differs_at(
        range_list(0, word.size),
        at,
        i => circles[i] and word.get(i) == c,
        i => before[i] and word.get(i) == c,
      )
    }
  }

  circles
}

// Puts the rows in their order on the sheet. The spelling words are already in a random one.
pub fn arrange(edit rows: List<Row>, answer: [Char], edit rng: Rng) {
  proved require has_no_repeats(rows.map(row => row.word))
  claim is_permutation(rows, old rows) and has_no_repeats(rows.map(row => row.word))

  if rows.any(row => row.is_review) { rng.shuffle(edit rows) }
  prove has_no_repeats(rows.map(row => row.word))

  // The answer should take some unscrambling too.
  if circled(rows) == answer { rows.reverse() }
}

// Returns the circled letters in reading order.
pub fn circled(rows: [Row]) -> List<Char> {
  var letters = List<Char>()
  for row in rows {
    for i, letter in row.word {
      if row.circles[i] { letters.push(letter) }
    }
  }

  letters
}
