// Decides which word supplies each letter of the answer.
import ./words { Word }

pub type Shares {
  words: [Word],
  answer: [Char],
  givers: List<Size>,  // For each letter of the answer, the index of the word that supplies it.
}

// Shares the answer among the words at the indexes `starters`, which must have all its letters.
pub fn Shares.new(words: [Word], answer: [Char], starters: [Size]) -> Shares {
  from words, answer

  var shares = Shares { words, answer, givers: [] }
  for letter in answer {
    giver = starters.first_where(word => shares.has_spare(word, letter))
    shares.givers.push(giver else panic("the starters have all the answer's letters"))
  }

  shares
}

// Returns the letters that this word supplies.
pub fn Shares.of(self, word: Size) -> List<Char> {
  var letters = List<Char>()
  for slot, giver in @givers {
    if giver == word { letters.push(@answer[slot]) }
  }

  letters
}

// Returns the indexes of the words that supply any letter, in order.
pub fn Shares.contributors(self) -> List<Size> { Set.of(@givers).keys().sorted() }

// Brings in more words, earliest first, until there are `max_words` or no more can have a letter.
// Then it evens out their shares as far as their letters allow.
pub fn Shares.spread(edit self, max_words: Int) {
  var count = @contributors().size
  for word in 0..@words.size {
    if count >= min(max_words, @answer.size) { break }
    if @size_of(word) == 0 and @gain_letter(word) { count += 1 }
  }

  // This ends, since each move lowers the sum of the squares of the shares.
  contributors = @contributors()
  loop {
    var has_moved = false
    for word in contributors {
      if @gain_letter(word) { has_moved = true }
    }

    if not has_moved { return }
  }
}

fn Shares.size_of(self, word: Size) -> Int { @givers.count(giver => giver == word) }

fn Shares.has_spare(self, word: Size, letter: Char) -> Bool {
  copies = @words[word].count(own => own == letter)
  copies > 0 and copies > @of(word).count(given => given == letter)
}

// A step in a chain of trades. The word that has `slot` passes it to the word of the trade at index
// `taker`, or to the word that began the chain if that's none.
data Trade { slot: Size, taker: Size? }

// Moves one letter to `word` from a word that has at least two more, and returns false if it can't.
// The letter may come by a chain of trades, in which each word on the way loses one letter and
// gains another. This is the augmenting path of bipartite matching, found breadth first.
fn Shares.gain_letter(edit self, word: Size) -> Bool {
  wealthy = @size_of(word) + 2
  var trades = List<Trade>(), is_reached = List.filled(@answer.size, false)
  var taker: Size? = none, next = 0
  loop {
    taking_word = @word_of(trades, taker) else word
    for slot, letter in @answer {
      if not is_reached[slot] and @has_spare(taking_word, letter) {
        is_reached[slot] = true
        trades.push(Trade { slot, taker })
      }
    }

    if next == trades.size { return false }
    if @size_of(@givers[trades[next].slot]) >= wealthy { break }
    taker = next
    next += 1
  }

  var step: Size? = next
  while step is some(at) {
    step = trades[at].taker
    @givers[trades[at].slot] = @word_of(trades, step) else word
  }

  true
}

fn Shares.word_of(self, trades: [Trade], index: Size?) -> Size? { @givers[trades[try index].slot] }
