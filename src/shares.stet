// Decides which word supplies each letter of the answer.
import ./cover { covers, stock }
import ./words { Word }

// One letter of the answer, and the index of the word that supplies it.
pub data Gift { letter: Char, giver: Size }

pub type Shares {
  pub readonly words: [Word],
  pub readonly gifts: List<Gift>,  // These are in the answer's order.
}
  claim every gift in @gifts { gift.giver < @words.size }
  // No word gives a letter more often than it has it.
  claim every giver, word in @words {
    every letter: Char {
      @gifts.count_of(Gift { letter, giver }) <= word.count_of(letter)
    }
  }

pub spec fn Shares.letters(self) -> [Char] { @gifts.map(gift => gift.letter) }

pub spec fn Shares.gives(self, word: Int) -> Bool {
  any gift in @gifts { gift.giver == word }
}

// How many words supply a letter.
pub spec fn Shares.word_count(self) -> Int {
  range_list(0, @words.size).count(word => @gives(word))
}

// No more words supply a letter than are in a list that has them all.
proof fn counted_in(shares: Shares, members: [Size]) {
  require every gift in shares.gifts { members.has(gift.giver) }
  claim shares.word_count() <= members.size

  cover.few_indexes(members, shares.words.size)
}

// Shares the answer among the words at the indexes `starters`.
pub fn Shares.new(words: [Word], answer: [Char], starters: [Size]) -> Shares {
  from words
  proved require covers(words, starters, answer)
  claim result.words == words and result.letters() == answer
  claim result.word_count() <= starters.size
  claim every gift in result.gifts { starters.has(gift.giver) }

  // The first starter gives a letter, if it has any to give.
  claim if starters.first() is some(first) and first < words.size {
    if any letter in answer { words[first].has(letter) } { result.gives(first) }
  }

  claim never panics

  var shares = Shares { words, gifts: [] }
  for done, letter in answer {
    invariant shares.words == words and shares.letters() == answer[..done]
    invariant if starters.first() is some(first) and first < words.size {
      if any given in answer[..done] { words[first].has(given) } { shares.gives(first) }
    }

    proof one_has_spare(shares, starters, letter)
    giver = starters.first_where(word => shares.has_spare(word, letter)) else never
    shares.gifts.push(Gift { letter, giver })
  }

  proof counted_in(shares, starters)
  shares
}

// While the starters have more of a letter than has been given, one of them can still give it.
proof fn one_has_spare(shares: Shares, starters: [Size], letter: Char) {
  require shares.letters().count_of(letter) < stock(shares.words, starters, letter)
  claim any word in starters { word < shares.words.size and shares.can_give(word, letter) }

  given_by_first(shares.gifts, letter, shares.words.size)
}

proof fn given_by_first(gifts: [Gift], letter: Char, count: Size) {
  claim range_list(0, count).sum(giver => gifts.count_of(Gift { letter, giver }))
    == gifts.count(gift => gift.letter == letter and gift.giver < count)

  if count > 0 { given_by_first(gifts, letter, count - 1) }
}

// Returns the letters that this word supplies.
pub fn Shares.of(self, word: Size) -> List<Char> {
  claim every letter: Char {
    result.count_of(letter) == @gifts.count_of(Gift { letter, giver: word })
  }

  claim result.is_empty() == not @gives(word)

  @gifts.filter(gift => gift.giver == word).map(gift => gift.letter)
}

// Returns the indexes of the words that supply any letter.
fn Shares.contributors(self) -> List<Size> {
  claim result.size == @word_count() and every gift in @gifts { result.has(gift.giver) }
  claim every word in result { @gives(word) }

  var found = List<Size>()
  for word in 0..@words.size {
    invariant found.size == range_list(0, word).count(earlier => @gives(earlier))
    invariant every gift in @gifts { gift.giver >= word or found.has(gift.giver) }

    if @size_of(word) > 0 { found.push(word) }
  }

  found
}

// Brings in more words, earliest first, until there are `max_words` or no more can have a letter.
// It brings in none from the index `first_review` on. Then it evens out their shares as far as
// their letters allow.
pub fn Shares.spread(edit self, max_words: Int, first_review: Size) {
  require first_review <= @words.size
  claim @words == old @words and @letters() == (old self).letters()
  claim @word_count() <= max((old self).word_count(), max_words)
  claim every gift in old @gifts { @gives(gift.giver) }
  claim every gift in @gifts { gift.giver < first_review or (old self).gives(gift.giver) }
  claim never panics

  var members = @contributors()
  spec most = max(@word_count(), max_words)
  for word in 0..first_review {
    invariant members.size <= most and every gift in @gifts { members.has(gift.giver) }
    invariant every member in members { member < first_review or (old self).gives(member) }

    if members.size >= min(max_words, @gifts.size) { break }
    if @size_of(word) == 0 and @gain_letter(word) { members.push(word) }
  }

  // This ends, since each move lowers the sum of the squares of the shares.
  members.sort()
  loop {
    var has_moved = false
    for word in members {
      if @gain_letter(word) { has_moved = true }
    }

    if not has_moved { break }
  }

  proof counted_in(self, members)
}

fn Shares.size_of(self, word: Size) -> Int { @gifts.count(gift => gift.giver == word) }

spec fn Shares.can_give(self, word: Size, letter: Char) -> Bool {
  word < @words.size
    and @gifts.count_of(Gift { letter, giver: word }) < @words[word].count_of(letter)
}

fn Shares.has_spare(self, word: Size, letter: Char) -> Bool {
  claim result == @can_give(word, letter)

  copies = (@words.get(word) else return false).count(own => own == letter)
  copies > 0 and copies > @gifts.count(gift => gift == Gift { letter, giver: word })
}

// A step in a chain of trades, in which `taker` takes over the gift at index `slot`. In return it
// gives up the gift of the trade at index `repaid_by`, unless it's the word that began the chain.
data Trade { slot: Size, taker: Size, repaid_by: Size? }

// Moves one letter to `word` from a word that has at least two more, and returns false if it can't.
// The letter may come by a chain of trades, in which each word on the way loses one letter and
// gains another.
fn Shares.gain_letter(edit self, word: Size) -> Bool {
  claim @words == old @words and @letters() == (old self).letters()
  claim every gift in @gifts {
    (result and gift.giver == word) or any was in old @gifts { was.giver == gift.giver }
  }

  claim every gift in old @gifts { @gives(gift.giver) }
  claim never panics

  trades = @trades_for(word) else return false
  var step: Size? = trades.size - 1
  while step is some(at) {
    invariant if step is some(last) {
      last < trades.size
        and every i in 0..=last { @can_give(trades[i].taker, @gifts[trades[i].slot].letter) }
    }

    // Each word that loses a letter has another, which it may have just gained.
    invariant is_repaid(trades, old @gifts) and every gift in old @gifts { @gives(gift.giver) }
    invariant if step is some(last) {
      has_another(@gifts, trades[last].slot)
        and every i in 0..=last { @gifts[trades[i].slot] == (old @gifts)[trades[i].slot] }
    }

    @gifts[trades[at].slot].giver = trades[at].taker
    step = trades[at].repaid_by
  }

  true
}

// The trade is one that its taker has a spare letter for.
spec fn Shares.allows(self, trade: Trade, word: Size) -> Bool {
  trade.slot < @gifts.size
    and @can_give(trade.taker, @gifts[trade.slot].letter)
    and (trade.taker == word or any gift in @gifts { gift.giver == trade.taker })
}

// No chain trades the same letter twice, so a taker's spare letter is still there at its turn.
spec fn is_chained(trades: [Trade], gifts: [Gift]) -> Bool {
  every i, trade in trades {
    if trade.repaid_by is some(earlier) {
      earlier < i and every j in 0..=earlier {
        gifts.get(trades[j].slot)?.letter != gifts.get(trade.slot)?.letter
      }
    }
  }
}

// Each taker repays with a gift of its own.
spec fn is_repaid(trades: [Trade], gifts: [Gift]) -> Bool {
  every trade in trades {
    if trade.repaid_by is some(earlier) {
      earlier < trades.size and gifts.get(trades[earlier].slot)?.giver == trade.taker
    }
  }
}

// The word that gives the gift at `slot` gives another too.
spec fn has_another(gifts: [Gift], slot: Int) -> Bool {
  0 <= slot < gifts.size
    and any other in 0..gifts.size { other != slot and gifts[other].giver == gifts[slot].giver }
}

// Returns trades whose last one takes a letter from a word that has at least two more than `word`.
// Its chain is the augmenting path of bipartite matching, found breadth first.
fn Shares.trades_for(self, word: Size) -> List<Trade>? {
  claim if result is some(trades) {
    not trades.is_empty()
      and is_chained(trades, @gifts)
      and is_repaid(trades, @gifts)
      and has_another(@gifts, trades[trades.size - 1].slot)
      and every trade in trades { @allows(trade, word) }
  }

  claim never panics

  wealthy = @size_of(word) + 2
  var trades = List<Trade>(), taker = word, repaid_by: Size? = none, next: Size = 0
  var reached = List<Char>()
  loop {
    invariant is_chained(trades, @gifts) and every trade in trades { @allows(trade, word) }
    invariant next <= trades.size and (if repaid_by is some(earlier) { earlier < trades.size })
    invariant taker == word or any gift in @gifts { gift.giver == taker }
    invariant is_repaid(trades, @gifts)

    // A taker is offered every copy of a letter, unless an earlier taker was.
    known = reached.size
    spec before = trades.size
    for slot, gift in @gifts {
      invariant if repaid_by is some(earlier) { @gifts[trades[earlier].slot].giver == taker }
      invariant every j in 0..before { reached[..known].has(@gifts[trades[j].slot].letter) }

      if not reached[..known].has(gift.letter) and @has_spare(taker, gift.letter) {
        reached.push_unique(gift.letter)
        trades.push(Trade { slot, taker, repaid_by })
      }
    }

    if next == trades.size { return none }
    taker = @gifts[trades[next].slot].giver
    if @size_of(taker) >= wealthy { break }
    repaid_by = next
    next += 1
  }

  trades.truncate(next + 1)
  trades
}
