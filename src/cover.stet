// Finds a few words that have all of the answer's letters between them.
import ./words { Word }

// Returns the letters of `needed` that are left once `supply` has given all it can, with repeats.
pub fn lacking(needed: [Char], supply: [Char]) -> List<Char> {
  claim every letter: Char {
    result.count_of(letter) == max(needed.count_of(letter) - supply.count_of(letter), 0)
  }

  var left = copy needed
  for done, letter in supply {
    invariant every c: Char {
      left.count_of(c) == max(needed.count_of(c) - supply[..done].count_of(c), 0)
    }

    if left.find(letter) is some(at) { _ = left.remove(at) }
  }

  left
}

// How many of this letter the words at the indexes `chosen` have. A word counts once at most.
pub spec fn stock(words: [Word], chosen: [Size], letter: Char) -> Int {
  range_list(0, words.size).sum(i => if chosen.has(i) { words[i].count_of(letter) } else { 0 })
}

pub spec fn covers(words: [Word], chosen: [Size], answer: [Char]) -> Bool {
  every letter: Char { answer.count_of(letter) <= stock(words, chosen, letter) }
}

// A list has no more indexes than it has items.
pub proof fn few_indexes(chosen: [Size], count: Int) {
  claim range_list(0, count).count(i => any at in chosen { at == i }) <= chosen.size

  spec found = range_list(0, count).filter(i => any at in chosen { at == i })
  pigeonhole(found, i => i, chosen.map(at => Int(at)))
}

// What one word can give toward the letters that are still needed.
data Offer { word: Size, letters: List<Char> }

// These two are `stock` and `covers` for the offers that are left partway through the search.
spec fn offered(offers: [Offer], chosen: [Size], letter: Char) -> Int {
  offers.sum(offer => if chosen.has(offer.word) { offer.letters.count_of(letter) } else { 0 })
}

spec fn meets(offers: [Offer], chosen: [Size], needed: [Char]) -> Bool {
  every letter: Char { needed.count_of(letter) <= offered(offers, chosen, letter) }
}

// The search used up its steps before it knew whether there's a cover.
pub data OutOfSteps {}

// Returns the indexes of at most `max_words` words that supply the answer, or none if no such words
// exist. Between equally useful words, it prefers the earlier. Each dead end costs a step for each
// word that was still in the running, and it fails if that comes to more than `max_steps`.
pub fn find(words: [Word], answer: [Char], max_words: Int, max_steps: Int) -> List<Size>? {
  claim if succeeds and result is some(chosen) {
    chosen.size <= max(max_words, 0) and covers(words, chosen, answer)
  }

  var steps_left = max_steps
  offers = List.filled_by(words.size, word => Offer { word, letters: words[word] })
  prove every chosen: List<Size> {
    every letter: Char {
      offered(offers, chosen, letter) == stock(words, chosen, letter)
    }
  }

  search(offers, answer, max_words, edit steps_left)
}

// This is a set cover, so the search backtracks. It gives up on a branch only when that can't work.
fn search(earlier_offers: [Offer], needed: [Char], room: Int, edit steps_left: Int) -> List<Size>? {
  claim if succeeds and result is some(chosen) {
    chosen.size <= max(room, 0) and meets(earlier_offers, chosen, needed)
  }

  if needed.is_empty() { return List<Size>() }
  if room <= 0 { return none }

  var offers = useful(earlier_offers, needed)
  offers.sort_by(offer => -offer.letters.size)
  drop_too_small(edit offers, needed, room)
  if not lacking(needed, offers.flat_map(offer => offer.letters)).is_empty() { return none }

  // Some word has to give the scarcest letter, and there are the fewest ways to choose that one.
  scarcest = try needed.min_by(letter => offers.count(offer => offer.letters.has(letter)))
  loop {
    invariant is_within(offers, earlier_offers)

    tried = offers.remove(try offers.find_where(offer => offer.letters.has(scarcest)))
    if search(offers, lacking(needed, tried.letters), room - 1, edit steps_left) is some(others) {
      prove every letter: Char {
        offered(offers, others, letter) <= offered(offers, others + [tried.word], letter)
      }

      return others + [tried.word]
    }

    if steps_left <= offers.size { fail OutOfSteps {} }
    steps_left -= offers.size + 1

    // If this word is in no cover, neither is one that offers only some of the same letters.
    offers.retain(offer => not lacking(offer.letters, tried.letters).is_empty())
    drop_too_small(edit offers, needed, room)
  }
}

spec fn is_within(fewer: [Offer], more: [Offer]) -> Bool {
  every chosen: List<Size> {
    every letter: Char {
      offered(fewer, chosen, letter) <= offered(more, chosen, letter)
    }
  }
}

// Drops each offer that would fall short even beside the largest ones, which come first.
fn drop_too_small(edit offers: List<Offer>, needed: [Char], room: Int) {
  require room >= 1
  claim is_within(offers, old offers)

  from_others = offers.first_items(room - 1).sum(offer => offer.letters.size)
  offers.retain(offer => offer.letters.size + from_others >= needed.size)
}

// Cuts each offer down to the part that's needed, and leaves it out if no part is.
fn useful(offers: [Offer], needed: [Char]) -> List<Offer> {
  claim is_within(result, offers)

  var kept = List<Offer>()
  for done, offer in offers {
    invariant is_within(kept, offers[..done])

    letters = lacking(offer.letters, lacking(offer.letters, needed))
    if not letters.is_empty() { kept.push(Offer { word: offer.word, letters }) }
  }

  kept
}
