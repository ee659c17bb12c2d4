// Finds a few words that have all of the answer's letters between them.
import ./words { Word }

// Returns the letters of `needed` that are left once `supply` has given all it can, with repeats.
pub fn lacking(needed: [Char], supply: [Char]) -> List<Char> {
  var left = copy needed
  for letter in supply {
    if left.find(letter) is some(at) { _ = left.remove(at) }
  }

  left
}

// What one word can give toward the letters that are still needed.
data Offer { word: Size, letters: List<Char> }

// The search used up its steps before it knew whether there's a cover.
pub data OutOfSteps {}

// Returns the indexes of at most `max_words` words that supply the answer, or none if no such words
// exist. Between equally useful words, it prefers the earlier. Each dead end costs a step for each
// word that was still in the running, and it fails if that comes to more than `max_steps`.
pub fn find(words: [Word], answer: [Char], max_words: Int, max_steps: Int) -> List<Size>? {
  var steps_left = max_steps
  search(
    List.filled_by(words.size, word => Offer { word, letters: words[word] }),
    answer,
    max_words,
    edit steps_left,
  )
}

// This is a set cover, so the search backtracks. It gives up on a branch only when that can't work.
fn search(earlier_offers: [Offer], needed: [Char], room: Int, edit steps_left: Int) -> List<Size>? {
  if needed.is_empty() { return List<Size>() }
  if room <= 0 { return none }

  var offers = earlier_offers.filter_map(offer => offer.toward(needed))
  offers.sort_by(offer => -offer.letters.size)
  drop_too_small(edit offers, needed, room)
  if not lacking(needed, offers.flat_map(offer => offer.letters)).is_empty() { return none }

  // Some word has to give the scarcest letter, and there are the fewest ways to choose that one.
  scarcest = try needed.min_by(letter => offers.count(offer => offer.letters.has(letter)))
  loop {
    tried = offers.remove(try offers.find_where(offer => offer.letters.has(scarcest)))
    if search(offers, lacking(needed, tried.letters), room - 1, edit steps_left) is some(others) {
      return others + [tried.word]
    }

    if steps_left <= offers.size { fail OutOfSteps {} }
    steps_left -= offers.size + 1

    // If this word is in no cover, neither is one that offers only some of the same letters.
    offers.retain(offer => not lacking(offer.letters, tried.letters).is_empty())
    drop_too_small(edit offers, needed, room)
  }
}

// Drops each offer that would fall short even beside the largest ones, which come first.
fn drop_too_small(edit offers: List<Offer>, needed: [Char], room: Int) {
  from_others = offers.first_items(room - 1).sum(offer => offer.letters.size)
  offers.retain(offer => offer.letters.size + from_others >= needed.size)
}

// Returns the part of this offer that's needed, or none if no part is.
fn Offer.toward(self, needed: [Char]) -> Offer? {
  letters = lacking(@letters, lacking(@letters, needed))
  if letters.is_empty() { none } else { Offer { word: @word, letters } }
}
