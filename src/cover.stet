// Finds a few words that have all of the answer's letters between them.
import random
import ./words { Word, has_no_repeats, total_of }

part proofs/cover

// `whole` has each of these letters at least as often.
pub spec fn fits_in(letters: [Char], whole: [Char]) -> Bool {
  every letter: Char { letters.count_of(letter) <= whole.count_of(letter) }
}

// Returns the letters of `needed` that are left once `supply` has given all it can, with repeats.
pub fn lacking(needed: [Char], supply: [Char]) -> List<Char> {
  claim every letter: Char {
    result.count_of(letter) == max(needed.count_of(letter) - supply.count_of(letter), 0)
  }

  claim result.is_empty() == fits_in(needed, supply)

  var left = copy needed
  for letter in supply {
    if left.find(letter) is some(at) { _ = left.remove(at) }
  }

  prove if left.size > 0 { left.count_of(left[0]) > 0 }
  left
}

// How many of this letter the words at the indexes `chosen` have. A word counts once at most.
pub spec fn stock(words: [Word], chosen: [Size], letter: Char) -> Int {
  range_list(0, words.size).sum(i => if chosen.has(i) { words[i].count_of(letter) } else { 0 })
}

pub spec fn covers(words: [Word], chosen: [Size], answer: [Char]) -> Bool {
  every letter: Char { answer.count_of(letter) <= stock(words, chosen, letter) }
}

// How many words a cover may have, and how many of those may be review words. The spelling words
// come first in the list, and the review words begin at the index `first_review`.
pub data Room { words: Int, review_words: Size, first_review: Size }

fn Room.is_review(self, word: Size) -> Bool { word >= @first_review }

// The room that's left once this word is chosen.
fn Room.after(self, word: Size) -> Room {
  require @words >= 1, @review_words >= Int(@is_review(word))

  Room { ..self, words: @words - 1, review_words: @review_words - Int(@is_review(word)) }
}

pub spec fn reviews_in(chosen: [Size], first_review: Int) -> Int {
  chosen.count(word => word >= first_review)
}

// These are at most `max_words` different words from the list, with all the answer's letters.
pub spec fn is_choice(choice: [Word], words: [Word], answer: [Char], max_words: Int) -> Bool {
  choice.size <= max_words
    and has_no_repeats(choice)
    and (every word in choice { words.has(word) })
    and every letter: Char { answer.count_of(letter) <= total_of(choice, letter) }
}

pub spec fn can_supply(words: [Word], answer: [Char], max_words: Int) -> Bool {
  any choice: List<Word> { is_choice(choice, words, answer, max_words) }
}

// Every choice has at least `count` words that aren't among the `spelling` words.
pub spec fn needs_reviews(
  words: [Word],
  spelling: [Word],
  answer: [Char],
  max_words: Int,
  count: Int,
) -> Bool {
  every choice: List<Word> {
    if is_choice(choice, words, answer, max_words) {
      choice.count(word => not spelling.has(word)) >= count
    }
  }
}

// No choice has more review words than there are, so there's none that has to.
pub proof fn no_choice_at_all(
  words: List<Word>,
  first_review: Size,
  answer: [Char],
  max_words: Int,
) {
  require first_review <= words.size
  claim if needs_reviews(
    words,
    words[..first_review],
    answer,
    max_words,
    words.size - first_review + 1,
  ) {
    not can_supply(words, answer, max_words)
  }

  prove every choice: List<Word> {
    if is_choice(choice, words, answer, max_words) {
      choice.count(word => not words[..first_review].has(word)) <= words.size - first_review
    }
  } by {
    pigeonhole(
      choice.filter(word => not words[..first_review].has(word)),
      word => word,
      words[first_review..],
    )
  }
}

// A list has no more indexes than it has items.
pub proof fn few_indexes(chosen: [Size], count: Int) {
  claim range_list(0, count).count(i => any at in chosen { at == i }) <= chosen.size

  spec found = range_list(0, count).filter(i => any at in chosen { at == i })
  pigeonhole(found, i => i, chosen.map(at => Int(at)))
}

// What one word can give toward the letters that are still needed.
data Offer { word: Size, letters: List<Char> }

// These two are `stock` and `covers` for the offers that are left partway through the search.
spec fn offered(offers: [Offer], chosen: [Size], letter: Char) -> Int {
  offers.sum(offer => if chosen.has(offer.word) { offer.letters.count_of(letter) } else { 0 })
}

spec fn meets(offers: [Offer], chosen: [Size], needed: [Char]) -> Bool {
  every letter: Char { needed.count_of(letter) <= offered(offers, chosen, letter) }
}

// Which word is tried first. The most useful one finds a cover soonest, but a random one gives
// every cover a chance.
pub type Preference = most_useful | at_random(seed: Int)

// The search used up its steps before it knew whether there's a cover.
pub data OutOfSteps {}

// Returns the indexes of words that supply the answer and fit in the room, or none if no such words
// exist. Between equally useful words, it prefers the earlier. Each dead end costs a step for each
// word that was still in the running, and it fails if that comes to more than `steps_left`.
pub fn find(
  words: [Word],
  answer: [Char],
  room: Room,
  edit steps_left: Int,
  preference: Preference = :most_useful,
) -> List<Size>? {
  require room.first_review <= words.size
  claim if succeeds and result is some(chosen) {
    chosen.size <= max(room.words, 0)
      and reviews_in(chosen, room.first_review) <= room.review_words
      and covers(words, chosen, answer)
  }

  claim if succeeds and result is none {
    needs_reviews(words, words[..room.first_review], answer, room.words, room.review_words + 1)
  }

  claim if room.words >= words.size and room.first_review + room.review_words >= words.size {
    succeeds
  }

  claim terminates

  var offers = List<Offer>()
  for word, letters in words {
    invariant offers.size == word
      and every i, offer in offers { offer.word == i and offer.letters == words[i] }
    invariant reviews_among(offers, room.first_review) == max(word - room.first_review, 0)

    offers.push(Offer { word, letters })
  }

  prove every chosen: List<Size> { picks(offers, chosen) <= chosen.size } by {
    few_indexes(chosen, words.size)
  }

  proof chosen_by_index(words, answer, room)
  search(offers, answer, room, edit steps_left, preference)
}

// This is a set cover, so the search backtracks. It gives up on a branch only when that can't work.
fn search(
  earlier_offers: [Offer],
  needed: [Char],
  room: Room,
  edit steps_left: Int,
  preference: Preference,
) -> List<Size>? {
  proved require is_distinct(earlier_offers)
  claim if succeeds and result is some(chosen) {
    chosen.size <= max(room.words, 0)
      and reviews_in(chosen, room.first_review) <= room.review_words
      and meets(earlier_offers, chosen, needed)
  }

  claim if succeeds and result is none { not has_cover(earlier_offers, needed, room) }
  claim if is_ample(room, earlier_offers) { succeeds }

  if needed.is_empty() { return List<Size>() }
  if room.words <= 0 { return none }

  var offers = useful(earlier_offers, needed)
  drop_weak_reviews(edit offers, needed, room)
  offers.sort_by(offer => -offer.letters.size)
  prove has_same_covers(offers, earlier_offers, needed, room)
  drop_too_small(edit offers, needed, room)
  proof needs_all_letters(offers, needed, room)
  if not lacking(needed, offers.flat_map(offer => offer.letters)).is_empty() { return none }

  proof choose_all(offers, needed, room)

  // Some word has to give the scarcest letter, and there are the fewest ways to choose that one.
  scarcest = try needed.min_by(letter => offers.count(offer => offer.letters.has(letter)))
  loop {
    invariant has_same_covers(offers, earlier_offers, needed, room)
    invariant is_distinct(offers)
      and is_largest_first(offers)
      and has_no_more(offers, earlier_offers, room)
      and has_room_for_each(room, offers)
    invariant if is_ample(room, earlier_offers) { has_cover(offers, needed, room) }

    proof needs_an_offer(offers, needed, scarcest, room)
    spec before = offers
    at = try next_to_try(offers, scarcest, preference)
    tried = offers.remove(at)
    left = lacking(needed, tried.letters)
    if search(offers, left, room.after(tried.word), edit steps_left, preference) is some(others) {
      proof one_more_word(before, at, others)
      return others + [tried.word]
    }

    proof no_dead_end(before, at, needed, left, room)
    if steps_left <= offers.size { fail OutOfSteps {} }
    steps_left -= offers.size + 1

    // If this word is in no cover, neither is one that offers only some of the same letters.
    drop_lesser(edit offers, tried, room)
    proof after_dead_end(before, at, offers, needed, left, room)
    drop_too_small(edit offers, needed, room)
  }
}

// Returns the position of an offer that has this letter. The largest offers come first.
fn next_to_try(offers: [Offer], letter: Char, preference: Preference) -> Size? {
  claim if result is some(at) { at < offers.size }
  claim (result is none) == every offer in offers { not offer.letters.has(letter) }

  match preference {
    :most_useful => offers.find_where(offer => offer.letters.has(letter))
    :at_random(seed) => {
      // Each choice on the way to a cover has fewer offers, so each gets a draw of its own.
      var rng = random.new(seed ^ offers.size)
      rng.choice(List.filled_by(offers.size, at => at).filter(at => offers[at].letters.has(letter)))
    }
  }
}

// Drops each offer that has no letter beyond those of `tried`. But a spelling word may fit where a
// review word didn't.
fn drop_lesser(edit offers: List<Offer>, tried: Offer, room: Room) {
  claim offers == (old offers).filter(offer => not is_lesser(offer, tried, room))

  offers.retain(offer => {
    (room.is_review(tried.word) and not room.is_review(offer.word))
      or not lacking(offer.letters, tried.letters).is_empty()
  })
}

// Drops each offer that would fall short even beside the largest ones, which come first.
fn drop_too_small(edit offers: List<Offer>, needed: [Char], room: Room) {
  require room.words >= 1
  proved require is_distinct(offers) and is_largest_first(offers)
  claim is_distinct(offers) and is_largest_first(offers) and has_no_more(offers, old offers, room)
  claim every offer in offers { (old offers).has(offer) }
  claim has_same_covers(offers, old offers, needed, room)

  from_others = offers.first_items(room.words - 1).sum(offer => i128(offer.letters.size))
  offers.retain(offer => offer.letters.size + from_others >= needed.size)
  prove every chosen: List<Size> {
    if is_cover(old offers, chosen, needed, room) { is_cover(offers, chosen, needed, room) }
  } by {
    picks_are_large_enough(old offers, chosen, needed, room)
  }
}

// The review words have to give what the spelling words can't. This drops each one that would fall
// short of that, even beside those that give the most of it.
fn drop_weak_reviews(edit offers: List<Offer>, needed: [Char], room: Room) {
  require room.words >= 1
  proved require is_distinct(offers)
  claim is_distinct(offers)
  claim has_same_covers(offers, old offers, needed, room)
  claim has_no_more(offers, old offers, room) and has_room_for_each(room, offers)

  reviews = offers.filter(offer => room.is_review(offer.word))
  if reviews.is_empty() { return }

  spelling = offers.filter(offer => not room.is_review(offer.word))
  if room.review_words == 0 {
    offers = spelling
    return
  }

  short = lacking(needed, spelling.flat_map(offer => offer.letters))
  helpers = useful(reviews, short).sorted_by(offer => -offer.letters.size)
  from_others = helpers.first_items(room.review_words - 1).sum(offer => i128(offer.letters.size))
  offers.retain(offer => {
    not room.is_review(offer.word) or lacking(short, offer.letters).size <= from_others
  })

  prove every chosen: List<Size> {
    if is_cover(old offers, chosen, needed, room) { is_cover(offers, chosen, needed, room) }
  } by {
    reviews_give_enough(old offers, helpers, chosen, needed, short, room)
  }
}

// Cuts each offer down to the part that's needed, and leaves it out if no part is.
fn useful(offers: [Offer], needed: [Char]) -> List<Offer> {
  proved require is_distinct(offers)
  claim result.size <= offers.size
  claim every first: Size { reviews_among(result, first) <= reviews_among(offers, first) }
  claim is_distinct(result) and is_within(result, offers) and gives_as_much(result, offers, needed)

  var kept = List<Offer>()
  for done, offer in offers {
    invariant is_within(kept, offers[..done]) and gives_as_much(kept, offers[..done], needed)
    invariant every first: Size {
      reviews_among(kept, first) <= reviews_among(offers[..done], first)
    }

    invariant is_distinct(kept) and every cut in kept {
      any i in 0..done { offers[i].word == cut.word }
    }

    letters = lacking(offer.letters, lacking(offer.letters, needed))
    if not letters.is_empty() { kept.push(Offer { word: offer.word, letters }) }
  }

  kept
}
