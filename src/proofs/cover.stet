// Why each branch that the search gives up on has no cover in it.
part of cover

spec fn picks(offers: [Offer], chosen: [Size]) -> Int {
  offers.count(offer => chosen.has(offer.word))
}

spec fn picked_size(offers: [Offer], chosen: [Size]) -> Int {
  offers.sum(offer => if chosen.has(offer.word) { offer.letters.size } else { 0 })
}

spec fn is_cover(offers: [Offer], chosen: [Size], needed: [Char], room: Room) -> Bool {
  picks(offers, chosen) <= room.words
    and reviews_in(chosen, room.first_review) <= room.review_words
    and meets(offers, chosen, needed)
}

spec fn reviews_among(offers: [Offer], first_review: Int) -> Int {
  offers.count(offer => offer.word >= first_review)
}

// `fewer` has no more offers than `more`, and no more review words.
spec fn has_no_more(fewer: [Offer], more: [Offer], room: Room) -> Bool {
  fewer.size <= more.size
    and reviews_among(fewer, room.first_review) <= reviews_among(more, room.first_review)
}

// There's room for every offer at once.
spec fn is_ample(room: Room, offers: [Offer]) -> Bool {
  offers.size <= room.words and reviews_among(offers, room.first_review) <= room.review_words
}

spec fn has_room_for_each(room: Room, offers: [Offer]) -> Bool {
  room.words >= 1 and every offer in offers {
    if offer.word >= room.first_review { room.review_words >= 1 }
  }
}

// Wherever `offer` would fit, `tried` would too, and would give as much.
spec fn is_lesser(offer: Offer, tried: Offer, room: Room) -> Bool {
  fits_in(offer.letters, tried.letters)
    and (offer.word >= room.first_review or tried.word < room.first_review)
}

spec fn has_cover(offers: [Offer], needed: [Char], room: Room) -> Bool {
  any chosen: List<Size> { is_cover(offers, chosen, needed, room) }
}

spec fn is_distinct(offers: [Offer]) -> Bool { offers.all_distinct(offer => offer.word) }

spec fn is_largest_first(offers: [Offer]) -> Bool {
  every j in 0..offers.size {
    every i in 0..j { offers[i].letters.size >= offers[j].letters.size }
  }
}

// No choice among `fewer` offers more than it does among `more`.
spec fn is_within(fewer: [Offer], more: [Offer]) -> Bool {
  every chosen: List<Size> {
    every letter: Char {
      offered(fewer, chosen, letter) <= offered(more, chosen, letter)
    }
  }
}

// No choice lost a letter that's needed, when `whole` was cut down.
spec fn gives_as_much(cut: [Offer], whole: [Offer], needed: [Char]) -> Bool {
  every chosen: List<Size> {
    picks(cut, chosen) <= picks(whole, chosen) and every letter: Char {
      offered(cut, chosen, letter) >= min(offered(whole, chosen, letter), needed.count_of(letter))
    }
  }
}

// Narrowing `more` to `fewer` made up no letters, and lost no cover.
spec fn has_same_covers(fewer: [Offer], more: [Offer], needed: [Char], room: Room) -> Bool {
  is_within(fewer, more) and every chosen: List<Size> {
    if is_cover(more, chosen, needed, room) { is_cover(fewer, chosen, needed, room) }
  }
}

proof fn one_more_word(offers: [Offer], at: Int, others: [Size]) {
  require 0 <= at < offers.size
  claim every letter: Char {
    offered(offers, others + [offers[at].word], letter)
      >= offered(offers.without(at), others, letter) + offers[at].letters.count_of(letter)
  }
}

proof fn needs_an_offer(offers: [Offer], needed: [Char], letter: Char, room: Room) {
  require needed.has(letter)
  claim if has_cover(offers, needed, room) {
    room.words >= 1 and any offer in offers { offer.letters.has(letter) }
  }
}

proof fn needs_all_letters(offers: [Offer], needed: [Char], room: Room) {
  claim if has_cover(offers, needed, room) {
    fits_in(needed, offers.flat_map(offer => offer.letters))
  }

  all_letters(offers)
}

proof fn no_longer_if_it_fits(letters: [Char], whole: [Char]) {
  require fits_in(letters, whole)
  claim letters.size <= whole.size

  if letters.size > 0 {
    last = letters[letters.size - 1]
    no_longer_if_it_fits(letters[..letters.size - 1], whole.without(whole.find(last) else 0))
  }
}

spec fn picked_letters(offers: [Offer], chosen: [Size]) -> [Char] {
  claim result.size == picked_size(offers, chosen)
  claim every letter: Char { result.count_of(letter) == offered(offers, chosen, letter) }

  last = offers.last() else return []
  earlier = picked_letters(offers[..offers.size - 1], chosen)
  if chosen.has(last.word) { earlier + last.letters } else { earlier }
}

// Of the first `count` offers, the chosen ones other than `at` have no more letters than as many of
// the largest.
proof fn largest_give_most(offers: [Offer], chosen: [Size], at: Int, count: Int) {
  require is_largest_first(offers), 0 <= at < offers.size, chosen.has(offers[at].word)
  require 0 <= count <= offers.size

  spec others = picks(offers[..count], chosen) - Int(at < count)
  claim 0 <= others <= count
    and picked_size(offers[..count], chosen)
        - (if at < count { offers[at].letters.size } else { 0 })
      <= offers[..others].sum(offer => offer.letters.size)

  if count > 0 { largest_give_most(offers, chosen, at, count - 1) }
}

// An offer in a cover has at least the letters that the largest others would leave needed.
proof fn picks_are_large_enough(offers: [Offer], chosen: [Size], needed: [Char], room: Room) {
  require is_largest_first(offers), room.words >= 1, is_cover(offers, chosen, needed, room)

  spec from_others = offers[..min(room.words - 1, offers.size)].sum(offer => offer.letters.size)
  claim every offer in offers {
    if chosen.has(offer.word) { offer.letters.size + from_others >= needed.size }
  }

  no_longer_if_it_fits(needed, picked_letters(offers, chosen))
  prove every at in 0..offers.size {
    if chosen.has(offers[at].word) { offers[at].letters.size + from_others >= needed.size }
  } by {
    largest_give_most(offers, chosen, at, offers.size)
  }
}

// Some of the offers have no more letters than as many of the largest.
proof fn no_more_than_largest(offers: [Offer], chosen: [Size], count: Int) {
  require is_largest_first(offers), 0 <= count <= offers.size
  claim picked_size(offers[..count], chosen)
    <= offers[..picks(offers[..count], chosen)].sum(offer => offer.letters.size)

  if count > 0 { no_more_than_largest(offers, chosen, count - 1) }
}

// Each chosen offer is a different one of the chosen words.
proof fn few_review_picks(reviews: [Offer], chosen: [Size], room: Room) {
  require is_distinct(reviews), every offer in reviews { offer.word >= room.first_review }
  claim picks(reviews, chosen) <= reviews_in(chosen, room.first_review)

  pigeonhole(
    reviews.filter(offer => chosen.has(offer.word)),
    offer => offer.word,
    chosen.filter(word => word >= room.first_review),
  )
}

// A review word in a cover leaves no more of `short` than the other review words can give.
proof fn reviews_give_enough(
  offers: [Offer],
  helpers: [Offer],
  chosen: List<Size>,
  needed: [Char],
  short: [Char],
  room: Room,
) {
  spec reviews = offers.filter(offer => offer.word >= room.first_review)
  spec spelling = offers.filter(offer => not (offer.word >= room.first_review))

  require is_distinct(offers), is_cover(offers, chosen, needed, room), room.review_words >= 1
  require is_largest_first(helpers), gives_as_much(helpers, reviews, short)
  require every letter: Char {
    short.count_of(letter) == max(
      needed.count_of(letter) - spelling.flat_map(offer => offer.letters).count_of(letter),
      0,
    )
  }

  spec from_others =
    helpers[..min(room.review_words - 1, helpers.size)].sum(offer => offer.letters.size)
  claim every offer in reviews {
    if chosen.has(offer.word) { lacking(short, offer.letters).size <= from_others }
  }

  all_letters(spelling)
  prove meets(reviews, chosen, short)
  few_review_picks(reviews, chosen, room)
  prove every at in 0..reviews.size {
    if chosen.has(reviews[at].word) { lacking(short, reviews[at].letters).size <= from_others }
  } by {
    others = chosen.filter(word => word != reviews[at].word)
    without_one(reviews, at, chosen, others, room)
    no_longer_if_it_fits(lacking(short, reviews[at].letters), picked_letters(helpers, others))
    no_more_than_largest(helpers, others, helpers.size)
  }
}

// If the rest can't finish what the offer at `at` starts, then no cover has that offer, or one that
// has only some of its letters.
proof fn dead_end(
  offers: [Offer],
  at: Int,
  chosen: List<Size>,
  needed: [Char],
  left: [Char],
  room: Room,
) {
  require is_distinct(offers), 0 <= at < offers.size, is_cover(offers, chosen, needed, room)
  require has_room_for_each(room, offers)
  require every letter: Char {
    left.count_of(letter) == max(needed.count_of(letter) - offers[at].letters.count_of(letter), 0)
  }

  require not has_cover(offers.without(at), left, room.after(offers[at].word))
  claim is_cover(offers.without(at), chosen, needed, room)
  claim every offer in offers.without(at) {
    if chosen.has(offer.word) { not is_lesser(offer, offers[at], room) }
  }

  rest = offers.without(at)

  // If the cover had the offer that was tried, its other offers would have finished the job.
  prove not chosen.has(offers[at].word) by {
    if chosen.has(offers[at].word) {
      others = chosen.filter(word => word != offers[at].word)
      without_one(offers, at, chosen, others, room)
      prove not is_cover(rest, others, left, room.after(offers[at].word))
    }
  }

  prove is_cover(rest, chosen, needed, room)

  // So would they if it had a lesser offer, since the tried one can stand in for that.
  prove every i in 0..rest.size {
    if chosen.has(rest[i].word) { not is_lesser(rest[i], offers[at], room) }
  } by {
    fewer = chosen.filter(word => word != rest[i].word)
    without_one(rest, i, chosen, fewer, room)
    prove not is_cover(rest, fewer, left, room.after(offers[at].word))
  }
}

// So the search loses no cover by dropping them all.
proof fn after_dead_end(
  offers: [Offer],
  at: Int,
  kept: [Offer],
  needed: [Char],
  left: [Char],
  room: Room,
) {
  require is_distinct(offers), is_largest_first(offers), 0 <= at < offers.size
  require has_room_for_each(room, offers)
  require every letter: Char {
    left.count_of(letter) == max(needed.count_of(letter) - offers[at].letters.count_of(letter), 0)
  }

  require not has_cover(offers.without(at), left, room.after(offers[at].word))
  require kept == offers.without(at).filter(offer => not is_lesser(offer, offers[at], room))
  claim is_distinct(kept) and is_largest_first(kept) and has_same_covers(kept, offers, needed, room)
  claim has_no_more(kept, offers, room)

  prove every chosen: List<Size> {
    if is_cover(offers, chosen, needed, room) { is_cover(kept, chosen, needed, room) }
  } by {
    dead_end(offers, at, chosen, needed, left, room)
  }
}

proof fn without_one(offers: [Offer], at: Int, chosen: [Size], fewer: [Size], room: Room) {
  require is_distinct(offers), 0 <= at < offers.size, chosen.has(offers[at].word)
  require fewer == chosen.filter(word => word != offers[at].word)
  claim picks(offers, fewer) == picks(offers, chosen) - 1
  claim reviews_in(fewer, room.first_review) + Int(offers[at].word >= room.first_review)
    <= reviews_in(chosen, room.first_review)
  claim every letter: Char {
    offered(offers, fewer, letter)
      == offered(offers, chosen, letter) - offers[at].letters.count_of(letter)
  }

  prove every i, offer in offers {
    fewer.has(offer.word) == (i != at and chosen.has(offer.word))
  }
}

proof fn all_letters(offers: [Offer]) {
  claim every letter: Char {
    offers.flat_map(offer => offer.letters).count_of(letter)
      == offers.sum(offer => offer.letters.count_of(letter))
  }

  if offers.size > 0 { all_letters(offers[..offers.size - 1]) }
}

// With room for every offer, whichever is tried first leads to a cover.
proof fn no_dead_end(offers: [Offer], at: Int, needed: [Char], left: [Char], room: Room) {
  require 0 <= at < offers.size, has_room_for_each(room, offers)
  require every letter: Char {
    left.count_of(letter) == max(needed.count_of(letter) - offers[at].letters.count_of(letter), 0)
  }

  claim if is_ample(room, offers) and has_cover(offers, needed, room) {
    has_cover(offers.without(at), left, room.after(offers[at].word))
  }

  needs_all_letters(offers, needed, room)
  choose_all(offers.without(at), left, room.after(offers[at].word))
}

proof fn choose_all(offers: List<Offer>, needed: [Char], room: Room) {
  claim if is_ample(room, offers) and fits_in(needed, offers.flat_map(offer => offer.letters)) {
    has_cover(offers, needed, room)
  }

  all_letters(offers)
  chosen = offers.map(offer => offer.word)

  // Choosing every offer gives every letter that's on offer.
  prove every letter: Char {
    offered(offers, chosen, letter) == offers.sum(offer => offer.letters.count_of(letter))
  }
}

// Returns where the chosen words are in the list.
spec fn indexes_of(choice: [Word], words: [Word]) -> [Size] {
  claim result.size <= choice.size
  claim every at in result { at < words.size and choice.has(words[at]) }

  last = choice.last() else return []
  earlier = indexes_of(choice[..choice.size - 1], words)
  if words.find(last) is some(at) and Size.of(at) is some(index) {
    earlier + [index]
  } else {
    earlier
  }
}

proof fn stock_of_choice(choice: [Word], words: List<Word>, letter: Char) {
  require has_no_repeats(choice), every word in choice { words.has(word) }
  claim stock(words, indexes_of(choice, words), letter) == total_of(choice, letter)

  if choice.last() is some(last) {
    stock_of_choice(choice[..choice.size - 1], words, letter)
    (earlier, chosen) = (indexes_of(choice[..choice.size - 1], words), indexes_of(choice, words))
    at = words.find(last) else 0
    prove not earlier.has(at)
    sum_differs_at(
      range_list(0, words.size),
      at,
      i => if chosen.has(i) { (words.get(i) else []).count_of(letter) } else { 0 },
      i => if earlier.has(i) { (words.get(i) else []).count_of(letter) } else { 0 },
    )
  }
}

proof fn reviews_of_choice(choice: [Word], words: List<Word>, first_review: Size) {
  require first_review <= words.size
  claim reviews_in(indexes_of(choice, words), first_review)
    <= choice.count(word => not words[..first_review].has(word))

  if choice.size > 0 {
    reviews_of_choice(choice[..choice.size - 1], words, first_review)
  }
}

spec fn solves(words: [Word], chosen: [Size], answer: [Char], room: Room) -> Bool {
  chosen.size <= room.words
    and reviews_in(chosen, room.first_review) <= room.review_words
    and covers(words, chosen, answer)
}

// The search chooses indexes, and its callers' claims are about choosing words.
proof fn chosen_by_index(words: List<Word>, answer: [Char], room: Room) {
  require room.first_review <= words.size

  spec spelling = words[..room.first_review]
  claim needs_reviews(words, spelling, answer, room.words, room.review_words + 1)
    or any chosen: List<Size> { solves(words, chosen, answer, room) }

  prove every choice: List<Word> {
    if is_choice(choice, words, answer, room.words)
        and choice.count(word => not spelling.has(word)) <= room.review_words {
      any chosen: List<Size> { solves(words, chosen, answer, room) }
    }
  } by {
    prove every letter: Char {
      stock(words, indexes_of(choice, words), letter) == total_of(choice, letter)
    } by {
      stock_of_choice(choice, words, letter)
    }

    reviews_of_choice(choice, words, room.first_review)
  }
}

// Returns the chosen words among the first `count`.
spec fn words_at(words: [Word], chosen: [Size], count: Int) -> [Word] {
  require 0 <= count <= words.size, has_no_repeats(words)
  claim result.size == range_list(0, count).count(i => any at in chosen { at == i })
  claim has_no_repeats(result) and every word in result { words[..count].has(word) }
  claim every letter: Char {
    total_of(result, letter) == stock(words[..count], chosen, letter)
  }

  if count == 0 { return [] }
  earlier = words_at(words, chosen, count - 1)
  if any at in chosen { at == count - 1 } { earlier + [words[count - 1]] } else { earlier }
}

// The words at a cover's indexes are a choice.
pub proof fn chosen_by_word(words: [Word], chosen: [Size], answer: [Char], max_words: Int) {
  require has_no_repeats(words), covers(words, chosen, answer), chosen.size <= max_words
  claim can_supply(words, answer, max_words)

  few_indexes(chosen, words.size)
  prove is_choice(words_at(words, chosen, words.size), words, answer, max_words)
}
