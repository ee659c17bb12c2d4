import random
import ./cells { letters_of }
import ./helpers { WordShape, has_all, read_words }
import ./words { spell }

fn found(list: Str, answer: Str, max_words: Size, max_steps: Int = 1000) -> List<Size>? {
  found_among(list, "", answer, max_words, 0, max_steps)
}

fn found_among(
  spelling: Str,
  review: Str,
  answer: Str,
  max_words: Size,
  max_review: Size,
  max_steps: Int = 1000,
) -> List<Size>? {
  candidates = read_words("{spelling} {review}")
  room = Room { words: max_words, review_words: max_review, first_review: spelling.words().count() }
  var steps_left = max_steps
  (try find(candidates, letters_of(answer), room, edit steps_left)).sorted()
}

// For ABCDEF in two words, the search begins with the first of these, which is in no cover.
const trap = "abde abc def cd fe"

test "repeated letters are lacking as often as they're missed" {
  expect spell(lacking(letters_of("banana"), letters_of("cab"))) == "NANA"
}

test "it passes over the most useful word when that leads nowhere" {
  expect found("abde abc def cx fx", "abcdef", 2) == [1, 2]
  expect found("abde abc def cx fx", "abcdef", 1) is none
}

test "a short word is kept if the longest others just make up for it" {
  expect found("g abc def ab", "abcdefg", 3) == [0, 1, 2]
  expect found("g abc def ab", "abcdefg", 2) is none
}

test "it gives up at a dead end that it has no steps for, and nowhere else" {
  expect found("abde abc def cx fx", "abcdef", 3, max_steps: 0) == [0, 1, 2]
  expect found(trap, "abcdef", 2, max_steps: 4) fails OutOfSteps {}
  expect found(trap, "abcdef", 2, max_steps: 5) == [1, 2]
}

test "a word is used only once" {
  expect found("ab", "aa", 5) is none
  expect found("ab ac", "aa", 5) == [0, 1]
}

test "review words count toward both limits" {
  expect found_among("ab cx dx", "cd", "abcd", 3, 0) == [0, 1, 2]
  expect found_among("ab cx dx", "cd", "abcd", 2, 0) is none
  expect found_among("ab cx dx", "cd", "abcd", 2, 1) == [0, 3]
  expect found_among("ab cx dx", "cd", "abcd", 1, 1) is none
}

test "a spelling word is still tried after a review word with its letters has failed" {
  expect found_among("ab cx dx ex fx", "abc cdef", "abcdef", 3, 1) == [0, 6]
}

test "it takes no steps to see that so few review words can't give what's missing" {
  expect found_among("abc bcd", "abcx abcy bcdx bcdy", "abcdxy", 9, 1, max_steps: 0) is none
}

test "it finds a cover exactly when some set of words is one" (seed: u32) {
  var rng = random.new(seed)
  candidates = WordShape { alphabet: "ABCDEF", max_size: 5 }.words(8, edit rng)
  answer = WordShape { alphabet: "ABCDEF", max_size: 10 }.word(edit rng)
  max_words = rng.below(6)
  (first_review, max_review) = (each(8, rng.below(8)), rng.below(4))

  var exists = false
  for bits in 0..256 {
    subset = List.filled_by(8, i => i).filter(i => ((bits >> i) & 1) == 1)
    fits = subset.size <= max_words and subset.count(i => i >= first_review) <= max_review
    if fits and has_all(subset.map(i => candidates[i]), answer) { exists = true }
  }

  var steps_left = Int.max_value()
  room = Room { words: max_words, review_words: max_review, first_review }
  cover = find(candidates, answer, room, edit steps_left, each(:most_useful, :at_random(seed)))
  expect (cover is not none) == exists
  if cover is some(chosen) {
    expect Set.of(chosen).size == chosen.size and chosen.size <= max_words
    expect chosen.count(i => i >= first_review) <= max_review
    expect has_all(chosen.map(i => candidates[i]), answer)
  }
}
