import random
import ./words { letters_of, spell }

fn found(list: Str, answer: Str, max_words: Size, max_steps: Int = 1000) -> List<Size>? {
  candidates = words.parse_list(list).map(entry => entry.letters)
  (try find(candidates, letters_of(answer), max_words, max_steps)).sorted()
}

// For ABCDEF in two words, the search begins with the first of these, which is in no cover.
const trap = "abde abc def cd fe"

test "repeated letters are lacking as often as they're missed" {
  expect spell(lacking(letters_of("banana"), letters_of("cab"))) == "NANA"
}

test "it passes over the most useful word when that leads nowhere" {
  expect found("abde abc def cx fx", "abcdef", 2) == [1, 2]
  expect found("abde abc def cx fx", "abcdef", 1) is none
}

test "a short word is kept if the longest others just make up for it" {
  expect found("g abc def ab", "abcdefg", 3) == [0, 1, 2]
  expect found("g abc def ab", "abcdefg", 2) is none
}

test "it gives up at a dead end that it has no steps for, and nowhere else" {
  expect found("abde abc def cx fx", "abcdef", 3, max_steps: 0) == [0, 1, 2]
  expect found(trap, "abcdef", 2, max_steps: 4) fails OutOfSteps {}
  expect found(trap, "abcdef", 2, max_steps: 5) == [1, 2]
}

test "a word is used only once" {
  expect found("ab", "aa", 5) is none
  expect found("ab ac", "aa", 5) == [0, 1]
}

test "it finds a cover exactly when some set of words is one" (seed: u32) {
  var rng = random.new(seed)
  alphabet = letters_of("abcdef")
  candidates = List.filled_by(8, _ => List.filled_by(1 + rng.below(5), _ => alphabet[rng.below(6)]))
  answer = List.filled_by(1 + rng.below(10), _ => alphabet[rng.below(6)])
  max_words = rng.below(6)

  var exists = false
  for bits in 0..256 {
    subset = List.filled_by(8, i => i).filter(i => ((bits >> i) & 1) == 1)
    if subset.size <= max_words and has_all(subset.map(i => candidates[i]), answer) {
      exists = true
    }
  }

  cover = find(candidates, answer, max_words, Int.max_value())
  expect (cover is not none) == exists
  if cover is some(chosen) {
    expect Set.of(chosen).size == chosen.size and chosen.size <= max_words
    expect has_all(chosen.map(i => candidates[i]), answer)
  }
}

fn has_all(chosen: [Word], answer: [Char]) -> Bool {
  answer.all(
    letter => chosen.sum(word => word.count(c => c == letter)) >= answer.count(c => c == letter)
  )
}
