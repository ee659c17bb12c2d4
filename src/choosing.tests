import random
import ./cells { letters_of }
import ./helpers { WordShape, has_all, read_words }
import ./words { spell }

// Returns the chosen review words, and how many are known to be needed.
fn reviewed(
  spelling: Str,
  review: Str,
  answer: Str,
  max_words: Size = 99,
  max_steps: Int = 1000,
  seed: Int = 1,
) -> (Text, Int)? {
  pool = read_words("{spelling} {review}")
  first_review = spelling.words().count()
  choice = try choose(pool, first_review, letters_of(answer), max_words, max_steps, seed)
  chosen = choice.chosen.filter(word => word >= first_review).sorted()
  (chosen.map(word => spell(pool[word])).join(" "), choice.least_review)
}

// The first of these gives the most of ABCDEF, but needs two more words where two in all would do.
const trap = "abde abc def cd fe"

test "no review word is chosen if the spelling words are enough" {
  expect reviewed("ax bx cx", "abc", "abc", max_steps: 0) == ("", 0)
}

// Returns each choice of review words that some seed gives.
fn outcomes(
  spelling: Str,
  review: Str,
  answer: Str,
  max_words: Size,
  max_steps: Int = 1000,
) -> List<(Text, Int)> {
  choices =
    List.filled_by(60, seed => reviewed(spelling, review, answer, max_words, max_steps, seed))
  Set.of(choices.filter_map(choice => choice)).keys().sorted()
}

test "the seed chooses between equally few review words, however little they give" {
  max_words = each(3, 99)
  expect outcomes("go", "us pa up soup", "goup", max_words) == [("SOUP", 1), ("UP", 1)]
  expect outcomes("go", "ab cd abc dx", "abcdg", max_words)
    == [("AB CD", 2), ("ABC DX", 2), ("CD ABC", 2)]
}

test "review words stand in when there's no room for the spelling words" {
  expect outcomes("ax bx cx dx", "ab cd", "abcd", 3) == [("AB", 1), ("CD", 1)]
  expect outcomes("ax bx cx dx", "ab cd", "abcd", 2) == [("AB CD", 2)]
  expect reviewed("ax bx cx dx", "ab cd", "abcd", max_words: 1) is none
}

test "the fewest stay settled if the steps run out while the seed chooses" {
  // ABD and AEF are dead ends.
  expect outcomes("go", "abd cdf def bce aef abcg", "abcdefg", 99, max_steps: 0)
    == [("DEF ABCG", 2)]
}

test "it keeps the best choice that it has when the steps run out" {
  expect reviewed("gh", trap, "abcdefg") == ("ABC DEF", 2)
  expect reviewed("gh", trap, "abcdefg", max_steps: 0) == ("ABDE ABC DEF", 1)
}

test "it gives up only if the steps run out before it has any choice" {
  expect reviewed(trap, "ax", "abcdef", max_words: 2, max_steps: 0) fails OutOfSteps {}
  expect reviewed(trap, "abcde", "abcdef", max_words: 2, max_steps: 0) == ("ABCDE", 0)
}

test "the searches share the steps" {
  // No two of these have all the letters. The two dead ends cost 4 and 3 steps in each search.
  hopeless = "abc cde efa bdf"
  expect reviewed(hopeless, "", "abcdef", max_words: 2, max_steps: 7) is none
  expect reviewed(hopeless, "ax", "abcdef", max_words: 2, max_steps: 13) fails OutOfSteps {}
  expect reviewed(hopeless, "ax", "abcdef", max_words: 2, max_steps: 14) is none
}

test "it needs as few review words as a search of all sets of words does" (seed: u32) {
  var rng = random.new(seed)
  pool = WordShape { alphabet: "ABCDEF", max_size: 5 }.words(9, edit rng)
  answer = WordShape { alphabet: "ABCDEF", max_size: 12 }.word(edit rng)
  (first_review, max_words) = (rng.below(6), each(9, 1 + rng.below(5)))

  var counts = List<Int>()
  for bits in 0..512 {
    subset = List.filled_by(9, i => i).filter(i => ((bits >> i) & 1) == 1)
    if subset.size <= max_words and has_all(subset.map(i => pool[i]), answer) {
      counts.push(subset.count(i => i >= first_review))
    }
  }

  max_steps = each(Int.max_value(), rng.below(12))
  found = choose(pool, first_review, answer, max_words, max_steps, seed) catch _ {
    expect max_steps < 12 and max_words < 9
    return
  }

  expect (found is none) == counts.is_empty()
  (some(choice), some(fewest)) = (found, counts.min()) else return
  expect Set.of(choice.chosen).size == choice.chosen.size and choice.chosen.size <= max_words
  expect has_all(choice.chosen.map(i => pool[i]), answer)

  used = choice.chosen.count(i => i >= first_review)
  expect choice.least_review <= fewest <= used
  if max_steps >= 12 { expect choice.least_review == used }
}
