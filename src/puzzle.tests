import ./cells { letters_of }
import ./helpers { WordShape, typed_list }
import ./lists { parse_class_list, parse_dictionary }
import ./request { Request, WordCount }
import ./rows { circled }
import ./words { spell }

fn request_for(
  spelling: Str,
  dictionary: Str,
  answer: Str,
  max_words: WordCount = 99,
  seed: Int = 1,
  review: Str = "",
) -> Request {
  Request {
    spelling: parse_class_list(spelling),
    review: parse_class_list(review),
    dictionary: parse_dictionary(dictionary),
    answer: letters_of(answer),
    max_words,
    max_steps: Int.max_value(),
    seed,
  }
}

fn words_of(puzzle: Puzzle) -> List<Text> { puzzle.rows.map(row => spell(row.word)).sorted() }

test "a word with an anagram in either list isn't used" {
  expect words_of(make(request_for("listen lemon melon tent", "silent", "net"))) == ["TENT"]
}

const marks: List<Text> = ["·", "•", "‧", "*", ".", "|", "-", "'", "ˈ", "ˌ", "ʹ"]

// Puts marks at random before, between and after the word's letters.
fn with_marks(word: Str, choices: [Text], edit rng: Rng) -> Text {
  var marked: Text = word
  for at in reverse 0..=word.size {
    if rng.below(3) == 0 { marked.insert(at, choices[rng.below(choices.size)]) }
  }

  marked
}

// GARDEN and GO would each give a letter, so this checks that each list's entry rules GARDEN out.
fn expect_counts_as_danger(entry: Str) {
  expect words_of(make(request_for("garden\ngo\n{entry}", "zebra", "go"))) == ["GO"]
  expect words_of(make(request_for("garden\ngo", "zebra", "go", review: "up\n{entry}"))) == ["GO"]
  expect words_of(make(request_for("garden\ngo", entry, "go"))) == ["GO"]
}

test "a word rules out its anagrams, whichever list has it and whatever its marks" (seed: u32) {
  var rng = random.new(seed)
  word = with_marks("danger", marks + ["/"], edit rng)
  expect_counts_as_danger(each(word, "1.{word}", "no {word} here"))
}

test "marks don't hide a word that other punctuation joins to another" (seed: u32) {
  var rng = random.new(seed)
  word = with_marks("danger", marks, edit rng)
  other = with_marks("peril", marks, edit rng)
  expect_counts_as_danger(each("{word}/SM", "{other}/{word}", "{word}--{other} here", "{word}(n.)"))
}

test "a word with a raised digit rules out its anagrams" {
  expect_counts_as_danger(each("danger¹", "¹dan·ger", "danger¹/SM"))
}

test "it names the letters that the usable words lack" {
  expect make(request_for("zoo lemon", "melon", "ooze oil")) fails NoPuzzle {
    obstacle: :lacks_letters(['E', 'I', 'L', 'O']),
    ..,
  }
}

test "it uses as many words as it may, and says when that's too few" {
  expect make(request_for("cat hat bat mat", "dog", "tata")).rows.size == 4
  expect make(request_for("cat hat bat mat", "dog", "tata", max_words: 2)).rows.size == 2
  expect make(request_for("cat hat bat mat", "dog", "tata", max_words: 1)) fails NoPuzzle {
    obstacle: :needs_more_words,
    ..,
  }
}

test "the circles don't simply read as the answer" (seed: u8) {
  expect spell(circled(make(request_for("sun dog", "cat", "no", seed: seed)).rows)) == "ON"
}

// Returns the most words that any puzzle can have, by trying every word for every letter.
fn most_words(fair_words: [Word], answer: [Char], max_words: Int, givers: [Int] = []) -> Int? {
  used = Set.of(givers).size
  if used > max_words { return none }
  if givers.size == answer.size { return used }

  letter = answer[givers.size]
  var counts = List<Int>()
  for i, word in fair_words {
    given = List.filled_by(givers.size, j => j).count(j => givers[j] == i and answer[j] == letter)
    if given == word.count(own => own == letter) { continue }
    if most_words(fair_words, answer, max_words, givers + [i]) is some(count) { counts.push(count) }
  }

  counts.max()
}

// Few letters make anagrams, repeats and shortages common.
const alike = WordShape { alphabet: "ABCDE", max_size: 5 }

test "it keeps every rule, and uses as many words as a search of all puzzles can" (seed: u32) {
  var rng = random.new(seed)
  spelling = typed_list(alike.words(1 + rng.below(7), edit rng), between: " ")
  dictionary = typed_list(alike.words(10, edit rng), between: " ")
  request = request_for(spelling, dictionary, spell(alike.word(edit rng)), 1 + rng.below(5), seed)

  listed = "{spelling} {dictionary}".words().map(word => word.char_list())
  fair_words = Set.of(spelling.words().map(word => word.char_list())).keys().filter(word => {
    Set.of(word).size > 1 and listed.all(other => other == word or other.sorted() != word.sorted())
  })

  expected = most_words(fair_words, request.answer, request.max_words)

  puzzle = make(request) catch refusal {
    expect expected is none
    is_possible = most_words(fair_words, request.answer, 99) is not none
    expect (refusal.obstacle is :needs_more_words) == is_possible
    return
  }

  expect expected == puzzle.rows.size
  var letters = List<Char>()
  for row in puzzle.rows {
    expect fair_words.has(row.word) and row.circles.has(true)
    expect row.scramble.sorted() == row.word.sorted() and not listed.has(row.scramble)
    for i, is_circled in row.circles {
      if is_circled { letters.push(row.word[i]) }
    }
  }

  expect letters.sorted() == request.answer.sorted()
}

test "the seed mixes the rows of both kinds" {
  places = List.filled_by(20, seed => {
    request = request_for("cat hat", "dog", "tzzc", seed: seed, review: "fizz")
    make(request).rows.find_where(row => row.is_review)
  })

  expect Set.of(places).size == 3
}

// Returns the words of each puzzle that there is, by trying every word for every letter.
fn all_puzzles(fair_words: [Word], answer: [Char], givers: [Word] = []) -> List<Set<Word>> {
  if givers.size == answer.size { return [Set.of(givers)] }

  letter = answer[givers.size]
  fair_words.flat_map(word => {
    given =
      List.filled_by(givers.size, j => j).count(j => givers[j] == word and answer[j] == letter)
    if given == word.count(own => own == letter) { return List<Set<Word>>() }
    all_puzzles(fair_words, answer, givers + [word])
  })
}

// Few enough of these are anagrams that most answers can be supplied.
const varied = WordShape { alphabet: "ABCDEFG", min_size: 2, max_size: 4 }

test "review words are used, or refused, just as a list of all puzzles says" (seed: u32) {
  var rng = random.new(seed)
  spelling = varied.words(1 + rng.below(4), edit rng)
  review = varied.words(1 + rng.below(6), edit rng) + spelling.first_items(rng.below(2))
  dictionary = varied.words(2, edit rng)
  answer = varied.words(2, edit rng).flat_map(word => word)[rng.below(4)..].first_items(6)
  max_words = each(1, 2, 3, 99)
  max_steps = each(Int.max_value(), 0)
  request = Request {
    ..request_for(
      typed_list(spelling),
      typed_list(dictionary),
      spell(answer),
      max_words,
      seed,
      typed_list(review),
    ),
    max_steps,
  }

  listed = spelling + review + dictionary
  fair_words = Set.of(spelling + review).keys().filter(word => {
    Set.of(word).size > 1 and listed.all(other => other == word or other.sorted() != word.sorted())
  })

  of_any_size = all_puzzles(fair_words, answer)
  small_enough = of_any_size.filter(sheet => sheet.size <= max_words)
  allowed = small_enough.filter(sheet => sheet.has_any(Set.of(spelling)))
  puzzle = make(request) catch refusal {
    expect match refusal.obstacle {
      :lacks_letters(_) => of_any_size.is_empty()
      :needs_more_words => small_enough.is_empty() and not of_any_size.is_empty()
      :no_spelling_word => allowed.is_empty() and not small_enough.is_empty()
      :search_too_long => max_steps == 0 and max_words < 99 and not of_any_size.is_empty()
    }

    return
  }

  used = Set.of(puzzle.rows.map(row => row.word))
  expect allowed.has(used) and used.size == puzzle.rows.size
  expect circled(puzzle.rows).sorted() == answer.sorted()
  for row in puzzle.rows {
    expect row.is_review == not spelling.has(row.word)
    expect row.circles.has(true) and not listed.has(row.scramble)
  }

  starred = used.difference(Set.of(spelling))
  fewest = allowed.map(sheet => sheet.count(word => not spelling.has(word))).min()
  expect if puzzle.is_settled {
    fewest == starred.size
  } else {
    max_steps == 0 and starred.size > 0
  }

  beside_those = allowed.filter(sheet => sheet.difference(Set.of(spelling)) == starred)
  expect beside_those.map(sheet => sheet.size).max() == used.size
}
