import ./cells { letters_of }
import ./lists { parse_dictionary }
import ./words { spell }

const dictionary: Str = embed "../samples/dictionary.txt"
const spelling: Str = embed "../samples/spelling.txt"

fn words_in(list: Str) -> List<Word> { parse_dictionary(list).map(entry => entry.letters) }

fn scrambled(word: Str, pairs: Pairs, seed: Int = 1, kept: Size = 0) -> Word {
  var rng = random.new(seed)
  scramble(letters_of(word), pairs, edit rng, kept)
}

test "the sample words are broken up, and are easier to say than most random shuffles" {
  pairs = Pairs.learn(words_in(dictionary))
  var rng = random.new(1)
  for word in words_in(spelling) {
    order = scramble(word, pairs, edit rng)
    expect order.sorted() == word.sorted()
    expect order[0] != word[0]
    for i in 0..=order.size - 3 { expect not spell(word).contains(spell(order[i..i + 3])) }

    var easier = 0, shuffle = copy word
    for _ in 0..200 {
      rng.shuffle(edit shuffle)
      if pairs.awkwardness(shuffle) < pairs.awkwardness(order) { easier += 1 }
    }

    expect easier < 40
  }
}

test "the dictionary decides between equally good disguises" {
  expect spell(scrambled("abcd", Pairs.learn(words_in("bdxx xdax xxac")))) == "BDAC"
  expect spell(scrambled("abcd", Pairs.learn(words_in("caxx xadx xxdb")))) == "CADB"
}

test "a word with few orders still changes" (seed: u8) {
  pairs = Pairs.learn(words_in("at egg"))
  expect spell(scrambled("at", pairs, seed)) == "TA"
  expect spell(scrambled("egg", pairs, seed)) is "GEG" | "GGE"
}

test "a word of one letter, or of one letter repeated, can't be scrambled" {
  expect not can_scramble(letters_of(each("", "a", "zzz")))
}

test "it doesn't just write the word backward" (seed: u8) {
  expect spell(scrambled("frog", Pairs.learn(words_in("golf for")), seed)) != "GORF"
}

test "it avoids a rude word, even one that the dictionary's pairs favor" {
  pairs = Pairs.learn(words_in(dictionary))
  for seed in 0..20 {
    expect not spell(scrambled("thunder", pairs, seed)).contains("TURD")
  }

  for word in words_in(dictionary).filter(word => word.size >= 4) {
    expect not is_rude(scrambled(spell(word), pairs), rude_fragments)
  }
}

test "behind a kept first letter, the sample words are still broken up and easy to say" {
  pairs = Pairs.learn(words_in(dictionary))
  var rng = random.new(1)
  for word in words_in(spelling) {
    order = scramble(word, pairs, edit rng, kept: 1)
    expect order.sorted() == word.sorted()
    expect order[0] == word[0]
    for i in 0..=order.size - 3 { expect not spell(word).contains(spell(order[i..i + 3])) }

    var easier = 0, shuffle = copy word
    for _ in 0..200 {
      rng.shuffle(edit shuffle[1..])
      if pairs.awkwardness(shuffle) < pairs.awkwardness(order) { easier += 1 }
    }

    expect easier < 40
  }
}

test "a kept first letter counts in what's easy to say" {
  expect spell(scrambled("abcde", Pairs.learn(words_in("acxx")), kept: 1)) == "ACEBD"
  expect spell(scrambled("abcde", Pairs.learn(words_in("adxx")), kept: 1)) == "ADBEC"
}

test "a word with just one other order behind its first letter gets that one" (seed: u8) {
  pairs = Pairs.learn(words_in("cat eel"))
  expect spell(scrambled("cat", pairs, seed, kept: 1)) == "CTA"
  expect spell(scrambled("eel", pairs, seed, kept: 1)) == "ELE"
}

test "it avoids a rude word behind a kept first letter, or one that begins with it" {
  expect not spell(scrambled("trude", Pairs.learn(words_in("turde")), kept: 1)).contains("TURD")

  pairs = Pairs.learn(words_in(dictionary))
  for word in words_in(dictionary).filter(word => can_scramble(word[1..])) {
    expect not is_rude(scrambled(spell(word), pairs, kept: 1), rude_fragments)
  }
}
