import ./cells { letters_of }
import ./helpers { read_words }
import ./words { spell }

const dictionary: Str = embed "../samples/dictionary.txt"
const spelling: Str = embed "../samples/spelling.txt"

fn scrambled(word: Str, pairs: Pairs, seed: Int = 1, kept: Size = 0) -> Word {
  var rng = random.new(seed)
  scramble(letters_of(word), pairs, edit rng, kept)
}

test "the sample words are broken up, and are easier to say than most random shuffles" {
  kept: Size = each(0, 1)  // A hint keeps the first letter in place.
  pairs = Pairs.learn(read_words(dictionary))
  var rng = random.new(1)
  for word in read_words(spelling) {
    order = scramble(word, pairs, edit rng, kept)
    expect order.sorted() == word.sorted()
    expect (order[0] == word[0]) == (kept == 1)
    for i in 0..=order.size - 3 { expect not spell(word).contains(spell(order[i..i + 3])) }

    var easier = 0, shuffle = copy word
    for _ in 0..200 {
      rng.shuffle(edit shuffle[kept..])
      if pairs.awkwardness(shuffle) < pairs.awkwardness(order) { easier += 1 }
    }

    expect easier < 40
  }
}

test "the dictionary decides between equally good disguises" {
  expect spell(scrambled("abcd", Pairs.learn(read_words("bdxx xdax xxac")))) == "BDAC"
  expect spell(scrambled("abcd", Pairs.learn(read_words("caxx xadx xxdb")))) == "CADB"
}

test "a word with few orders still changes" (seed: u8) {
  pairs = Pairs.learn(read_words("at egg"))
  expect spell(scrambled("at", pairs, seed)) == "TA"
  expect spell(scrambled("egg", pairs, seed)) is "GEG" | "GGE"
}

test "a word of one letter, or of one letter repeated, can't be scrambled" {
  expect not can_scramble(letters_of(each("", "a", "zzz")))
}

test "it doesn't just write the word backward" (seed: u8) {
  expect spell(scrambled("frog", Pairs.learn(read_words("golf for")), seed)) != "GORF"
}

test "it avoids a rude word, even one that the dictionary's pairs favor" {
  pairs = Pairs.learn(read_words(dictionary))
  for seed in 0..20 {
    expect not spell(scrambled("thunder", pairs, seed)).contains("TURD")
  }

  for word in read_words(dictionary).filter(word => word.size >= 4) {
    expect not is_rude(scrambled(spell(word), pairs), rude_fragments)
  }
}

test "a kept first letter counts in what's easy to say" {
  expect spell(scrambled("abcde", Pairs.learn(read_words("acxx")), kept: 1)) == "ACEBD"
  expect spell(scrambled("abcde", Pairs.learn(read_words("adxx")), kept: 1)) == "ADBEC"
}

test "a word with just one other order behind its first letter gets that one" (seed: u8) {
  pairs = Pairs.learn(read_words("cat eel"))
  expect spell(scrambled("cat", pairs, seed, kept: 1)) == "CTA"
  expect spell(scrambled("eel", pairs, seed, kept: 1)) == "ELE"
}

test "it avoids a rude word behind a kept first letter, or one that begins with it" {
  expect not spell(scrambled("trude", Pairs.learn(read_words("turde")), kept: 1)).contains("TURD")

  pairs = Pairs.learn(read_words(dictionary))
  for word in read_words(dictionary).filter(word => can_scramble(word[1..])) {
    expect not is_rude(scrambled(spell(word), pairs, kept: 1), rude_fragments)
  }
}
