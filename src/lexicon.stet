// Every word in the teacher's lists, arranged for finding anagrams.
import ./words { Word }

pub type Lexicon {
  pub readonly listed: List<Word> = [],
  by_letters: Map<Word, List<Word>> = Map(),  // The key is a word's letters in sorted order.
}
  claim every word in @listed { @readings(word).has(word) }
  claim every letters, found in @by_letters {
    every word in found { @listed.has(word) and is_permutation(word, letters) }
  }

pub fn Lexicon.new(listed: [Word]) -> Lexicon {
  claim result.listed == listed

  var lexicon = Lexicon {}
  for word in listed { lexicon.add(word) }
  lexicon
}

fn Lexicon.add(edit self, word: Word) {
  claim @listed == old @listed + [word]

  @listed.push(word)
  @by_letters.get_or_insert(word.sorted(), []).push(word)
}

fn Lexicon.readings(self, word: [Char]) -> [Word] { @by_letters.get(word.sorted()) else [] }

// True if no other listed word can be made from this word's letters.
pub spec fn has_one_reading(word: [Char], listed: [Word]) -> Bool {
  every other in listed {
    if is_permutation(other, word) { other == word }
  }
}

// Returns another listed word that has the same letters, if there is one.
pub fn Lexicon.anagram_of(self, word: [Char]) -> Word? {
  claim if result is none { has_one_reading(word, @listed) }
  claim if result is some(other) {
    @listed.has(other) and is_permutation(other, word) and other != word
  }

  @readings(word).first_where(other => other != word)
}
