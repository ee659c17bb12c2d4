// Words as lists of letters, and the terms in which the other modules' claims speak of them.

// A word's letters, in capitals, one for each box.
pub type Word = List<Char>

pub fn spell(letters: [Char]) -> Text {
  var text = ""
  for letter in letters { text.push_char(letter) }
  text
}

pub spec fn has_no_repeats(list: [Word]) -> Bool {
  every i in 0..list.size {
    every j in 0..i { list[j] != list[i] }
  }
}

// How many of this letter the words have between them.
pub spec fn total_of(words: [Word], letter: Char) -> Int {
  words.sum(word => word.count_of(letter))
}

pub proof fn total_when_joined(words: [Word]) {
  claim every letter: Char {
    words.flat_map(word => word).count_of(letter) == total_of(words, letter)
  }

  if words.size > 0 { total_when_joined(words[..words.size - 1]) }
}
