// Helpers that the tests of several modules share.
import random { Rng }
import ./lists { parse_dictionary }
import ./words { Word, spell }

// Returns the letters of each word of a list such as "cat dog".
pub fn read_words(list: Str) -> List<Word> { parse_dictionary(list).map(entry => entry.letters) }

pub fn typed_list(words: [Word], between: Str = "\n") -> Text {
  words.map(word => spell(word)).join(between)
}

// Returns true if the words have each of the answer's letters, as often as it does.
pub fn has_all(chosen: [Word], answer: [Char]) -> Bool {
  letters = chosen.flat_map(word => word)
  answer.all(letter => letters.count(c => c == letter) >= answer.count(c => c == letter))
}

pub fn pick(choices: [Text], edit rng: Rng) -> Text { choices[rng.below(choices.size)] }

// The letters and sizes that random words are drawn from. The fewer letters there are, the commoner
// are anagrams, repeats and shortages.
pub data WordShape { alphabet: Text, min_size: Size = 1, max_size: Size }

pub fn WordShape.word(self, edit rng: Rng) -> Word {
  letters = @alphabet.char_list()
  size = @min_size + rng.below(@max_size - @min_size + 1)
  List.filled_by(size, _ => letters[rng.below(letters.size)])
}

pub fn WordShape.words(self, count: Int, edit rng: Rng) -> List<Word> {
  List.filled_by(count, _ => @word(edit rng))
}
