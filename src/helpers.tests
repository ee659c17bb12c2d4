// Helpers that the tests of several modules share.
import random { Rng }
import ./lists { parse_dictionary }
import ./words { Word }

// Returns the letters of each word of a list such as "cat dog".
pub fn read_words(list: Str) -> List<Word> { parse_dictionary(list).map(entry => entry.letters) }

// Returns true if the words have each of the answer's letters, as often as it does.
pub fn has_all(chosen: [Word], answer: [Char]) -> Bool {
  letters = chosen.flat_map(word => word)
  answer.all(letter => letters.count(c => c == letter) >= answer.count(c => c == letter))
}

pub fn pick(choices: [Text], edit rng: Rng) -> Text { choices[rng.below(choices.size)] }
