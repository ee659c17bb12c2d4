// What the teacher asks for, once the lists and the answer have been read.
import ./lists { Entry, parts_of }
import ./words { Word }

pub type WordCount = Int where it >= 1, "must be at least 1"

pub data Request {
  spelling: List<Entry>,
  review: List<Entry>,
  dictionary: List<Entry>,
  answer: Word,
  max_words: WordCount,
  max_steps: Int,  // This limits the search for so few words, and for the fewest review words.
  seed: Int,
}

// An entry of any list counts by all its letters together, and by each of its parts.
pub fn Request.listed(self) -> List<Word> {
  spec entries = @spelling + @review + @dictionary
  claim every entry in entries { result.has(entry.letters) }
  claim every entry in entries {
    every part in entry.parts { result.has(part) }
  }

  claim every word in result {
    any entry in entries { entry.letters == word or entry.parts.has(word) }
  }

  // A message names the first anagram that's listed, and ARMED says more than the EARDM of EAR/DM.
  words_in(@spelling) + parts_of(@dictionary) + words_in(@review) + rejoined(@dictionary)
}

// Returns all the letters of each entry that punctuation divides.
fn rejoined(entries: [Entry]) -> List<Word> {
  claim every entry in entries { entry.parts.has(entry.letters) or result.has(entry.letters) }
  claim every word in result {
    any entry in entries { entry.letters == word }
  }

  entries.filter(entry => not entry.parts.has(entry.letters)).map(entry => entry.letters)
}

fn words_in(entries: [Entry]) -> List<Word> {
  claim every entry in entries {
    result.has(entry.letters) and every part in entry.parts { result.has(part) }
  }

  claim every word in result {
    any entry in entries { entry.letters == word or entry.parts.has(word) }
  }

  divided = entries.flat_map(entry => entry.parts.filter(part => part != entry.letters))
  entries.map(entry => entry.letters) + divided
}
