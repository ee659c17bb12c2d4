// What the teacher asks for, once the lists and the answer have been read.
import ./lists { Entry }
import ./words { Word }

pub type WordCount = Int where it >= 1, "must be at least 1"

pub data Request {
  spelling: List<Entry>,
  review: List<Entry>,
  dictionary: List<Entry>,
  answer: Word,
  max_words: WordCount,
  max_steps: Int,  // This limits the search for so few words, and for the fewest review words.
  seed: Int,
}

// An entry of any list counts by all its letters together, and by each of its parts.
pub fn Request.listed(self) -> List<Word> {
  spec entries = @spelling + @review + @dictionary
  claim every entry in entries { result.has(entry.letters) }
  claim every entry in entries {
    every part in entry.parts { result.has(part) }
  }

  claim every word in result {
    any entry in entries { entry.letters == word or entry.parts.has(word) }
  }

  // The order matters only to messages, which name the first anagram that's listed. A teacher means
  // an entry as a whole, but a dictionary may mean only its parts. So the EARDM of EAR/DM is last.
  spelling = words_in(@spelling, meant: :whole)
  review = words_in(@review, meant: :whole)
  dictionary = words_in(@dictionary, meant: :parts)
  spelling.meant
    + spelling.others
    + dictionary.meant
    + review.meant
    + review.others
    + dictionary.others
}

// The two ways to read an entry. They give the same word unless punctuation or a space divides it.
type Reading = whole | parts

// The words that a list's entries count by: those that it's likely to mean, and the others.
data ListWords { meant: List<Word> = [], others: List<Word> = [] }

spec fn ListWords.has(self, word: Word) -> Bool { @meant.has(word) or @others.has(word) }

fn ListWords.add(edit self, take word: Word, is_meant: Bool) {
  if is_meant { @meant.push(word) } else { @others.push(word) }
}

fn words_in(entries: [Entry], meant: Reading) -> ListWords {
  claim every entry in entries {
    result.has(entry.letters) and every part in entry.parts { result.has(part) }
  }

  claim every word in result.meant + result.others {
    any entry in entries { entry.letters == word or entry.parts.has(word) }
  }

  var found = ListWords {}
  for entry in entries {
    found.add(entry.letters, is_meant: meant is :whole or entry.parts.has(entry.letters))
    for part in entry.parts {
      if part != entry.letters { found.add(part, is_meant: meant is :parts) }
    }
  }

  found
}
