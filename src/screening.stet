// Decides which spelling and review words may go on a sheet.
import ./lexicon { Lexicon, has_one_reading }
import ./lists { Entry }
import ./scramble { can_scramble }
import ./words { Word, has_no_repeats, spell }

pub type Reason = phrase | has_anagram(Word) | not_only_letters | one_order | nothing_to_give

pub data LeftOut { text: Text, reason: Reason }

pub fn LeftOut.message(self) -> Text {
  why = match @reason {
    :phrase => "it is more than one word"
    :has_anagram(other) => "its letters also spell {spell(other)}"
    :not_only_letters => "it has a character that isn't a letter"
    :one_order => "its letters have only one order"
    :nothing_to_give => "it has none of the answer's letters"
  }

  "left out {@text}: {why}"
}

pub data Screened { usable: List<Word>, left_out: List<LeftOut> }

// It's one word of only letters, in more than one order, with one reading and a letter to give.
pub spec fn is_usable(entry: Entry, listed: [Word], answer: [Char]) -> Bool {
  not entry.is_phrase()
    and entry.has_only_letters()
    and (any a in entry.letters {
      any b in entry.letters { a != b }
    })
    and has_one_reading(entry.letters, listed)
    and any letter in entry.letters { answer.has(letter) }
}

// The usable words of a spelling or review list, each once.
pub spec fn usable_words(entries: [Entry], listed: [Word], answer: [Char]) -> [Word] {
  claim has_no_repeats(result)
  claim every word in result {
    any entry in entries { entry.letters == word and is_usable(entry, listed, answer) }
  }

  claim every entry in entries {
    if is_usable(entry, listed, answer) { result.has(entry.letters) }
  }

  claim result.size <= entries.size

  last = entries.last() else return []
  earlier = usable_words(entries[..entries.size - 1], listed, answer)
  is_new = is_usable(last, listed, answer) and not earlier.has(last.letters)
  if is_new { earlier + [last.letters] } else { earlier }
}

// Sorts a list's entries into those that can be used and those that can't, without repeats.
pub fn screen(entries: [Entry], lexicon: Lexicon, answer: [Char]) -> Screened {
  claim result.usable == usable_words(entries, lexicon.listed, answer)
  claim every word in result.usable { has_one_reading(word, lexicon.listed) and can_scramble(word) }
  claim every word in result.usable {
    any entry in entries { entry.letters == word }
  }

  claim has_no_repeats(result.usable)

  var usable = Set<Word>(), left_out = List<LeftOut>(), reported = Set<Text>()
  for done, entry in entries {
    invariant usable.keys() == usable_words(entries[..done], lexicon.listed, answer)

    match objection(entry, lexicon, answer) {
      none => usable.add(entry.letters)
      some(reason) => if reported.add(entry.text) {
        left_out.push(LeftOut { text: entry.text, reason })
      }
    }
  }

  Screened { usable: usable.keys(), left_out }
}

// Screens the review list. A word that's among `spelling_words` isn't a review word too.
pub fn screen_review(
  review: [Entry],
  spelling_words: [Word],
  lexicon: Lexicon,
  answer: [Char],
) -> Screened {
  claim result.usable
    == usable_words(review, lexicon.listed, answer).filter(word => not spelling_words.has(word))
  claim every word in result.usable { has_one_reading(word, lexicon.listed) and can_scramble(word) }
  claim has_no_repeats(result.usable)

  var screened = screen(review, lexicon, answer)
  if review.is_empty() { return screened }  // This saves copying the spelling words.

  spelling = Set.of(spelling_words)
  screened.usable.retain(word => not spelling.has(word))
  screened
}

fn objection(entry: Entry, lexicon: Lexicon, answer: [Char]) -> Reason? {
  claim (result is none) == is_usable(entry, lexicon.listed, answer)

  if entry.is_phrase() { return :phrase }
  if not entry.has_only_letters() { return :not_only_letters }
  if not can_scramble(entry.letters) { return :one_order }
  if lexicon.anagram_of(entry.letters) is some(other) { return :has_anagram(other) }
  if not entry.letters.any(letter => answer.has(letter)) { return :nothing_to_give }
  none
}
