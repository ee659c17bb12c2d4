// Decides which spelling words may go on a sheet.
import ./lexicon { Lexicon, has_one_reading }
import ./scramble { can_scramble }
import ./words { Entry, Word, spell }

pub type Reason = has_anagram(Word) | not_only_letters | one_order | nothing_to_give

pub data LeftOut { text: Text, reason: Reason }

pub fn LeftOut.message(self) -> Text {
  why = match @reason {
    :has_anagram(other) => "its letters also spell {spell(other)}"
    :not_only_letters => "it has a character that isn't a letter"
    :one_order => "its letters have only one order"
    :nothing_to_give => "it has none of the answer's letters"
  }

  "left out {@text}: {why}"
}

pub data Screened { usable: List<Word>, left_out: List<LeftOut> }

pub spec fn has_no_repeats(list: [Word]) -> Bool {
  every i in 0..list.size {
    every j in 0..i { list[j] != list[i] }
  }
}

// Sorts the spelling words into those that can be used and those that can't, without repeats.
pub fn screen(spelling: [Entry], lexicon: Lexicon, answer: [Char]) -> Screened {
  claim every word in result.usable { has_one_reading(word, lexicon.listed) and can_scramble(word) }
  claim every word in result.usable {
    any entry in spelling { entry.letters == word }
  }

  claim has_no_repeats(result.usable)

  var usable = Set<Word>(), left_out = List<LeftOut>(), seen = Set<Text>()
  for entry in spelling {
    invariant every word in usable { has_one_reading(word, lexicon.listed) and can_scramble(word) }
    invariant every word in usable {
      any given in spelling { given.letters == word }
    }

    if seen.has(entry.text) { continue }
    seen.add(entry.text)
    if objection(entry, lexicon, answer) is some(reason) {
      left_out.push(LeftOut { text: entry.text, reason })
    } else {
      usable.add(entry.letters)
    }
  }

  Screened { usable: usable.keys(), left_out }
}

fn objection(entry: Entry, lexicon: Lexicon, answer: [Char]) -> Reason? {
  if not entry.has_only_letters() { return :not_only_letters }
  if not can_scramble(entry.letters) { return :one_order }
  if lexicon.anagram_of(entry.letters) is some(other) { return :has_anagram(other) }
  if not entry.letters.any(letter => answer.has(letter)) { return :nothing_to_give }
  none
}
