// Reads the entries of a spelling list, a review list or a dictionary.
import unicode
import ./characters {
  capitals, ends_entry, has_digit, has_letter, is_apostrophe, is_hyphen, is_in_word, is_letter,
  is_separator, may_divide_syllables,
}
import ./words { Word, spell }

pub data Entry {
  text: Text,  // This is the word or phrase in capitals, with any punctuation that belongs to it.
  letters: Word,
  // The words that it may stand for, which rule out their anagrams. THEIR/THERE has two, and so has
  // ICE CREAM, or a spell checker's DANGER/SM. Most entries have one, which is `letters`.
  parts: List<Word>,
}

// Returns false for a word such as DON'T, which boxes of letters would misspell.
pub fn Entry.has_only_letters(self) -> Bool { @text.char_count() == @letters.size }

// Returns true for an entry of several words, such as ICE CREAM or WEEK 3.
pub fn Entry.is_phrase(self) -> Bool { @text.has(' ') }

pub fn parts_of(entries: [Entry]) -> List<Word> { entries.flat_map(entry => entry.parts) }

fn only_letters(text: Str) -> Word { text.char_list().filter(is_letter) }

// Returns the list's words in order, with any repeats.
pub fn parse_list(list: Str) -> List<Entry> {
  var entries = List<Entry>()
  for line in list.lines() {
    in_capitals = capitals(line)
    for written in unicode.split_where(in_capitals, is_separator) {
      if parse_word(written) is some(entry) { entries.push(entry) }
    }
  }

  entries
}

// Returns the spelling list's entries in order, with any repeats. A phrase is kept whole, unless
// it's the only entry, which is taken for a list that's typed on one line.
pub fn parse_spelling_list(list: Str) -> List<Entry> {
  var entries = List<Entry>()
  for line in list.lines() {
    in_capitals = capitals(line)
    for written in unicode.split_where(in_capitals, ends_entry) {
      if parse_entry(written) is some(entry) { entries.push(entry) }
    }
  }

  if entries.size == 1 { parse_list(list) } else { entries }
}

// Skips the numbering or bullet before the first word. Signs after it, as in `GO *`, don't make a
// phrase.
fn parse_entry(written: Str) -> Entry? {
  runs = unicode.words(written)
  first = try runs.find_where(has_letter)
  is_phrase = runs[first + 1..].any(run => has_letter(run) or has_digit(run))
  if not is_phrase { return parse_word(runs[first]) }

  parts = runs.filter_map(parse_word).flat_map(word => [word.letters] + word.parts)
  Entry {
    text: runs[first..].join(" "),
    letters: only_letters(written),
    parts: Set.of(parts).keys(),
  }
}

// Drops what's around a word, as in `1."CAT"`. Punctuation inside one stays, since there's no
// telling whether it divides two words, as in THEIR/THERE, or two syllables, as in NAP/KIN.
fn parse_word(written: Str) -> Entry? {
  pieces = pieces_of(written)
  if pieces.is_empty() { return none }

  var parts = pieces.map(only_letters)
  if pieces.size > 2 {
    // It may divide both, so DAN·GER/SM also has the parts that DANGER/SM has.
    unmarked = spell(written.char_list().filter(c => not may_divide_syllables(c)))
    parts = Set.of(parts + pieces_of(unmarked).map(only_letters)).keys()
  }

  Entry {
    text: if pieces.size == 1 { pieces[0] } else { written },
    letters: only_letters(written),
    parts,
  }
}

fn pieces_of(written: Str) -> List<Text> {
  dashed = with_dashes(written)
  unicode
    .split_where(dashed, c => not is_in_word(c))
    .map(piece => unquoted(unicode.trim_where(piece, is_hyphen)))
    .filter(piece => has_letter(piece))
}

// One hyphen joins a word, but two or more in a row are a typed dash, as in DANGER--A PERIL.
fn with_dashes(text: Str) -> Text {
  if not text.chars.any(is_hyphen) { return text }

  chars = text.char_list()
  var dashed = ""
  for run in chars.chunks_by(is_hyphen) {
    dashed.add(if run.size >= 2 and is_hyphen(run[0]) { "—" } else { spell(run) })
  }

  dashed
}

// An apostrophe at each end is a pair of quotes. One at just one end belongs to the word, as in
// GIRLS'.
fn unquoted(word: Str) -> Text {
  chars = word.char_list()
  is_quoted = chars.size >= 2 and is_apostrophe(chars[0]) and is_apostrophe(chars[chars.size - 1])
  if is_quoted { spell(chars[1..chars.size - 1]) } else { word }
}
