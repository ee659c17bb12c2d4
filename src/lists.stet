// Reads the entries of a spelling list, a review list or a dictionary.
import unicode
import ./characters {
  capitals, ends_entry, has_digit, has_letter, is_apostrophe, is_hyphen, is_in_word, is_letter,
  is_separator, may_divide_syllables,
}
import ./words { Word, spell }

pub data Entry {
  text: Text,  // This is the word or phrase in capitals, with any punctuation that belongs to it.
  letters: Word,
  // The words that it may stand for, which rule out their anagrams. THEIR/THERE has two, and so has
  // ICE CREAM, or a spell checker's DANGER/SM. Most entries have one, which is `letters`.
  parts: List<Word>,
}

// Returns false for a word such as DON'T, which boxes of letters would misspell.
pub fn Entry.has_only_letters(self) -> Bool { @text.char_count() == @letters.size }

// Returns true for an entry of several words, such as ICE CREAM or WEEK 3.
pub fn Entry.is_phrase(self) -> Bool { @text.has(' ') }

pub fn parts_of(entries: [Entry]) -> List<Word> { entries.flat_map(entry => entry.parts) }

// Returns the dictionary's words in order, with any repeats. Spaces always separate them.
pub fn parse_dictionary(list: Str) -> List<Entry> { entries_in(list, is_separator, parse_word) }

// Returns the entries of a spelling or review list in order, with any repeats. A phrase is kept
// whole, unless it's the only entry, which is taken for a list that's typed on one line.
pub fn parse_class_list(list: Str) -> List<Entry> {
  entries = entries_in(list, ends_entry, parse_entry)
  if entries.size == 1 { parse_dictionary(list) } else { entries }
}

// Puts the list in capitals, cuts it wherever `is_end` says, and parses what's between the cuts.
fn entries_in(list: Str, is_end: fn(Char) -> Bool, parse: fn(Str) -> Entry?) -> List<Entry> {
  var entries = List<Entry>()
  for line in list.lines() {
    in_capitals = capitals(line)
    for written in unicode.split_where(in_capitals, is_end) {
      if parse(written) is some(entry) { entries.push(entry) }
    }
  }

  entries
}

// Skips the numbering or bullet before the first word. Signs after it, as in `GO *`, don't make a
// phrase.
fn parse_entry(written: Str) -> Entry? {
  runs = unicode.words(written)
  first = try runs.find_where(has_letter)
  is_phrase = runs[first + 1..].any(run => has_letter(run) or has_digit(run))
  if not is_phrase { return parse_word(runs[first]) }

  parts = runs.filter_map(parse_word).flat_map(word => [word.letters] + word.parts)
  Entry {
    text: runs[first..].join(" "),
    letters: drop_non_letters(written),
    parts: Set.of(parts).keys(),
  }
}

// Drops what's around a word, as in `1."CAT"`. Punctuation inside one stays, since there's no
// telling whether it divides two words, as in THEIR/THERE, or two syllables, as in NAP/KIN.
fn parse_word(written: Str) -> Entry? {
  pieces = pieces_of(written)
  if pieces.is_empty() { return none }

  var parts = pieces.map(drop_non_letters)

  // Punctuation may divide both syllables and words, so DAN·GER/SM also has the parts that
  // DANGER/SM has. That takes three pieces. Two could only join into the whole, which is `letters`.
  if pieces.size > 2 {
    unmarked = spell(written.char_list().filter(c => not may_divide_syllables(c)))
    parts = Set.of(parts + pieces_of(unmarked).map(drop_non_letters)).keys()
  }

  Entry {
    text: if pieces.size == 1 { pieces[0] } else { written },
    letters: drop_non_letters(written),
    parts,
  }
}

// This only filters, so it's for text that's already in capitals. For text as it was typed, use
// `cells.letters_of`.
fn drop_non_letters(in_capitals: Str) -> Word { in_capitals.char_list().filter(is_letter) }

// Cuts the text at punctuation, and returns the pieces that have a letter.
fn pieces_of(written: Str) -> List<Text> {
  dashed = with_dashes(written)
  unicode
    .split_where(dashed, c => not is_in_word(c))
    .map(piece => unquoted(unicode.trim_where(piece, is_hyphen)))
    .filter(piece => has_letter(piece))
}

// One hyphen joins a word, but two or more in a row are a typed dash, as in DANGER--A PERIL.
fn with_dashes(text: Str) -> Text {
  if not text.chars.any(is_hyphen) { return text }

  chars = text.char_list()
  var dashed = ""
  for run in chars.chunks_by(is_hyphen) {
    dashed.add(if run.size >= 2 and is_hyphen(run[0]) { "—" } else { spell(run) })
  }

  dashed
}

// An apostrophe at each end is a pair of quotes. One at just one end belongs to the word, as in
// GIRLS'.
fn unquoted(word: Str) -> Text {
  chars = word.char_list()
  is_quoted = chars.size >= 2 and is_apostrophe(chars[0]) and is_apostrophe(chars[chars.size - 1])
  if is_quoted { spell(chars[1..chars.size - 1]) } else { word }
}
