// Says what each character counts as, in a list or an answer.
import unicode
import ./words { spell }

// Returns the text in capitals, with accents joined to their letters and without invisible
// characters, so that words which look alike compare equal.
pub fn capitals(text: Str) -> Text {
  visible = text.char_list().filter(c => not unicode.is_default_ignorable(c))
  unicode.nfc(unicode.upper(spell(visible)))
}

// Unicode calls the stress marks and one of the apostrophes letters, but they don't get boxes.
pub fn is_letter(c: Char) -> Bool {
  unicode.is_letter(c) and not is_apostrophe(c) and not is_stress_mark(c)
}

pub fn is_right_to_left(letter: Char) -> Bool {
  unicode.script(letter) is :hebrew | :arabic | :syriac | :thaana | :nko | :adlam
}

pub fn has_letter(text: Str) -> Bool { text.chars.any(is_letter) }

pub fn has_digit(text: Str) -> Bool { text.chars.any(is_digit) }

// Some scripts' digits, such as Ethiopic's, aren't decimal. Numbering such as ① has no script.
fn is_digit(c: Char) -> Bool {
  unicode.is_digit(c)
    or c is '⁰' | '¹' | '²' | '³' | '⁴'..='⁹' | '₀'..='₉'
    or (unicode.category(c) is :other_number and unicode.script(c) is not :common)
}

pub fn is_apostrophe(c: Char) -> Bool { c is '\'' | '’' | '‘' | '´' | '`' | 'ʼ' | '′' | '＇' }

fn is_stress_mark(c: Char) -> Bool { c is 'ˈ' | 'ˌ' | 'ʹ' }

pub fn may_divide_syllables(c: Char) -> Bool {
  is_stress_mark(c) or c is '·' | '•' | '‧' | '*' | '.' | '|'
}

pub fn is_hyphen(c: Char) -> Bool { c is '-' | '‐' | '‑' }

// Digits and marks count, so that "2nd" stays whole and isn't read as the word ND. So does U+FFFD,
// which stands for a letter that an editor lost.
pub fn is_in_word(c: Char) -> Bool {
  is_letter(c)
    or is_apostrophe(c)
    or is_hyphen(c)
    or is_digit(c)
    or c == '\u{fffd}'
    or unicode.category(c).label.starts_with("M")
}

fn ends_line(c: Char) -> Bool { c is '\n'..='\r' | '\u{85}' | '\u{2028}' | '\u{2029}' }

pub fn ends_entry(c: Char) -> Bool {
  ends_line(c) or c is '\t' | ',' | ';' | '，' | '；' | '、' | '､' | '،' | '؛'
}

pub fn is_separator(c: Char) -> Bool { c.is_space() or ends_entry(c) }
