import ./cells { Cell, cells_of, letters_of }
import ./characters { capitals }

fn texts(list: Str) -> List<Text> { parse_dictionary(list).map(entry => entry.text) }

test "words are split at lines, spaces and commas, and lose what's around them" {
  expect texts(`1.cat 2)"dog" (fish). •bird* hen(2)`) == ["CAT", "DOG", "FISH", "BIRD", "HEN"]
  expect texts("cat\r\nDog, fish;bird\n\n1. 'owl'\n- hen")
    == ["CAT", "DOG", "FISH", "BIRD", "OWL", "HEN"]
  expect texts(" \n12 --").is_empty()
}

test "words that look alike are equal" {
  expect texts("\u{feff}café cafe\u{301} CA\u{ad}FÉ") == ["CAFÉ", "CAFÉ", "CAFÉ"]
  expect letters_of("niño").size == 4
}

test "a word with other characters stays whole, and is known by its letters" {
  entries = parse_dictionary("don't x-ray 2nd किताब plain")
  expect entries.map(entry => entry.has_only_letters()) == [false, false, false, false, true]
  expect entries[0].letters == letters_of("dont")
}

test "a word isn't cut short where a letter was lost" {
  expect texts("caf\u{fffd}") == ["CAF\u{fffd}"]
}

test "any text gives only words of letters" (list: Text) {
  for entry in parse_dictionary(list) {
    expect not entry.letters.is_empty() and entry.letters.all(unicode.is_letter)
  }
}

// Every character of the scripts and punctuation below the Chinese letters, and the wide forms.
fn many_chars() -> List<Char> {
  codes = List.filled_by(0x3400, i => i) + List.filled_by(0x100, i => 0xff00 + i)
  codes.filter_map(code => Char.of(u32(code)))
}

test "only a space, a comma or a semicolon ends a word" {
  for c in many_chars() {
    list = "nap{c}kin"
    is_between = c.is_space() or unicode.nfkc("{c}") is "," | ";" | "、" | "،" | "؛"
    expect texts(list) == if is_between { ["NAP", "KIN"] } else { [capitals(list)] }
  }
}

fn spelling_texts(list: Str) -> List<Text> { parse_class_list(list).map(entry => entry.text) }

test "only a line's end, a tab, a comma or a semicolon ends an entry" {
  for c in many_chars() {
    is_end = "\n\r\u{b}\u{c}\u{85}\u{2028}\u{2029}\t,;、،؛".contains(unicode.nfkc("{c}"))
    whole = if c.is_space() { "NAP KIN" } else { capitals("nap{c}kin") }
    expect spelling_texts("nap{c}kin\ngo")
      == if is_end { ["NAP", "KIN", "GO"] } else { [whole, "GO"] }
  }
}

test "a phrase is shown from its first word on, and a sign after a word doesn't make one" {
  expect spelling_texts("• 1. ice  cream *\n2.hot dog\na) cat\ngo (2)\n'a lot'\n3 up ✓ ʼ\n")
    == ["ICE CREAM *", "2.HOT DOG", "A) CAT", "GO (2)", "'A LOT'", "UP"]
}

test "a list of one word to a line is read as a dictionary is" (lines: List<Text>) {
  list = lines.map(line => unicode.words(line).join("")).join("\n")
  expect parse_class_list(list) == parse_dictionary(list)
}

test "a word rules out the same anagrams inside a phrase as outside one" (text: Text) {
  list = "go\nthe {text}"
  listed = parse_class_list(list).flat_map(entry => [entry.letters] + entry.parts)
  for word in parse_dictionary(list) {
    expect listed.has(word.letters) and word.parts.all(part => listed.has(part))
  }
}

// A row of hyphens, of any of the three kinds.
type Hyphens = List<HyphenKind> where 2 <= it.size <= 5

table HyphenKind | text: Str {
  ascii          | "-"
  typeset        | "‐"
  no_break       | "‑"
}

table Piece  | text: Str {
  word       | "cat"
  hyphenated | "x-ray"
  number     | "2"
  apostrophe | "'"
  slash      | "/"
  dot        | "·"
  space      | " "
  new_line   | "\n"
  dash       | "—"
}

test "in either list, a row of hyphens is read as a dash is" (
  pieces: List<Piece>,
  hyphens: Hyphens,
) {
  list = "nap—" + pieces.map(piece => piece.text).join("")
  typed = list.replace("—", hyphens.map(hyphen => hyphen.text).join(""))
  expect readings(parse_dictionary(typed)) == readings(parse_dictionary(list))
  expect readings(parse_class_list(typed)) == readings(parse_class_list(list))
}

// All that matters of each entry but its text, which keeps a dash as it was typed.
fn readings(entries: [Entry]) -> List<(List<Text>, Bool, Bool)> {
  entries.map(entry => {
    spelled = ([entry.letters] + entry.parts).map(word => spell(word))
    (spelled, entry.has_only_letters(), entry.is_phrase())
  })
}

test "in a list or an answer, a stress mark is read as a syllable's dot is" (pieces: List<Piece>) {
  mark = each("\u{2c8}", "\u{2cc}", "\u{2b9}")
  list = each("·", "nap·") + pieces.map(piece => piece.text).join("")
  marked = list.replace("·", mark)
  expect readings(parse_dictionary(marked)) == readings(parse_dictionary(list))
  expect readings(parse_class_list(marked)) == readings(parse_class_list(list))
  expect cells_of(marked)
    == cells_of(list).map(cell => if cell == :sign("·") { Cell.sign(mark) } else { cell })
}

test "a letter that looks like a mark is still a letter" {
  word = each("Hawaiʻi", "コーヒー")
  expect parse_dictionary(word)[0].letters == unicode.upper(word).char_list()
  expect letters_of(word) == unicode.upper(word).char_list()
}

// Unicode doesn't count the raised, lowered or Ethiopic digits among its decimal ones.
fn every_digit() -> List<Char> {
  decimal =
    List.filled_by(0x20000, i => i).filter_map(code => Char.of(u32(code))).filter(unicode.is_digit)
  decimal + "⁰¹²³⁴⁵⁶⁷⁸⁹₀₁₂₃₄₅₆₇₈₉፩፪፫፬፭፮፯፰፱".char_list()
}

test "every digit, wherever it is in an entry, is read as 2 is, and shown as it was typed" {
  list = "co2\n2nd\nh2o\n2.go\n2) go\ngo(2)\ngo 2\ngo-2\ngo–2\n'go2'\ngo2/SM\n22\n"
  for digit in every_digit() {
    typed = list.replace("2", "{digit}")
    expect readings(parse_dictionary(typed)) == readings(parse_dictionary(list))
    expect readings(parse_class_list(typed)) == readings(parse_class_list(list))
    expect spelling_texts(typed) == spelling_texts(list).map(text => text.replace("2", "{digit}"))
  }
}

test "a number that has its own circle, brackets or full stop is numbering" {
  number = each("①", "⑳", "❶", "⑴", "⒈", "㈠")
  expect spelling_texts("{number}go\nup {number}") == ["GO", "UP"]
}

test "a number after a dash is dropped, and neither a hyphen nor an apostrophe divides a word" {
  expect texts("COVID–19 -ing") == ["COVID", "ING"]
  expect parts_of(parse_dictionary("danger's danger-zone")).map(part => spell(part))
    == ["DANGERS", "DANGERZONE"]
}

test "one hyphen joins a word" {
  expect parse_dictionary("x{each(HyphenKind.all).text}ray")[0].parts == [letters_of("xray")]
}

// These are what keyboards, phones and word processors give for an apostrophe.
const apostrophes: List<Char> = "'’‘´`ʼ′＇".char_list()

test "any apostrophe, anywhere in a word, stays in it and isn't a letter" {
  at = each(0..=5)
  word = "GIRLS"[..at] + "{each(apostrophes)}" + "GIRLS"[at..]
  letters = "GIRLS".char_list()
  for list in [word, "1. {word}", "\"{word}\",", "({word}).", "-{word}", "‘{word}’"] {
    expect parse_dictionary(list) == [Entry { text: word, letters, parts: [letters] }]
    expect letters_of(list) == letters
  }
}

test "any two apostrophes around a word are quotes" {
  expect texts("{each(apostrophes)}owl{each(apostrophes)}") == ["OWL"]
}
