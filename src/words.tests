fn texts(list: Str) -> List<Text> { parse_list(list).map(entry => entry.text) }

test "words are split at lines, spaces and commas, and lose what's around them" {
  expect texts(`1.cat 2)"dog" (fish). •bird* hen(2)`) == ["CAT", "DOG", "FISH", "BIRD", "HEN"]
  expect texts("cat\r\nDog, fish;bird\n\n1. 'owl'\n- hen")
    == ["CAT", "DOG", "FISH", "BIRD", "OWL", "HEN"]
  expect texts(" \n12 --").is_empty()
}

test "words that look alike are equal" {
  expect texts("\u{feff}café cafe\u{301} CA\u{ad}FÉ") == ["CAFÉ", "CAFÉ", "CAFÉ"]
  expect letters_of("niño").size == 4
}

test "a word with other characters stays whole, and is known by its letters" {
  entries = parse_list("don't x-ray 2nd किताब plain")
  expect entries.map(entry => entry.has_only_letters()) == [false, false, false, false, true]
  expect entries[0].letters == letters_of("dont")
}

test "a word isn't cut short where a letter was lost" {
  expect texts("caf\u{fffd}") == ["CAF\u{fffd}"]
}

test "any text gives only words of letters" (list: Text) {
  for entry in parse_list(list) {
    expect not entry.letters.is_empty() and entry.letters.all(unicode.is_letter)
  }
}

// Every character of the scripts and punctuation below the Chinese letters, and the wide forms.
fn many_chars() -> List<Char> {
  codes = List.filled_by(0x3400, i => i) + List.filled_by(0x100, i => 0xff00 + i)
  codes.filter_map(code => Char.of(u32(code)))
}

test "only a space, a comma or a semicolon ends a word" {
  for c in many_chars() {
    list = "nap{c}kin"
    is_between = c.is_space() or unicode.nfkc("{c}") is "," | ";" | "、" | "،" | "؛"
    expect texts(list) == if is_between { ["NAP", "KIN"] } else { [capitals(list)] }
  }
}

// These are what keyboards, phones and word processors give for an apostrophe.
const apostrophes: List<Char> = "'’‘´`ʼ′＇".char_list()

test "any apostrophe, anywhere in a word, stays in it and isn't a letter" {
  at = each(0..=5)
  word = "GIRLS"[..at] + "{each(apostrophes)}" + "GIRLS"[at..]
  letters = "GIRLS".char_list()
  for list in [word, "1. {word}", "\"{word}\",", "({word}).", "-{word}", "‘{word}’"] {
    expect parse_list(list) == [Entry { text: word, letters, parts: [letters] }]
    expect letters_of(list) == letters
  }
}

test "any two apostrophes around a word are quotes" {
  expect texts("{each(apostrophes)}owl{each(apostrophes)}") == ["OWL"]
}
