import ./cells { letters_of }
import ./lists { parse_dictionary }

test "each word is kept once, or left out once with its reason" {
  spelling = parse_dictionary("listen tent don't TENT tt cow Listen net")
  listed = (spelling + parse_dictionary("silent")).map(entry => entry.letters)
  screened = screen(spelling, Lexicon(listed), letters_of("tea"))

  expect screened.usable.map(word => spell(word)) == ["TENT", "NET"]
  expect screened.left_out.map(word => word.message()) == [
    "left out LISTEN: its letters also spell SILENT",
    "left out DON'T: it has a character that isn't a letter",
    "left out TT: its letters have only one order",
    "left out COW: it has none of the answer's letters",
  ]
}
