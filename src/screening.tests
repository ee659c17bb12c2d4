import ./cells { letters_of }
import ./helpers { read_words }
import ./lists { parse_dictionary }

test "each word is kept once, or left out once with its reason" {
  list = "listen tent don't TENT tt cow Listen net"
  screened = screen(parse_dictionary(list), Lexicon(read_words("{list} silent")), letters_of("tea"))

  expect screened.usable.map(word => spell(word)) == ["TENT", "NET"]
  expect screened.left_out.map(word => word.message()) == [
    "left out LISTEN: its letters also spell SILENT",
    "left out DON'T: it has a character that isn't a letter",
    "left out TT: its letters have only one order",
    "left out COW: it has none of the answer's letters",
  ]
}
