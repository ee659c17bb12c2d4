import ./cells { letters_of }
import ./helpers { read_words }

fn lexicon_of(list: Str) -> Lexicon { Lexicon(read_words(list)) }

test "an anagram is found, whatever its case or punctuation" {
  lexicon = lexicon_of("listen Silent sit it's")
  expect lexicon.anagram_of(letters_of("listen")) == letters_of("silent")
  expect lexicon.anagram_of(letters_of("sit")) == letters_of("its")
}

test "a word isn't its own anagram, and repeated letters count" {
  lexicon = lexicon_of("apple Apple leap appeal")
  expect lexicon.anagram_of(letters_of("apple")) is none
}
