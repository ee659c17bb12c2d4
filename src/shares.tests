import ./words { letters_of, spell }

fn shared_out(list: Str, answer: Str, max_words: Size = 99) -> List<Text> {
  candidates = words.parse_list(list).map(entry => entry.letters)
  letters = letters_of(answer)
  var shares = Shares(candidates, letters, List.filled_by(candidates.size, word => word))
  shares.spread(max_words)
  List.filled_by(candidates.size, word => spell(shares.of(word).sorted()))
}

test "a word gives a letter no more often than it has it" {
  expect shared_out("eel bed", "eee") == ["EE", "E"]
}

test "a word gets in by a chain of trades" {
  // Only the second word can give up A, and only if it takes B from the first.
  expect shared_out("bc ab ax", "abc") == ["C", "B", "A"]
}

test "a word that has nothing to give is left out" {
  expect shared_out("ab xy ax", "ab") == ["B", "", "A"]
}

test "shares are even, among no more words than were asked for" {
  shares = shared_out("abcdef fedcba cdefab badcfe", "abcdef", max_words: 3)
  expect shares.map(share => share.size) == [2, 2, 2, 0]
}
