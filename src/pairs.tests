import ./words { letters_of }

fn learned(list: Str) -> Pairs {
  Pairs.learn(words.parse_list(list).map(entry => entry.letters))
}

fn Pairs.prefers(self, easier: Str, harder: Str) -> Bool {
  @awkwardness(letters_of(easier)) < @awkwardness(letters_of(harder))
}

test "what looks pronounceable depends on the dictionary" {
  expect learned("black blue blend sock").prefers("block", "lbokc")
  expect learned("lbakc lbue lbend sokc").prefers("lbokc", "block")
}

test "it learns how words begin and end" {
  expect learned("ax ay").prefers("ab", "ba")
  expect learned("xa ya").prefers("ba", "ab")
}

test "letters that it never saw have a finite score" {
  expect learned("cat").awkwardness(letters_of("zzq")) < F64.infinity()
  expect learned("").awkwardness(letters_of("zzq")) < F64.infinity()
}
