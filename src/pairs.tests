import ./cells { letters_of }
import ./helpers { read_words }

fn learned(list: Str) -> Pairs { Pairs.learn(read_words(list)) }

fn Pairs.prefers(self, easier: Str, harder: Str) -> Bool {
  @awkwardness(letters_of(easier)) < @awkwardness(letters_of(harder))
}

test "what looks pronounceable depends on the dictionary" {
  expect learned("black blue blend sock").prefers("block", "lbokc")
  expect learned("lbakc lbue lbend sokc").prefers("lbokc", "block")
}

test "a pair that closes words isn't thought to open them" {
  expect learned("tent hunt mint").prefers("oont", "ntoo")
}

test "a run of consonants is awkward, even if each pair in it is known" {
  expect learned("alkyl acknow until élan banana").prefers("alékanat", "aaélknta")
}

test "letters that it never saw have a finite score" {
  expect learned("cat").awkwardness(letters_of("zzq")) < F64.infinity()
  expect learned("").awkwardness(letters_of("zzq")) < F64.infinity()
}
