import random
import ./cells { letters_of }
import ./helpers { WordShape, read_words }
import ./words { spell }

fn shared_out(list: Str, answer: Str, max_words: Size = 99, review: Str = "") -> List<Text> {
  candidates = read_words("{list} {review}")
  letters = letters_of(answer)
  var shares = Shares(candidates, letters, List.filled_by(candidates.size, word => word))
  shares.spread(max_words, list.words().count())
  List.filled_by(candidates.size, word => spell(shares.of(word).sorted()))
}

test "a word gives a letter no more often than it has it" {
  expect shared_out("eel bed", "eee") == ["EE", "E"]
}

test "a word gets in by a chain of trades" {
  // Only the second word can give up A, and only if it takes B from the first.
  expect shared_out("bc ab ax", "abc") == ["C", "B", "A"]
}

test "a word that has nothing to give is left out" {
  expect shared_out("ab xy ax", "ab") == ["B", "", "A"]
}

test "shares are even, among no more words than were asked for" {
  shares = shared_out("abcdef fedcba cdefab badcfe", "abcdef", max_words: 3)
  expect shares.map(share => share.size) == [2, 2, 2, 0]
}

test "a review word that's needed gets an even share, and no other is brought in" {
  expect shared_out("abc", "abcd", review: "cd abcd") == ["AB", "CD", ""]
}

test "evening out goes on for as many rounds as it takes" {
  expect shared_out("abcdefgh hgfedcba", "abcdefgh").map(share => share.size) == [4, 4]
}

// The sum of the squares of the shares, which is least when they're most even.
fn unevenness(givers: [Size]) -> Int { givers.sum(giver => givers.count(other => other == giver)) }

// Returns the least unevenness of any way to share the answer among `members`, by trying them all.
fn least_unevenness(candidates: [Word], members: [Size], answer: [Char], givers: [Size]) -> Int? {
  if givers.size == answer.size { return unevenness(givers) }

  letter = answer[givers.size]
  scores = members.filter_map(word => {
    given =
      List.filled_by(givers.size, i => i).count(i => givers[i] == word and answer[i] == letter)
    if given == candidates[word].count(own => own == letter) { return none }
    least_unevenness(candidates, members, answer, givers + [word])
  })

  scores.min()
}

test "no other way to share among the same words is more even" (seed: u32) {
  var rng = random.new(seed)
  candidates = WordShape { alphabet: "ABCDE", max_size: 5 }.words(4, edit rng)
  var letters = candidates.flat_map(word => word)
  rng.shuffle(edit letters)
  answer = letters.first_items(1 + rng.below(8))

  var shares = Shares(candidates, answer, [0, 1, 2, 3])
  shares.spread(1 + rng.below(4), each(4, rng.below(4)))
  givers = shares.gifts.map(gift => gift.giver)
  expect least_unevenness(candidates, Set.of(givers).keys(), answer, []) == unevenness(givers)
}
