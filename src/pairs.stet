// Learns from a dictionary which letters tend to follow which, and which begin and end words.
import ./words { Word }

// This stands before a word's first letter and after its last. It can't be a letter.
const edge: Char = ' '

// Each pair counts as seen this many extra times, so that an unseen one is unlikely but possible.
const smoothing = 0.1

pub type Pairs {
  pair_counts: Map<(Char, Char), Int> = Map(),
  letter_counts: Map<Char, Int> = Map(),
}

pub fn Pairs.learn(dictionary: [Word]) -> Pairs {
  var pairs = Pairs {}
  for word in dictionary {
    for_each_pair(word, (first, second) => {
      pairs.pair_counts.increment((first, second))
      pairs.letter_counts.increment(first)
    })
  }

  pairs
}

fn for_each_pair(letters: [Char], visit: fn(Char, Char)) {
  var previous = edge
  for letter in letters {
    visit(previous, letter)
    previous = letter
  }

  visit(previous, edge)
}

// Returns how unlike the dictionary's words these letters look, as the negative logarithm of their
// likelihood. Of two orders of the same letters, the one that scores lower is easier to say.
pub fn Pairs.awkwardness(self, letters: [Char]) -> F64 {
  var total = 0.0
  for_each_pair(letters, (first, second) => { total -= @chance(first, second).ln() })
  total
}

// Returns the chance that `second` comes next after `first`.
fn Pairs.chance(self, first: Char, second: Char) -> F64 {
  together = F64(@pair_counts.get((first, second)) else 0)
  in_all = F64(@letter_counts.get(first) else 0)
  (together + smoothing) / (in_all + smoothing * F64(@letter_counts.size + 1))
}
