// Learns from a dictionary which letters tend to stand together, and where in a word they do.
import unicode
import ./words { Word }

// Each place has its own counts, since NT often closes a word but never opens one.
type Place = opening | inside | closing

// A pair that the dictionary never has is treated as this much rarer than chance.
const unseen_odds = 0.001

// Pairs alone would allow LKNT, so each third vowel or consonant in a row costs extra.
const cost_of_run = 3.5

pub type Pairs {
  // How many times more common each pair is than if the dictionary's letters fell at random.
  odds: Map<(Place, Char, Char), F64>,
  vowels: Set<Char>,
}

pub fn Pairs.learn(dictionary: [Word]) -> Pairs {
  var pair_counts = Map<(Place, Char, Char), Int>(), place_counts = Map<Place, Int>()
  var letter_counts = Map<Char, Int>()
  for word in dictionary {
    for letter in word { letter_counts.increment(letter) }
    for i in 1..word.size {
      place = place_of(i, word.size)
      pair_counts.increment((place, word[i - 1], word[i]))
      place_counts.increment(place)
    }
  }

  total = F64(letter_counts.values().sum())
  var odds = Map<(Place, Char, Char), F64>()
  for (place, first, second), count in pair_counts {
    chance = F64(letter_counts[first]) / total * F64(letter_counts[second]) / total
    odds[(place, first, second)] = F64(count) / (chance * F64(place_counts[place]))
  }

  Pairs { odds, vowels: Set.of(letter_counts.keys().filter(is_vowel)) }
}

// Returns the place of the pair whose second letter is at this index.
fn place_of(second: Int, size: Int) -> Place {
  if second == 1 { :opening } else if second == size - 1 { :closing } else { :inside }
}

fn is_vowel(letter: Char) -> Bool {
  unicode.nfd("{letter}")[0] is 'A' | 'E' | 'I' | 'O' | 'U' | 'Y'
}

// Returns how unlike the dictionary's words these letters look. Of two orders of the same letters,
// the one that scores lower is easier to say.
pub fn Pairs.awkwardness(self, letters: [Char]) -> F64 {
  var total = 0.0, run = 1
  for i in 1..letters.size {
    (first, second) = (letters[i - 1], letters[i])
    odds = @odds.get((place_of(i, letters.size), first, second)) else unseen_odds
    total -= odds.ln()

    run = if @vowels.has(first) == @vowels.has(second) { run + 1 } else { 1 }
    if run >= 3 { total += cost_of_run }
  }

  total
}
