// Shuffles a word so that it looks pronounceable, but not like itself.
import random { Rng }
import ./pairs { Pairs }
import ./words { Word, spell }

// What each trace of the real word costs, on the scale of `Pairs.awkwardness`, where one pair that
// the dictionary never has costs about 7.
const cost_of_kept_pair = 5.0
const cost_of_reversed_pair = 1.0
const cost_of_letter_in_place = 3.0
const extra_cost_of_first_letter = 10.0  // Readers recognize a word mostly by how it begins.
const cost_of_reading_backward = 20.0

// Sayable shuffles stumble on rude words, as THUNDER does with HENTURD. These English fragments
// cost more than any weak disguise of an ordinary word.
const cost_of_rudeness = 1000.0

const rude_fragments: List<Text> = """
  ANAL ANUS ARSE ASS BITCH BOOB BUTT CHINK COCK COON CRAP CUM CUNT DAMN DICK DIK DYKE FAG FART FUC FUK
  GOOK HELL HOMO JAP KIKE KKK NAZI NEGR NIG PAKI PEDO PENIS PISS POO PORN PUSS RAPE SEX SHAG SHIT SLAG
  SLUT SPAZ SPIC SUCK TARD TIT TURD TWAT WANK WHORE WOG
  """.words()
  .map(fragment => "{fragment}")

// The search is simulated annealing, run a few times from different random orders.
const restarts = 6
const swaps_per_letter = 60
const starting_temperature = 4.0

pub fn can_scramble(word: [Char]) -> Bool { word.any(letter => letter != word[0]) }

// Returns the best order of the word's letters that it finds, which is never the word itself. The
// first `kept` letters stay in place.
pub fn scramble(word: [Char], pairs: Pairs, edit rng: Rng, kept: Size = 0) -> Word {
  require kept < word.size and can_scramble(word[kept..])
  claim is_permutation(result, word)
  claim result != word
  claim result[..kept] == word[..kept]

  judge = Judge(word, pairs)
  movable = word[kept..]
  unlike = movable.find_where(letter => letter != movable[0]) else panic("the letters differ")
  var best = copy word
  best.swap(kept, kept + unlike)
  var best_cost = judge.cost(best)

  swaps = swaps_per_letter * word.size
  for _ in 0..restarts {
    invariant is_permutation(best, word) and best[..kept] == word[..kept]

    var order = copy word
    rng.shuffle(edit order[kept..])
    var cost = judge.cost(order)
    for swaps_left in reverse 0..swaps {
      invariant is_permutation(best, word) and best[..kept] == word[..kept]
      invariant is_permutation(order, word) and order[..kept] == word[..kept]

      i = kept + rng.below(movable.size)
      j = kept + rng.below(movable.size)
      order.swap(i, j)
      new_cost = judge.cost(order)
      if new_cost < best_cost and order != word {
        best = order
        best_cost = new_cost
      }

      temperature = starting_temperature * F64(swaps_left + 1) / F64(swaps)
      if rng.float() < ((cost - new_cost) / temperature).exp() {
        cost = new_cost
      } else {
        order.swap(i, j)
      }
    }
  }

  best
}

// Scores the orders of one word's letters.
type Judge {
  word: [Char],
  neighbors: Set<(Char, Char)>,
  possible_rudeness: List<Text>,
  pairs: read Pairs,
}

fn Judge.new(word: [Char], pairs: Pairs) -> Judge {
  var neighbors = Set<(Char, Char)>()
  for i in 1..word.size { neighbors.add((word[i - 1], word[i])) }
  possible_rudeness = rude_fragments.filter(fragment => fragment.char_list().all(c => word.has(c)))
  Judge { word, neighbors, possible_rudeness, pairs }
}

fn Judge.cost(self, order: [Char]) -> F64 {
  rudeness = if is_rude(order, @possible_rudeness) { cost_of_rudeness } else { 0.0 }
  @pairs.awkwardness(order) + @resemblance(order) + rudeness
}

fn is_rude(order: [Char], fragments: [Text]) -> Bool {
  text = spell(order)
  fragments.any(fragment => text.contains(fragment))
}

// Returns how much of the real word still shows in this order of its letters.
fn Judge.resemblance(self, order: [Char]) -> F64 {
  var total = if order[0] == @word[0] { extra_cost_of_first_letter } else { 0.0 }
  if order == @word.reversed() { total += cost_of_reading_backward }
  for i, letter in order {
    if letter == @word[i] { total += cost_of_letter_in_place }
    if i == 0 { continue }
    if @neighbors.has((order[i - 1], letter)) {
      total += cost_of_kept_pair
    } else if @neighbors.has((letter, order[i - 1])) {
      total += cost_of_reversed_pair
    }
  }

  total
}
