// Chooses words that supply the answer, with as few review words among them as it can.
import ./cover { OutOfSteps, Room, can_supply, covers, find, needs_reviews, reviews_in }
import ./words { Word }

pub data Choice {
  chosen: List<Size>,
  least_review: Size,  // Any choice needs this many review words. The true least may be higher.
}

pub fn review_count(chosen: [Size], first_review: Size) -> Size {
  claim result == reviews_in(chosen, first_review)

  chosen.count(word => word >= first_review)
}

// The review words are those from the index `first_review` on. Returns none if no `max_words` words
// supply the answer. All its searches share `max_steps`, and it fails only if they run out before
// it has any choice.
pub fn choose(
  words: [Word],
  first_review: Size,
  answer: [Char],
  max_words: Int,
  max_steps: Int,
  seed: Int,
) -> Choice? {
  require first_review <= words.size, max_words >= 0

  spec spelling = words[..first_review]
  spec review_words = words.size - first_review
  claim if succeeds and result is some(choice) {
    choice.chosen.size <= max_words
      and covers(words, choice.chosen, answer)
      and needs_reviews(words, spelling, answer, max_words, choice.least_review)
      and reviews_in(choice.chosen, first_review) <= review_words
      and choice.least_review <= review_words
  }

  claim if succeeds and result is none { not can_supply(words, answer, max_words) }
  claim if max_words >= words.size { succeeds }
  claim terminates

  var steps_left = max_steps, least_review: Size = 0
  var room = Room { words: max_words, review_words: 0, first_review }
  has_review = first_review < words.size
  proof cover.no_choice_at_all(words, first_review, answer, max_words)

  // The spelling words get the first try, so that a review list costs them no steps.
  {
    if find(words, answer, room, edit steps_left) is some(chosen) {
      return Choice { chosen, least_review }
    }

    if not has_review { return none }
    least_review = 1
  } catch OutOfSteps {} {
    // Review words may finish the answer without a dead end, which takes no steps.
    if not has_review { fail OutOfSteps {} }
  }

  // Any choice will do at first, so that there's one to keep if the steps run out.
  room.review_words = words.size - first_review
  var chosen = try find(words, answer, room, edit steps_left)
  while review_count(chosen, first_review) > least_review {
    // The fewest lies between these two counts, and each search brings them closer.
    invariant needs_reviews(words, spelling, answer, max_words, least_review)
    decreases reviews_in(chosen, first_review) - least_review

    room.review_words = review_count(chosen, first_review) - 1
    match (find(words, answer, room, edit steps_left) catch _ { break }) {
      some(better) => chosen = better
      none => least_review = room.review_words + 1
    }
  }

  // Those searches favor long words. This one lets the seed choose between equally few.
  if review_count(chosen, first_review) == least_review {
    room.review_words = least_review
    drawn = find(words, answer, room, edit steps_left, :at_random(seed)) catch _ { none }
    if drawn is some(other) { chosen = other }
  }

  Choice { chosen, least_review }
}
