// Why the rows' circles add up to the answer, a word at a time.
part of rows

proof fn one_more_giver(gifts: [Gift], giver: Size) {
  claim every letter: Char {
    gifts.count(gift => gift.letter == letter and gift.giver < giver + 1)
      == gifts.count(gift => gift.letter == letter and gift.giver < giver)
        + gifts.count_of(Gift { letter, giver })
  }
}
