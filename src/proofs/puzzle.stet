// Why each word in the pool may go on the sheet, and is of the kind that its place there says.
part of puzzle

// What's known of a word that may go on the sheet, given the usable spelling words.
spec fn is_offered(word: Word, request: Request, listed: [Word], own: [Word]) -> Bool {
  has_one_reading(word, listed)
    and (any letter in request.answer { word.has(letter) })
    and (is_entry(word, request.spelling) or is_entry(word, request.review))
    and own.has(word) == is_entry(word, request.spelling)
}

proof fn lists_of(request: Request, listed: [Word]) {
  spec own = usable_words(request.spelling, listed, request.answer)
  claim every word in own { is_offered(word, request, listed, own) }
  claim every word in usable_words(request.review, listed, request.answer) {
    is_offered(word, request, listed, own)
  }
}
