// Why each word in the pool may go on the sheet.
part of puzzle

// What's known of a word that may go on the sheet, given the usable spelling words.
spec fn is_offered(word: Word, request: Request, listed: [Word], usable_spelling: [Word]) -> Bool {
  has_one_reading(word, listed)
    and (any letter in request.answer { word.has(letter) })
    and (is_entry(word, request.spelling) or is_entry(word, request.review))
    and usable_spelling.has(word) == is_entry(word, request.spelling)
}

proof fn usable_words_are_offered(request: Request, listed: [Word]) {
  spec usable_spelling = usable_words(request.spelling, listed, request.answer)
  claim every word in usable_spelling { is_offered(word, request, listed, usable_spelling) }
  claim every word in usable_words(request.review, listed, request.answer) {
    is_offered(word, request, listed, usable_spelling)
  }
}
