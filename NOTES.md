# Notes

## Rules that must always hold
1. The circled letters are exactly the letters of the riddle's answer, including repeats.
2. Every word on the sheet is from my spelling list or my review list, is there once, and has a
   circled letter. Exactly those that aren't spelling words are starred.
3. A word that has another anagram in any of my three lists is never used, even where that anagram
   is inside a phrase, or has syllable or stress marks.
4. A scramble has exactly its word's letters, and is never a word in any of my lists, whatever
   syllable or stress marks it has there.
5. If my words can make a puzzle, I get one. If they can't, I'm told why, and the reason is true. If
   my `--max-words` takes more than my `--max-steps` to settle, I'm told that.
6. The worksheet's boxes are empty, and the key is that same sheet filled in.
7. A sheet has no more words than my `--max-words`, counting both kinds.
8. Nothing on a page overlaps anything else, or runs off it.
9. No piece of an entry of several words goes on a sheet, unless I also listed it on its own or it's
   the file's only entry.
10. A sheet has no more review words than it needs, or I'm told that this wasn't settled.
11. A sheet has at least one spelling word.
12. A hinted sheet has the same words, order, circles and stars as the plain sheet from the same
    lists, options and seed.
13. Without `--hint`, nothing that's printed or saved has any trace of hints.
14. An underlined letter is in its place.
15. Every list that I name is read, or the run is refused.

## Other rules
- Case doesn't matter, and everything is shown in capitals. An accented letter is its own letter, so
  É can't supply an E.
- A spelling word with an apostrophe, a hyphen or a digit is left out, since boxes would misspell
  it. In any list such a word still counts by its letters, so IT'S rules out SIT.
- In the lists, a digit of any script, or a raised or lowered one, counts as 0 to 9 do, and a message
  shows it as it was typed. So CO₂ is left out, and DANGER¹ rules out GARDEN. A script's numerals
  count even if they aren't decimal, as Ethiopic's aren't. ①, ½ and Ⅳ aren't digits.
- A spelling word with other punctuation inside, such as NAP/KIN or THEIR/THERE, is left out too.
- A message names a divided dictionary word's joined letters, such as EARDM for EAR/DM, only if no
  other anagram is listed.
- In any list, two or more hyphens in a row count as a dash, so DANGER--A rules out GARDEN too.
  A message shows them as they were typed.
- Numbering, bullets, brackets, hyphens and other punctuation around a word are ignored, and so is a
  pair of quotes. An apostrophe at just one end, as in GIRLS', belongs to the word.
- An entry's first word is its first run of non-spaces that has a letter. If a letter or a digit of
  any script comes after that word and a space, the entry is more than one word, and that reason
  comes before any other. So "go (2)" is left out, but "go *" is GO.
- Such an entry is shown from its first word on, with single spaces. It rules out anagrams by each
  of its words, and by all its letters together, so A LOT rules out ALTO.
- A list with no words is refused.
- A word whose letters have only one order, or that has none of the answer's letters, is left out.
- Only spelling and review words supply the answer's letters. If together they lack one, the run
  fails and names it, and the dictionary doesn't make up for it.
- The review list is read as the spelling list is, and its words are usable on the same terms. It
  rules out anagrams even when no review word is needed.
- A word that's usable from both lists is a spelling word. One that the spelling list has only in a
  phrase, or with an apostrophe, is a review word.
- Review words also stand in when the spelling words have the letters, but not within `--max-words`.
- The seed chooses between equally few review words. If the steps run out during just that choice,
  the first such words that were found are used, with no message.
- Beside the review words go as many spelling words as can each give a letter. The seed mixes the
  rows of both kinds.
- If the spelling words are enough, and the review list rules none out, the sheet is the same as
  without `--review`.
- A review entry that's left out is reported only when letters are lacking and it has one of them.
  Those messages follow the spelling list's, in the file's order, and no entry is reported twice.
- If the letters can be supplied only with no spelling word on the sheet, the run fails and says so.
  If the steps run out before that's known, it gives up.
- Only the answer's letters get boxes. Its digits, punctuation and emoji are printed as they are.
- Only the letters of a right-to-left script get an answer refused, and not its digits or
  punctuation. A script that README.md doesn't name, such as Mandaic, gets left-to-right boxes.
- Circles are spread as evenly over the chosen words as their letters allow.
- If the circles would spell the answer in reading order, the words are listed in reverse. They may
  still spell it, as when the answer is the sheet's only word.
- Letter pairs are learned from the dictionary alone, and from a divided word's parts. Runs of three
  vowels or consonants are avoided too, where the vowels are A, E, I, O, U and Y, with or without
  accents.
- With `--hint`, a scramble begins with its word's first letter, unless all the word's other letters
  are the same. There's no message about such a word.
- The instructions of a hinted sheet explain the underline, even if no word could have one.
- A hint is kept even if every order that it leaves has a rude fragment, as with CMU.
- The same lists, options and seed always give the same sheet.
- A sheet is always one US Letter page, and shrinks its boxes to fit.
- A run replaces the worksheet and key in its folder. If there's no puzzle, it leaves them alone. If
  saving fails, the old key may be gone.
