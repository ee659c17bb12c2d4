# Notes

## Rules that must always hold
1. The circled letters are exactly the letters of the riddle's answer, including repeats.
2. Every word on the sheet is from my spelling list or my review list, is there once, and has a
   circled letter. Exactly those that aren't spelling words are starred.
3. A word that has another anagram in any of my three lists is never used, even where that anagram
   is inside a phrase, or has syllable or stress marks.
4. A scramble has exactly its word's letters, and is never a word in any of my lists, whatever
   syllable or stress marks it has there.
5. If my words can make a puzzle, I get one. If they can't, I'm told why, and the reason is true. If
   my `--max-words` takes more than my `--max-steps` to settle, I'm told that.
6. The worksheet's boxes are empty, and the key is that same sheet filled in.
7. A sheet has no more words than my `--max-words`, counting both kinds.
8. Nothing on a page overlaps anything else, or runs off it.
9. No piece of an entry of several words goes on a sheet, unless I also listed it on its own or it's
   the file's only entry.
10. A sheet has no more review words than it needs, or I'm told that this wasn't settled.
11. A sheet has at least one spelling word.
12. A hinted sheet has the same words, order, circles and stars as the plain sheet from the same
    lists, options and seed.
13. Without `--hint`, nothing that's printed or saved has any trace of hints.
14. An underlined letter is in its place.
15. Every list that I name is read, or the run is refused.

## Other rules
These add to what SPEC.md and README.md say.

### Reading the lists
- Numbering, bullets, brackets and other punctuation around a word are ignored, and so is a pair of
  quotes. An apostrophe at just one end, as in GIRLS', belongs to the word.
- Inside a word of any list, a digit doesn't divide it, so DANGER¹ rules out GARDEN. Two or more
  hyphens in a row do, as a dash would, so DANGER--A rules it out too. A message shows either as it
  was typed.
- A digit of any script, or a raised or lowered one, counts as 0 to 9 do, so CO₂ is left out. A
  script's numerals count even if they aren't decimal, as Ethiopic's aren't. ①, ½ and Ⅳ aren't
  digits.
- An entry's first word is its first run of non-spaces that has a letter. If a letter or a digit
  comes after that word and a space, the entry is more than one word, so "go (2)" is left out, but
  "go *" is GO. Such an entry rules out anagrams by each of its words, and by all its letters
  together, so A LOT rules out ALTO.

### Messages
- An entry of several words is left out for that reason before any other. It's shown from its first
  word on, with single spaces.
- A message names a divided dictionary word's joined letters, such as EARDM for EAR/DM, only if no
  other anagram is listed.
- Messages about review entries follow the spelling list's, in the file's order, and no entry is
  reported twice.
- If the steps run out before it's known whether a sheet can have a spelling word, the run gives up.

### Choosing and scrambling the words
- Review words also stand in when the spelling words have the letters, but not within `--max-words`.
  Beside them go as many spelling words as can each give a letter.
- If the steps run out while the seed chooses between equally few review words, the first such words
  that were found are used, with no message.
- The seed mixes the rows of spelling and review words. If the circles would then spell the answer
  in reading order, the rows are reversed. They may still spell it, as when the answer is the only
  word.
- Letter pairs are learned from the dictionary alone, and from a divided word's parts. Runs of three
  vowels or consonants are avoided too, where the vowels are A, E, I, O, U and Y, with or without
  accents.
- A hint is kept even if every order that it leaves has a rude fragment, as with CMU.

### The pages
- Only the answer's letters get boxes. Its digits, punctuation and emoji are printed as they are,
  even those of a right-to-left script. A right-to-left script that README.md doesn't name, such as
  Mandaic, gets left-to-right boxes.
- The instructions of a hinted sheet explain the underline, even if no word could have one.
- The boxes shrink to fit the page.
- If there's no puzzle, the pages in the folder are left alone. If saving fails, the old key may be
  gone.
