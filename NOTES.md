# Notes

## Open questions
- **How many words should a sheet have?** The spec doesn't say. It has as many as can each give the
  answer a letter, since the point is spelling practice, unless the teacher asks for fewer.
- **May the dictionary make up for a letter that no spelling word has?** It doesn't. The run fails
  and names the letters, since pupils haven't studied the dictionary's words.

## Rules that must always hold
1. The circled letters are exactly the letters of the riddle's answer, including repeats.
2. Every word on the sheet is one of my spelling words, is there once, and has a circled letter.
3. A word that has another anagram in either of my lists is never used.
4. A scramble has exactly its word's letters, and is never a word in either of my lists.
5. If my words can make a puzzle, I get one. If they can't, I'm told why.
6. The worksheet gives away no word and no answer, and the key is that same sheet filled in.
