# Reviews

## 2027-01-09, at d74b966

### What was tried
- 6,000 small random sets of lists, with and without `--hint`, `--review`, `--max-words` and a low
  `--max-steps`, against a separate search of all puzzles. The words, circles, stars, refusals,
  underlines and both saved pages were right every time.
- 16,000 words from English text, plain and hinted. No scramble had a listed rude fragment.
- 190 runs with up to 15,000 review words and answers of up to 92 letters. Most took under a second,
  and the slowest 36 seconds.
- Odd numbering, quotes, spaces, digits and scripts, several dictionary formats, a file cut short,
  links, pipes, a full output device and eight runs into one folder at once. Two pages were looked
  at in Chromium.

### Bugs, worst first
Each was run as `tmp/main -w words.txt -d dictionary.txt -r 'What?' -a ANSWER -o out`, with `zebra`
as the dictionary unless another is given.

1. **A dictionary word with syllable marks doesn't rule out its anagram, and can be the scramble.**
   - Input: the word `garden`, the dictionary `dan·ger` and `ze·bra`, and the answer `Red`.
     `dan•ger`, `dan*ger`, `dan.ger` and `dan/ger` do the same.
   - Right: GARDEN is left out, by SPEC.md and by rules 3 and 4 in NOTES.md. That's what happens when
     the same `dan·ger` is in the spelling or review list, or the dictionary has `dan-ger`.
   - Seen: exit 0, no message, and `DANGER  GA(R)(D)(E)N`.
2. **A riddle in a right-to-left script is drawn out of order.**
   - Input: the word `monkey`, the answer `Key`, and `-r 'איך אומרים bear בעברית?'`, which is "How do
     you say bear in Hebrew?"
   - Right: it reads from the right, with the question mark at the far left. README.md says that the
     riddle may have any script.
   - Seen: in Chromium the opening words are at the left and the last word at the right, so a pupil
     reads "?in Hebrew bear how do you say". A riddle that's all Hebrew keeps its word order, but
     its question mark also comes before its first word. There's no message.
3. **A word that begins or ends with a digit other than 0 to 9 goes on the sheet without it.**
   - Input: the word `CO₂` and the answer `Co`, or the word `２nd` (a full-width 2) and the answer `N`.
   - Right: it's left out with a message, as `CO2`, `H₂O` and `2nd` are. NOTES.md says that a word
     with a digit is left out, since boxes would misspell it.
   - Seen: exit 0, no message, and `OC  (C)(O)` or `DN  (N)D`. `cm²` likewise becomes CM.

### For the owner to decide
These follow README.md and NOTES.md as they stand, but could spoil a sheet. None gives a warning.
- **Things that aren't spelling words can go on the sheet as if they were.** A heading `Spelling`
  does, and so does a second column (NOUN, from `garden`, a tab and `noun`), or a Roman numeral (IV,
  from `iv.`, a tab and `monkey`).
- **A list whose only entry is a phrase is split.** A review list of just `ice cream` puts ICE on the
  sheet.
- **A hint can force a rude scramble.** With `--hint`, CMU is shown as CUM, though that's on the
  program's own list. None of the 16,000 words above was affected.
- **A hinted sheet has no hint for words such as EGG**, which is shown as GEG. This is the open
  question in NOTES.md.
- **Capitals don't follow a language's own rules.** Turkish `kilim` is keyed as KILIM and not KİLİM,
  and can't supply the answer `KİM`. Greek `καλός` keeps its accent, so it can't supply an Ο.
- **A long riddle without spaces can't be read.** One of 120 Chinese characters is drawn at a fifth
  of its size, and so are the answer's boxes.

## 2027-01-09, a second look, at 48a5852

### What was tried
This review looked where the one above didn't, and doesn't repeat what that one found.
- Control characters, markup and line breaks in the title, riddle and answer. The pages were always
  well-formed. Four keys were looked at in Chromium, and a worksheet printed as one Letter page.
- Extreme, bad and repeated options. An output folder that's a file, or whose pages are links or
  folders, got a message and no mismatched pair of pages.
- About 70 odd entries, with ligatures, invisible characters, dashes and pronunciation marks, and
  dictionaries in JSON, XML and CMUdict form.
- 1,500 class-sized runs, with 10 to 300 spelling words, up to 1,000 review words and real punch
  lines. None crashed, gave up or warned. All but 17 took under a second, and the slowest 11 seconds.

### Bugs, worst first
Each was run as above. Both are in reading the lists, and are close to bugs 1 and 3 there.

1. **A word with a stress mark doesn't rule out its anagram, and can be the scramble.**
   - Input: the word `garden`, the dictionary `ˈdan-ger`, and the answer `Red`. The mark is U+02C8,
     as dictionaries print it. `ˈdanger` and `danˈger` do the same.
   - Right: GARDEN is left out, by SPEC.md and by rules 3 and 4 in NOTES.md, as it is with `dan-ger`
     or `dan'ger`.
   - Seen: exit 0, no message, and `DANGER  GA(R)(D)(E)N`. As a spelling word, `ˈdanger` goes on the
     sheet with the mark shuffled in as a seventh letter: `DGˈENRA  ˈ(D)ANG(E)(R)`.
2. **A word that's joined to a number by a dash goes on the sheet without the number.**
   - Input: the word `COVID–19`, with an en dash, and the answer `Co`. `COVID--19` does the same, and
     so do `Catch–22` with the answer `Cat`, and `Week#3` with the answer `We`.
   - Right: it's left out with a message, as `COVID-19` and `Week 3` are. NOTES.md says that a word
     with a digit, or with other punctuation inside, is left out. It also says that numbering around
     a word is ignored, as in `hen(2)`, but this 19 is part of the word.
   - Seen: exit 0, no message, and `VCDOI  (C)(O)VID`. The others become CATCH and WEEK.

### For the owner to decide
None of these gives a warning.
- **Of an option that's given twice, only the last counts.** With `-d big.txt -d extra.txt`, where
  only the first has `danger`, GARDEN goes on the sheet. A teacher who adds a second dictionary thus
  loses the first one's anagrams. A second `--words` or `--review` also replaces the first.
- **A word inside a hyphenated or possessive one can be a scramble.** If the dictionary has
  `danger-zone` or `danger's` but not `danger`, GARDEN is shown as DANGER.
- **Pieces of words go on the sheet as words.** `-ing` gives ING, `un-` gives UN, and `caf?`, from a
  file that lost its accents, gives CAF. `but-` with `terfly` on the next line gives TERFLY. A
  spreadsheet's quoted cell `"Paris, France"` gives both PARIS and FRANCE.
- **A zero-width space (U+200B) joins two words.** Between `cat` and `dog` it puts CATDOG on the
  sheet, and between `danger` and `zebra` in the dictionary it lets GARDEN through.
- **A run makes a private key readable again.** After `chmod 600` on both pages and another run,
  `worksheet.svg` is still 600, but `key.svg` is 644.
- **A riddle's runs of spaces become one.** `_ _ _ _   _ _ _` is drawn as seven evenly spaced blanks.
