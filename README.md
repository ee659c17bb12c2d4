# Scrambles With a Punch Line

This program makes a word scramble for a class. Pupils unscramble their spelling words, and then
arrange the circled letters to answer a riddle. You give it the spelling words, a dictionary and the
riddle, and it saves a printable `worksheet.svg` and its `key.svg`. Each is one US Letter page.

## Making a sheet

Build the program once, and then run it:

    stet build
    tmp/main --words samples/spelling.txt --dictionary samples/dictionary.txt \
      --riddle 'What do you call a bear with no teeth?' --answer 'A gummy bear!' \
      --max-words 4 --out out/bear

It saves both pages in `out/bear`, in place of any that were there. It also prints each word that it
can't use and why, on standard error, and then the puzzle, with the circled letters in parentheses:

    left out GARDEN: its letters also spell DANGER
    left out LISTEN: its letters also spell ENLIST
    left out KITCHEN: its letters also spell THICKEN
    YEMNOK   (M)ONK(E)(Y)
    CUEESAB  (B)EC(A)USE
    KNUPPIM  P(U)(M)PKIN
    FAIGERF  (G)I(R)(A)FFE

Read a sheet before you hand it out. The program tries to keep rude fragments out of its scrambles,
but it knows only a short list of them, which you can't add to.

## Typing your lists

Save your spelling words as plain UTF-8 text, with one word on each line:

    1. monkey
    2. because
    3. pumpkin

- The numbers are optional, and bullets work too. Don't number with letters, since `a) cat` is left
  out as two words.
- A comma, a semicolon or a tab ends an entry, as the end of a line does. You can also type the
  whole list on one line: if just one entry has any letters, spaces separate its words.
- Leave off any heading. A heading of one word is read as a word of its list.
- Case doesn't matter, and words are shown in capitals. An accented letter is its own letter, so É
  can't supply an E.

A word is *usable* unless one of these things is true of it. Each spelling entry that isn't usable
is left out, with a message.

- It's an entry of several words, such as `ice cream` or `Week 3`.
- It has a character that isn't a letter, as `don't`, `x-ray`, `2nd` and `nap/kin` do.
- Its letters have only one order.
- Its letters also spell another word in any of your lists.
- It has none of the answer's letters.

The dictionary is UTF-8 text too, but spaces always separate its words. The program knows only the
anagrams that you list, so use a full dictionary for a class. The sample has only about 1,200 words.

## Filling in with review words

A week's list seldom has all of an answer's letters, and the dictionary never supplies any.
`--review` takes a list of words that the class already knows, which you type as you do the spelling
list. The program uses as few of them as it can, and stars each, both here and on the sheet:

    tmp/main --words samples/spelling.txt --review samples/review.txt \
      --dictionary samples/dictionary.txt \
      --riddle 'What do you call a bear caught in the rain?' --answer 'A drizzly bear!' \
      --max-words 5 --out out/rain

After the same three messages, it prints:

    BARIRLY  LI(B)(R)AR(Y)
    GLIVEAL  V(I)LL(A)G(E)
    NOBOLAL  B(A)L(L)OON
    ZELUPZ   PU(Z)(Z)LE *
    HENTRUD  THUN(D)E(R)

A sheet always has a spelling word. If the spelling words are enough, the review list changes the
sheet only by ruling out anagrams. A review entry that isn't usable gets a message only if the run
fails for lack of a letter that it has.

## Making an easier sheet

With `--hint`, each scramble begins with its word's first letter, which is underlined on the
worksheet and the key. With the same lists, options and seed, the words, their order, the circles
and the stars are the plain sheet's. Give it a folder of its own, so that it doesn't replace that
one:

    tmp/main --words samples/spelling.txt --dictionary samples/dictionary.txt \
      --riddle 'What do you call a bear with no teeth?' --answer 'A gummy bear!' \
      --max-words 4 --hint --out out/bear-hint

After the same three messages, it prints:

    MENOKY   (M)ONK(E)(Y)
    BUESACE  (B)EC(A)USE
    PUPIMNK  P(U)(M)PKIN
    GAIFREF  (G)I(R)(A)FFE

A word whose letters after the first are all the same, such as GO, EGG or ZOO, gets no hint, since
that would spell it out. It keeps its plain scramble, with no underline and no message.

## Other options

- `--title TEXT` changes the heading.
- `--seed N` gives another sheet. The same lists, options and seed always give the same one.
- `--max-words N` limits the sheet's words, counting spelling and review words alike. Without it,
  the sheet has as many spelling words as can each give the answer a letter.
- `--max-steps N` limits the search for a very low `--max-words`, and for the fewest review words.
  The default is 50 million steps, which take about 5 to 20 seconds.

The program refuses a second `--words`, `--review` or `--dictionary`. To use two dictionaries, put
them in one file. Of any other option that's repeated, the last counts.

## If you don't get a sheet

The program says why, and its exit code tells the kind of trouble:

- It exits with 1 if the words can't make a puzzle, or if it gave up. If they lack some of the
  answer's letters, it names those.
- It exits with 2 for a bad option, or for a list that it can't read or that has no words.
- It exits with 3 if it can't save or print.

With hundreds of spelling words and a long answer, a very low `--max-words` is a hard search, and
the program may give up. Raise `--max-words` or `--max-steps`. Without `--max-words`, it never gives
up. If the steps run out once it has a puzzle, it makes that sheet, and says that there may be one
with fewer review words.

## Details and limits

**Punctuation and marks in the lists**
- In all three lists, a word with punctuation inside counts both by all its letters together and by
  each part. So `dan·ger` and a spell checker's `danger/SM` both rule out GARDEN, and `ear/DM` rules
  out DREAM, though EARDM isn't a word.
- An apostrophe or a single hyphen doesn't divide a word. So `it's` rules out SIT, but `danger's`
  and `danger-zone` don't count as DANGER.
- The stress marks ˈ, ˌ and ʹ are punctuation, in the lists and the answer. So `ˈgo` is GO, and
  `beˈgin` is left out. The ʻ of `Hawaiʻi` and the ー of `コーヒー` are letters.
- Only those three count as stress marks. With the dictionary `danʺger` (U+02BA), GARDEN can still
  be shown as DANGER.
- A word also counts by the parts that it would have without its stress marks and its `·`, `•`, `‧`,
  `*`, `.` and `|`. So `dan·ger/SM` rules out GARDEN, but `dan/ger/SM` doesn't.

**Entries that are misread, with no warning**
- A second column, a Roman numeral before a tab, or a piece of a broken word is read as a word.
- A number after a dash may be numbering, so `COVID–19`, with an en dash, is read as COVID. A hyphen
  at a word's start or end is ignored, so `-ing` is read as ING.
- A zero-width space joins two words.

**Other languages and scripts**
- The title, the riddle and the lists may have any script. If the first letter of a title or a
  riddle is Hebrew, Arabic, Syriac, Thaana, N'Ko or Adlam, every line of it reads from right to
  left.
- Boxes run from left to right, so an answer that has a letter of one of those scripts is refused.
- A word with vowel signs, as in Hindi, is left out.
- Capitals don't follow a language's own rules, so Turkish `kilim` is KILIM, and not KİLİM.

**The pages**
- A riddle's runs of spaces become one.
- A long riddle without spaces, as in Chinese, isn't wrapped, and shrinks the answer's boxes with
  it.
- A run doesn't keep the old key's file permissions.

## What's proved and what's only tested

The proofs cover making the puzzle, but not reading your files, or drawing and printing it. So
below, a list means the entries that were read from it. If a word is misread, a sheet can have a
misspelled word or miss an anagram, as the limits above show. A word that's in both the spelling and
the review list counts once.

These things are **proved** of every puzzle that's made, with or without hints:
- The circled letters are exactly the answer's, including repeats.
- Each word is a usable spelling or review word. It appears once, and has a circled letter.
- No word has another anagram in any of the three lists. An entry of any of them counts both by all
  its letters together and by each part that was read.
- Each scramble has exactly its word's letters, and isn't a word in any of the lists.
- There are at most `--max-words` words, and at least one is a spelling word.
- A word is marked as a review word just when it isn't a usable spelling word.
- It has the fewest review words possible within `--max-words`, or else it warns that there may be a
  sheet with fewer. Each run decides which, by comparing its count with a proved minimum.

These are **proved** of a hinted puzzle, compared with the plain one from the same lists, options
and seed:
- It has the same words in the same order, with the same circles and marks for review words.
- Each scramble begins with its word's first letter and is marked as having a hint, unless the
  word's other letters are all the same. Then it's the plain scramble, and isn't marked. No
  scramble of the plain puzzle is marked.
- The same words are left out. It's refused just when the plain one is, and for the same reason.

These are **proved** of every refusal:
- If it says that letters are lacking, they are. It names a letter once for each copy that the
  usable words can't supply.
- If it says that so few words can't supply the answer, no choice of that many usable words can.
- It asks you to raise `--max-words`, or gives up, only if the usable words have all the letters and
  there are more of those words than `--max-words`.
- If it says that the sheet would have none of the spelling words, then review words alone can
  supply the answer within `--max-words`, and no choice with a spelling word can.

It's **proved** too that choosing, circling and scrambling the words can't crash, short of running
out of memory or stack.

The rest is **only tested:**
- The options, the lists and the answer are read as described. That includes deciding what's a
  letter, a digit or a mark, where a word or an entry ends, what's a phrase, and which parts an
  entry has.
- A second `--words`, `--review` or `--dictionary` is refused, and so is a right-to-left answer.
- The messages have the right words, and the right left-out entries are reported. The warning about
  fewer review words is printed, and the words marked as review words get the stars.
- The program searches for all of `--max-steps`, and no more, before it gives up or warns that there
  may be fewer review words. The proofs would allow it to stop sooner. The default is enough for
  ordinary riddles with 600 review words, usually within a second.
- The saved pages show the printed puzzle and the answer, which the tests check by reading them
  back. The worksheet's boxes are empty, and the key is the same page filled in.
- `--hint` is what turns hints on. Just the scrambles that are marked as having a hint get their
  first letters underlined, and a plain sheet has no underline or line about one.
- Each line of a right-to-left title or riddle is centered and marked with its direction. Your
  viewer puts the line's words in order.
- Nothing overlaps or runs off the page, with up to 200 words, words of 200 letters, and long
  riddles and answers. Text is measured as bold Arial or Helvetica, and other fonts may be wider.
- A puzzle has as many spelling words as possible, and shares the circles as evenly as possible.
  Both are compared with a search of all puzzles, on small lists.
- Learning letter pairs doesn't crash, and sharing out the circles comes to an end.
- Scrambles, with or without hints, are sayable, break up the word, and avoid a short list of rude
  English fragments.
- `--seed` chooses the sheet, and chooses between equally few review words.
- A failed save never leaves a worksheet beside another puzzle's key.
- Lists of 500,000 words take a second or two. Among 13,000 words, finding four for "The quick brown
  fox jumps over the lazy dog" takes about 3 seconds.

## Working on the program

Start at `make` in src/puzzle.stet. What's proved above is in its claims, in those of `make` in
src/hints.stet, and in those of `Request.listed` in src/request.stet. A module's tests are beside
it, src/end_to_end/ runs the whole command on a simulated machine, and the scripts in test/ run the
built program. NOTES.md has the rules that must always hold. To check a change, run:

    stet prove --thorough
    stet test --thorough --scripts
