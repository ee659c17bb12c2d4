# Scrambles With a Punch Line

Makes a word scramble whose circled letters supply a riddle's answer. Give it spelling words, a
dictionary and a riddle, and it saves a printable `worksheet.svg` and its `key.svg`.

    stet build
    tmp/main --words samples/spelling.txt --dictionary samples/dictionary.txt \
      --riddle 'What do you call a bear with no teeth?' --answer 'A gummy bear!' \
      --max-words 4 --out out/bear

It also prints the puzzle, with the circled letters in parentheses, and on standard error each word
that it can't use and why:

    left out GARDEN: its letters also spell DANGER
    left out LISTEN: its letters also spell ENLIST
    left out KITCHEN: its letters also spell THICKEN
    YEMNOK   (M)ONK(E)(Y)
    CUEESAB  (B)EC(A)USE
    KNUPPIM  P(U)(M)PKIN
    FAIGERF  (G)I(R)(A)FFE

A week's list seldom has all of an answer's letters. `--review` takes a list of words that the class
already knows, and uses as few of them as it can. Each is starred, here and on the sheet:

    tmp/main --words samples/spelling.txt --review samples/review.txt \
      --dictionary samples/dictionary.txt \
      --riddle 'What do you call a bear caught in the rain?' --answer 'A drizzly bear!' \
      --max-words 5 --out out/rain

    BARIRLY  LI(B)(R)AR(Y)
    GLIVEAL  V(I)LL(A)G(E)
    NOBOLAL  B(A)L(L)OON
    ZELUPZ   PU(Z)(Z)LE *
    HENTRUD  THUN(D)E(R)

`--hint` makes an easier version of the same sheet. Each scramble begins with its word's first
letter, which is underlined on the worksheet and the key. With the same lists, options and seed, the
words, their order, the circles and the stars are the plain sheet's. Give it a folder of its own, so
that it doesn't replace that one:

    tmp/main --words samples/spelling.txt --dictionary samples/dictionary.txt \
      --riddle 'What do you call a bear with no teeth?' --answer 'A gummy bear!' \
      --max-words 4 --hint --out out/bear-hint

    MENOKY   (M)ONK(E)(Y)
    BUESACE  (B)EC(A)USE
    PUPIMNK  P(U)(M)PKIN
    GAIFREF  (G)I(R)(A)FFE

- A word whose letters after the first are all the same, such as GO, EGG or ZOO, gets no hint, since
  that would spell it out. It keeps its plain scramble, with no underline and no message.
- Without `--max-words`, it uses as many spelling words as can each give the answer a letter. With
  it, both kinds count, and a sheet always has a spelling word.
- With hundreds of spelling words and a long answer, a very low `--max-words` is a hard search. It
  gives up after `--max-steps` (50 million by default, or about 5 to 20 seconds) and says so. Raise
  either option. Without `--max-words`, it never gives up.
- The same steps pay for finding the fewest review words. If they run out once it has a puzzle, it
  makes that sheet, and says that there may be one with fewer.
- Boxes run from left to right, so it refuses an answer that has a letter of the Hebrew, Arabic,
  Syriac, Thaana, N'Ko or Adlam script. The title, the riddle and the lists may have any script.
- If the first letter of a title or a riddle is of one of those scripts, every line of it reads from
  right to left.
- A word with vowel signs, as in Hindi, is left out. A long riddle without spaces, as in Chinese,
  isn't wrapped, and shrinks the answer's boxes with it.
- Keeping rude fragments out of scrambles is a best effort, from a short list that you can't add to.
  Read a sheet before you hand it out.
- `--seed N` gives another sheet, and `--title TEXT` changes the heading.
- It refuses a second `--words`, `--review` or `--dictionary`. To use two dictionaries, put them in
  one file. Of any other option that's repeated, the last counts.
- The lists are UTF-8 text. In the spelling and review lists, an entry ends at the end of a line, or
  at a comma, a semicolon or a tab. An entry of several words, such as `ice cream` or `Week 3`, is
  left out. So is `a) cat`, since only numbering without letters is ignored.
- Each spelling entry that's left out gets a message. A review entry gets one only if the run fails
  for lack of a letter that it has.
- A heading of one word is read as a word of its list. And if just one entry has any letters, spaces
  separate its words, so that a list can be typed on one line.
- Spaces always separate the dictionary's words. The sample dictionary has only about 1,200 words.
  It knows only the anagrams that you list, so use a full one for a class.
- In all three lists, a word with punctuation inside counts both by all its letters together and by
  each part. So `dan·ger` and a spell checker's `danger/SM` both rule out GARDEN, and `ear/DM` rules
  out DREAM, though EARDM isn't a word.
- The stress marks ˈ, ˌ and ʹ are punctuation, in the lists and the answer. So `ˈgo` is GO, and
  `beˈgin` is left out. The ʻ of `Hawaiʻi` and the ー of `コーヒー` are letters.
- A word also counts by the parts that it would have without its stress marks and its `·`, `•`, `‧`,
  `*`, `.` and `|`. So `dan·ger/SM` rules out GARDEN, but `dan/ger/SM` doesn't.
- A number after a dash may be numbering, so `COVID–19`, with an en dash, is read as COVID. A hyphen
  at a word's start or end is ignored, so `-ing` is read as ING.
- An apostrophe or a single hyphen doesn't divide a word, so `danger's` and `danger-zone` don't count
  as DANGER.
- Capitals don't follow a language's own rules, so Turkish `kilim` is KILIM, and not KİLİM.
- It exits with 1 if the words can't make a puzzle or it gave up, 2 for a bad option or list, and 3
  if it can't save or print.

## How sure it is

The proofs are the claims on `make` in src/puzzle.stet and src/hints.stet, and on `Request.listed`.
They cover making the puzzle, but not reading your files, or drawing and printing it. So below, a
list means the entries that were read from it. If a word is misread, a sheet can have a misspelled
word or miss an anagram, as the limits above and in REVIEWS.md show.

A spelling or review word is *usable* if it isn't a phrase, has only letters, can be put in another
order, has no anagram in any of the three lists, and has a letter of the answer. A word in both
lists counts once.

**Proved** of every puzzle that's made, with or without hints:
- The circled letters are exactly the answer's, including repeats.
- Each word is a usable spelling or review word. It appears once, and has a circled letter.
- No word has another anagram in any of the three lists. An entry of any of them counts both by all
  its letters together and by each part that was read.
- Each scramble has exactly its word's letters, and isn't a word in any of the lists.
- There are at most `--max-words` words, and at least one is a spelling word.
- A word is marked as a review word just when it isn't a usable spelling word.
- It has the fewest review words possible within `--max-words`, or else it warns that there may be a
  sheet with fewer. Each run decides which, by comparing its count with a proved minimum.

**Proved** of a hinted puzzle, compared with the plain one from the same lists, options and seed:
- It has the same words in the same order, with the same circles and marks for review words.
- Each scramble begins with its word's first letter and is marked as having a hint, unless the
  word's other letters are all the same. Then it's the plain scramble, and isn't marked.
- The same words are left out. It's refused just when the plain one is, and for the same reason.

**Proved** of every refusal:
- If it says that letters are lacking, they are. It names a letter once for each copy that the
  usable words can't supply.
- If it says that so few words can't supply the answer, no choice of that many usable words can.
- It asks you to raise `--max-words`, or gives up, only if the usable words have all the letters and
  there are more of those words than `--max-words`.
- If it says that the sheet would have none of the spelling words, then review words alone can
  supply the answer within `--max-words`, and no choice with a spelling word can.

**Proved** too: choosing, circling and scrambling the words can't crash, short of running out of
memory or stack.

**Only tested:**
- Reading the options, the lists and the answer. That includes deciding what's a letter, a digit or
  a mark, where a word or an entry ends, what's a phrase, and which parts an entry has.
- That a second `--words`, `--review` or `--dictionary` is refused.
- The wording of what's printed.
- That it searches for all of `--max-steps`, and no more, before it gives up or warns that there may
  be fewer review words. The proofs would allow it to stop sooner. The default is enough for
  ordinary riddles with 600 review words, usually within a second.
- That a right-to-left answer is refused, and that each line of a right-to-left title or riddle is
  centered and marked with its direction. Your viewer puts the line's words in order.
- Which left-out entries are reported, that the words marked as review words get the stars, and that
  the warning about fewer review words is printed.
- Drawing. The tests read the saved pages back, and compare them with the printed puzzle and the
  answer. The worksheet's boxes are empty, and the key is the same page filled in.
- That `--hint` is what turns hints on, that just the scrambles marked as having a hint are
  underlined, and that a plain sheet has no underline or line about one.
- That nothing overlaps or runs off the page, with up to 200 words, words of 200 letters, and long
  riddles and answers. Text is measured as bold Arial or Helvetica, and other fonts may be wider.
- That a puzzle has as many spelling words as possible, and shares the circles as evenly as
  possible. Both are compared with a search of all puzzles, on small lists.
- That learning letter pairs doesn't crash, and that sharing out the circles comes to an end.
- That scrambles, with or without hints, are sayable, break up the word, and avoid a short list of
  rude English fragments.
- That `--seed` chooses the sheet, and between equally few review words.
- That a failed save never leaves a worksheet beside another puzzle's key.
- Size: the scripts run 500,000 words, which take a second or two, and hard searches among 13,000.
  There, finding four words for "The quick brown fox jumps over the lazy dog" takes about 3 seconds.
