# Scrambles With a Punch Line

Makes a word scramble whose circled letters supply a riddle's answer. Give it spelling words, a
dictionary and a riddle, and it saves a printable `worksheet.svg` and its `key.svg`.

    stet build
    tmp/main --words samples/spelling.txt --dictionary samples/dictionary.txt \
      --riddle 'What do you call a bear with no teeth?' --answer 'A gummy bear!' \
      --max-words 4 --out out/bear

It also prints the puzzle, with the circled letters in parentheses, and on standard error each word
that it can't use and why:

    left out GARDEN: its letters also spell DANGER
    left out LISTEN: its letters also spell ENLIST
    left out KITCHEN: its letters also spell THICKEN
    YEMNOK   (M)ONK(E)(Y)
    CUEESAB  (B)EC(A)USE
    KNUPPIM  P(U)(M)PKIN
    FAIGERF  (G)I(R)(A)FFE

A week's list seldom has all of an answer's letters. `--review` takes a list of words that the class
already knows, and uses as few of them as it can. Each is starred, here and on the sheet:

    tmp/main --words samples/spelling.txt --review samples/review.txt \
      --dictionary samples/dictionary.txt \
      --riddle 'What do you call a bear caught in the rain?' --answer 'A drizzly bear!' \
      --max-words 5 --out out/rain

    BARIRLY  LI(B)(R)AR(Y)
    GLIVEAL  V(I)LL(A)G(E)
    NOBOLAL  B(A)L(L)OON
    ZELUPZ   PU(Z)(Z)LE *
    HENTRUD  THUN(D)E(R)

`--hint` makes an easier version of the same sheet. Each scramble begins with its word's first
letter, which is underlined on the worksheet and the key. With the same lists, options and seed, the
words, their order, the circles and the stars are the plain sheet's. Give it a folder of its own, so
that it doesn't replace that one:

    tmp/main --words samples/spelling.txt --dictionary samples/dictionary.txt \
      --riddle 'What do you call a bear with no teeth?' --answer 'A gummy bear!' \
      --max-words 4 --hint --out out/bear-hint

    MENOKY   (M)ONK(E)(Y)
    BUESACE  (B)EC(A)USE
    PUPIMNK  P(U)(M)PKIN
    GAIFREF  (G)I(R)(A)FFE

- A word whose letters after the first are all the same, such as GO, EGG or ZOO, gets no hint, since
  that would spell it out. It keeps its plain scramble, with no underline.
- Without `--max-words`, it uses as many spelling words as can each give the answer a letter. With
  it, both kinds count, and a sheet always has a spelling word.
- With hundreds of spelling words and a long answer, a very low `--max-words` is a hard search. It
  gives up after `--max-steps` (50 million by default, or about 5 to 20 seconds) and says so. Raise
  either option. Without `--max-words`, it never gives up.
- The same steps pay for finding the fewest review words. If they run out once it has a puzzle, it
  makes that sheet, and says that there may be one with fewer.
- Boxes run from left to right, so it refuses an answer that has a letter of the Hebrew, Arabic,
  Syriac, Thaana, N'Ko or Adlam script. The title, the riddle and the lists may have any script.
- A word with vowel signs, as in Hindi, is left out. A long riddle without spaces, as in Chinese,
  isn't wrapped, and shrinks the answer's boxes with it.
- Keeping rude fragments out of scrambles is a best effort, from a short list that you can't add to.
  Read a sheet before you hand it out.
- `--seed N` gives another sheet, and `--title TEXT` changes the heading.
- The lists are UTF-8 text. In the spelling and review lists, an entry ends at the end of a line, or
  at a comma, a semicolon or a tab. An entry of several words, such as `ice cream` or `Week 3`, is
  left out. So is `a) cat`, since only numbering without letters is ignored.
- Each spelling entry that's left out gets a message. A review entry gets one only if the run fails
  for lack of a letter that it has.
- A heading of one word is read as a word of its list. And if just one entry has any letters, spaces
  separate its words, so that a list can be typed on one line.
- Spaces always separate the dictionary's words. The sample dictionary has only about 1,200 words.
  It knows only the anagrams that you list, so use a full one for a class.
- It exits with 1 if the words can't make a puzzle or it gave up, 2 for a bad option or list, and 3
  if it can't save or print.

## How sure it is

The proofs are the claims on `make` in src/puzzle.stet and src/hints.stet. They start from the words
and the answer as they were read, and stop at the finished puzzle, before it's drawn or printed.

**Proved** of every puzzle that's made, with or without hints:
- The circled letters are exactly the answer's, including repeats.
- Each word was read from the spelling list or the review list as a word of only letters, and not as
  a phrase. It appears once, and has a circled letter.
- Exactly the words that weren't read that way from the spelling list are marked as review words,
  and at least one word isn't.
- Unless it's marked as not settled, no choice of usable words within `--max-words` supplies the
  answer with fewer review words.
- No word in it has another anagram in any of the three lists.
- Each scramble has exactly its word's letters, and isn't a word in any of them.
- It has at most `--max-words` words.

**Proved** of a hinted puzzle, beside the plain one from the same lists, options and seed:
- It has the same words in the same order, with the same circles and marks for review words.
- Each scramble begins with its word's first letter, unless the word's other letters are all the
  same. Then it's the plain scramble.
- The same words are left out. It's refused just when the plain one is, and for the same reason.

**Proved** of every refusal. A spelling or review word is usable if it isn't a phrase, and has only
letters, more than one order of them, no anagram in any list, and a letter of the answer. A word in
both lists counts once.
- If it says that letters are lacking, they are. It names each one as often as all the usable words
  together fall short.
- If it says that so few words can't supply the answer, no choice of that many usable words can.
- It only says that, or gives up, if the usable words do have all the letters and `--max-words`
  leaves no room for some of them.
- If it says that the sheet would have none of the spelling words, some choice of usable words
  within `--max-words` supplies the answer, and no such choice has a spelling word.

**Proved** too: choosing, circling and scrambling the words can't crash, short of running out of
memory or stack. None of these rules rests on a check at run time.

**Only tested:**
- Reading the options, the lists and the answer, which includes deciding what's a letter, where a
  word or an entry ends, what's a phrase and which words it has, and wording what's printed.
- That a right-to-left answer is refused.
- Which left-out entries are reported, and that the puzzle's marks become its stars and the message
  about fewer review words.
- Drawing. The tests read the saved pages back, and compare them with the printed puzzle and the
  answer. The worksheet's boxes are empty, and the key is the same page filled in.
- That `--hint` is what turns hints on, that just the first letters which it keeps in place are
  underlined, and that a plain sheet has no underline or line about one.
- That nothing overlaps or runs off the page, with up to 200 words, words of 200 letters, and long
  riddles and answers. Text is measured as bold Arial or Helvetica, and other fonts may be wider.
- That a puzzle has as many spelling words as possible, and shares the circles as evenly as
  possible. Both are compared with a search of all puzzles, on small lists.
- That learning letter pairs doesn't crash, and that sharing out the circles comes to an end.
- That scrambles, with or without hints, are sayable, break up the word, and avoid a short list of
  rude English fragments.
- That `--seed` chooses the sheet, and between equally few review words.
- That the search gives up, or leaves the fewest review words unsettled, at `--max-steps` and no
  sooner. The default settles ordinary riddles with 600 review words, usually within a second.
- That a failed save never leaves a worksheet beside another puzzle's key.
- Size: the scripts run 500,000 words, which take a second or two, and hard searches among 13,000.
  There, finding four words for "The quick brown fox jumps over the lazy dog" takes about 3 seconds.
