# Scrambles With a Punch Line

Makes a word scramble whose circled letters supply a riddle's answer. Give it spelling words, a
dictionary and a riddle, and it saves a printable `worksheet.svg` and its `key.svg`.

    stet build
    tmp/main --words samples/spelling.txt --dictionary samples/dictionary.txt \
      --riddle 'What do you call a bear with no teeth?' --answer 'A gummy bear!' \
      --max-words 4 --out out/bear

It also prints the puzzle, with the circled letters in parentheses, and on standard error each word
that it can't use and why:

    left out GARDEN: its letters also spell DANGER
    left out LISTEN: its letters also spell ENLIST
    left out KITCHEN: its letters also spell THICKEN
    YEMNOK   (M)ONK(E)(Y)
    CUEESAB  (B)EC(A)USE
    KNUPPIM  P(U)(M)PKIN
    FAIGERF  (G)I(R)(A)FFE

- Without `--max-words`, it uses as many words as can each give the answer a letter.
- With thousands of spelling words and a long answer, a very low `--max-words` is a hard search. It
  gives up after `--max-steps` (50 million by default, or about 5 to 20 seconds) and says so. Raise
  either option. Without `--max-words`, it never gives up.
- `--seed N` gives another sheet, and `--title TEXT` changes the heading.
- The lists are UTF-8 text, with words separated by lines, spaces or commas. The sample dictionary
  has only about 1,200 words. It knows only the anagrams that you list, so use a full one for a
  class.
- It exits with 1 if the words can't make a puzzle or it gave up, 2 for a bad option or list, and 3
  if it can't save or print.

## How sure it is

**Proved** of every puzzle that's made (`make` in src/puzzle.stet), given the words as they were
read:
- No word in it has another anagram in either list.
- Each scramble has exactly its word's letters, and isn't a word in either list.
- Each word is a spelling word, appears once, and has a circled letter.

**Checked on every run,** before anything is saved: the circled letters are exactly the answer's,
including repeats.

**Only tested:**
- Reading the lists and the answer, and drawing the puzzle: the worksheet's boxes are empty, and the
  key is the same page filled in.
- That it finds a puzzle whenever there is one, with as many words as possible. This is compared
  with a search of all puzzles, on small lists.
- That scrambles are sayable, break up the word, and avoid a short list of rude English fragments.
  Read a sheet before you hand it out.
- That a failed save never leaves a worksheet beside another puzzle's key.
- Size: a dictionary of 500,000 words takes about a second.
