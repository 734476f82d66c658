# Reviews

## 2027-01-09, at c82e0ed
One bug was found, a panic on a rare kind of file. No chance, verdict, suggestion, use or redraw
was wrong.

### Bug: `balance` panics on a deck that begins with two byte-order marks
A file gets a second mark when a script or an editor keeps the first as text and saves with another.
Neither can be seen.

    printf '\357\273\277\357\273\277Anna: hat\nBen: cap\nCleo:\n' > deck.txt
    tmp/main balance deck.txt new.txt

- **Right answer:** exit 0, and new.txt has the deck with a `words:` line added. `report` and
  `practice` accept this file, and NOTES.md says that characters that can't be seen don't change a
  name. `balance` itself works with one mark, or if the first line is a comment or a `words:` line.
- **What it did:** it printed its whole answer, then `Panic at src/rewriting.stet:24 "the new file
  isn't the redrawn deck"`, and exited with 101. There was no new.txt. It does the same when there
  are redraws.

### For the owner to decide
These are within README.md and NOTES.md, or are gaps that they name, but each could hurt a teacher.

1. **A mistyped heading is read as a picture, with no warning.** With `never-together: bald, long
   hair` or `word: hat, bald`, a deck of 3 pictures is solved as one of 4, and exits with 0. The count
   in the first line is the only sign.
2. **With no `words:` line, a stray mark changes the deck, with no warning.** `A: hat, glasses.` and
   `B: glasses, hat.` have four different words, so they aren't listed as look-alikes. And even with
   that line, `A: #1 shirt, hat` has no words, so `advise --yes hat` rules A out.
3. **`balance` on a pack of playing cards is silent for 7 minutes, and then exits with 4.** The deck
   has 52 lines such as `ace of hearts: hearts, ace`, and the run had four cores. Every redraw there
   makes one of just four decks, apart from names, and `practice` solves those four side by side in
   34 s (the largest takes 940 MB). `report` reaches the limit too, in 5 s.
4. **The sample deck has no `never together:` lines, so it gets pictures that can't be drawn.**
   `balance decks/people.txt NEW` makes curly-haired Cleo bald, and `suggest decks/people.txt sad
   --without happy` offers a copy of happy Femi who is sad too.
5. **README.md says that an overloaded machine can break rule 9,** which NOTES.md says always holds.
   It didn't happen here: with a limit of 100 MB, the highest peak was 125 MB, in two runs of
   slow/peak.sh and 25 rounds of six runs at once.

### What was tried
- **A brute-force solver written from NOTES.md,** on random decks with nouns, synonyms, opposites,
  words that divide nothing, `never together:` lines and `--without`, on 1 to 8 cores. It compared
  the whole output of `report`, `suggest`, `advise`, `practice` and `balance` on about 2,400 decks of
  2 to 11 pictures, most of them up to 6. It compared "asked" chances, verdicts and uses on 5,400 more
  of 6 to 30, and one word's suggestions on most of those. Nothing differed.
- **46,000 decks with odd text** (unseen characters, spaces, line breaks, separators and comments)
  through `balance`, and each new deck through `practice`. Only the bug above came up.
- **Files:** decks through links and pipes; a NEW that exists, is a dangling link, has an odd name or
  has no folder; four `balance` runs with one NEW; and output to a full disk.
- **Sizes:** faces, flash cards, grids and groups of classroom size, 100 redraws, 40 unused words, and
  65,535 and 65,536 pictures. 3,000 flash cards take 32 s, and 10,000 printed nothing in 40 s.
