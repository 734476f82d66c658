# Reviews

## 2027-01-09, at c82e0ed
One bug was found, a panic on a rare kind of file. No chance, verdict, suggestion, use or redraw
was wrong.

### Bug: `balance` panics on a deck that begins with two byte-order marks
A file gets a second mark when a script or an editor keeps the first as text and saves with another.
Neither can be seen.

    printf '\357\273\277\357\273\277Anna: hat\nBen: cap\nCleo:\n' > deck.txt
    tmp/main balance deck.txt new.txt

- **Right answer:** exit 0, and new.txt has the deck with a `words:` line added. `report` and
  `practice` accept this file, and NOTES.md says that characters that can't be seen don't change a
  name. `balance` itself works with one mark, or if the first line is a comment or a `words:` line.
- **What it did:** it printed its whole answer, then `Panic at src/rewriting.stet:24 "the new file
  isn't the redrawn deck"`, and exited with 101. There was no new.txt. It does the same when there
  are redraws.

### For the owner to decide
These are within README.md and NOTES.md, or are gaps that they name, but each could hurt a teacher.

1. **A mistyped heading is read as a picture, with no warning.** With `never-together: bald, long
   hair` or `word: hat, bald`, a deck of 3 pictures is solved as one of 4, and exits with 0. The count
   in the first line is the only sign.
2. **With no `words:` line, a stray mark changes the deck, with no warning.** `A: hat, glasses.` and
   `B: glasses, hat.` have four different words, so they aren't listed as look-alikes. And even with
   that line, `A: #1 shirt, hat` has no words, so `advise --yes hat` rules A out.
3. **`balance` on a pack of playing cards is silent for 7 minutes, and then exits with 4.** The deck
   has 52 lines such as `ace of hearts: hearts, ace`, and the run had four cores. Every redraw there
   makes one of just four decks, apart from names, and `practice` solves those four side by side in
   34 s (the largest takes 940 MB). `report` reaches the limit too, in 5 s.
4. **The sample deck has no `never together:` lines, so it gets pictures that can't be drawn.**
   `balance decks/people.txt NEW` makes curly-haired Cleo bald, and `suggest decks/people.txt sad
   --without happy` offers a copy of happy Femi who is sad too.
5. **README.md says that an overloaded machine can break rule 9,** which NOTES.md says always holds.
   It didn't happen here: with a limit of 100 MB, the highest peak was 125 MB, in two runs of
   slow/peak.sh and 25 rounds of six runs at once.

### What was tried
- **A brute-force solver written from NOTES.md,** on random decks with nouns, synonyms, opposites,
  words that divide nothing, `never together:` lines and `--without`, on 1 to 8 cores. It compared
  the whole output of `report`, `suggest`, `advise`, `practice` and `balance` on about 2,400 decks of
  2 to 11 pictures, most of them up to 6. It compared "asked" chances, verdicts and uses on 5,400 more
  of 6 to 30, and one word's suggestions on most of those. Nothing differed.
- **46,000 decks with odd text** (unseen characters, spaces, line breaks, separators and comments)
  through `balance`, and each new deck through `practice`. Only the bug above came up.
- **Files:** decks through links and pipes; a NEW that exists, is a dangling link, has an odd name or
  has no folder; four `balance` runs with one NEW; and output to a full disk.
- **Sizes:** faces, flash cards, grids and groups of classroom size, 100 redraws, 40 unused words, and
  65,535 and 65,536 pictures. 3,000 flash cards take 32 s, and 10,000 printed nothing in 40 s.

## 2027-01-09, a second review, at 078ce52
The code is the same as above, and that panic is still there. This review looked at larger and harder
decks, the command line, signals and the system's limits. It found two more bugs, one of speed and a
very rare one of memory. No chance, verdict, suggestion, use or redraw was wrong.

### Bug 1: `balance` takes nearly 6 minutes on 40 flash cards, where seconds would do
Each card has a noun of its own, and they come in 10 groups of 4.

    awk 'BEGIN { for (i = 0; i < 40; i++) printf "card%d: noun%d, group%d\n", i, i, i / 4 }' > deck.txt
    tmp/main balance deck.txt new.txt

- **Right answer:** `No further redraw helps.` and the table, in about 10 s. `practice` takes 2.4 s on
  this deck. Each of the 2,000 possible redraws makes one of just five decks, apart from names, and
  `practice` solves those five in 6 s altogether, one after another.
- **What it did:** it gave that answer after 341 s on four cores, with no output until then. 30 cards
  in 10 groups of 3 took 129 s, where their five decks take 3 s. 200 cards with just a noun each took
  52 s.
- README.md says that `balance` solves a deck for every picture and word, but the longest time that
  it gives is 30 s. This is like item 3 above, but these runs stay well within the memory limit, and
  the decks are like the owner's own flash cards.

### Bug 2: the memory limit is silently off if the process is allowed very few open files
A teacher is most unlikely to meet this. It took a limit of exactly 8 files, and output to a pipe.

    awk 'BEGIN { for (i = 0; i < 24; i++) printf "p%d: noun%d, pair%d\n", i, i, i / 2 }' > deck.txt
    env time -f '%x %MK' sh -c 'ulimit -n 8; exec tmp/main report deck.txt --memory 100' | cat

- **Right answer:** the run stops before it takes 150 MB (rule 9 in NOTES.md). It does with
  `ulimit -n 9`, and exits with 4. With 7 it exits with 2, and says that too many files are open.
- **What it did:** it took about 580 MB, gave no warning, and exited with 0, in every such run.

### For the owner to decide
These are within README.md and NOTES.md.

1. **`never together:` lines don't stop a picture from being left with none of their words.** Nothing
   can say "exactly one of these", and README.md warns of pictures that can't be drawn only for decks
   without those lines. With `never together: happy, sad` added to the sample deck, the first change
   from `suggest DECK happy` is a face that's neither. On the 24 faces in the owner's cases, with such
   lines for sex, age, hair and eyes, `balance` says `Redraw p20: remove blue eyes`, and writes a
   face that has no eye color.
2. **A card named "Words" drops out of the deck with no warning,** if there's a `words:` line too, or
   if it has every word. The count in the first line is the only sign.
3. **README.md doesn't say that a deck has to be saved as UTF-8.** One that's saved as Windows-1252,
   with a name such as Zoë, is refused with `it isn't UTF-8 text`, and no line or advice.

### What was tried
- **A new brute-force solver,** for the opening chances, "asked" chances and uses of 409 decks of 7 to
  129 pictures. They included 63, 64, 127 and 128 pictures, more than 64 questions, grids, rings,
  groups and ordered words such as "over 5". Nothing differed. 18 more were too hard for that solver.
- **`suggest`, against running `report` on every possible change,** on 707 decks of up to 129 pictures,
  some with `--without` and `never together:` lines, on 1 to 16 cores. On 420 harder decks of 19 to
  320 pictures, just the suggested changes were made and their figures checked. Nothing differed.
- **`balance`, against running `practice` on every possible redraw,** on 80 decks of 10 to 129
  pictures. The steps, the uses and NEW all agreed.
- **The command line:** words such as `-ing`, empty and unquoted words, bad bytes, and misplaced or
  malformed options. Also UTF-16, full-width colons, a deck given twice over, and a report as a deck.
- **The system:** the memory limit across a pause and a resume, `balance` interrupted and killed,
  closed standard streams, and limits on file size and stack. No run left a part of NEW behind.
