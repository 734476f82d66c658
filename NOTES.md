# Notes

## Open questions about the spec
None.

## Rules that must always hold
1. A question divides the remaining pictures exactly as my descriptions say.
2. If no question separates two of my pictures, I'm told before anything is solved.
3. No question has a higher winning chance than a recommended one, when secrets are equally likely.
4. Every chance is an exact fraction, and merging questions never changes one.
5. A word is called useless only if best play never asks it, and every such word is.
6. If I make a suggested change, the deck can still be played, and the word comes into play as I was told.
7. A deck gets the same answers whichever of the six marks separate its words.
8. Running short of memory never changes an answer: whatever is printed is the beginning of what I'd get with no limit, and only a complete answer exits with 0.
9. No deck's solving takes much more memory than I allowed: never more than half as much again, on any number of cores.
10. A word's use lies within the report's "asked at least" and "at most", and is 0 only if it's useless.
11. The deck that `balance` writes differs from mine by just the listed redraws, can be played, and has the uses that were printed.
12. Every suggested or redrawn picture keeps to my `never together:` lines, even if I've left out some of their words. It never has two words of a line, and it has one if the line has several words and every picture of mine has one of them.
13. A word that I leave out is never recommended, and no chance counts on anyone asking it.

## Other rules
### The game
- There's no guessing, so a gamble is an uneven question.
- Both players may have the same secret, since each draws from their own copy of the deck.
- Players go by both players' remaining pictures, and not by what they know of their own secret, so nobody bluffs.
- A player has to ask a question whose answer isn't known yet, and can't pass. If the game is already lost or won whatever they ask, every such question counts as best.

### The deck's file
- A deck has at least 2 pictures, and at most 65,535, which is far more than could be solved. No two have the same name.
- Names can't contain `:`, `#` or control characters. Extra spaces, stray separators and a word that's repeated on a line are ignored. There may be several `words:` lines, anywhere in the file.
- Names are the same if they differ only in capitals, in the kind of space, in curly or straight quotes, in a no-break hyphen for a plain one, or in characters that can't be seen, such as a soft hyphen. A word is shown as it was first typed.
- A line ends with LF or CR LF. Any other line break in the middle of one, such as a lone CR, is refused, even in a comment.
- A `never together:` line is read as a `words:` line is, but adds no words. One with fewer than two different words rules nothing out. A mistake's message names the words that the deck lacks, or else the first picture that breaks the line, and its words there.

### Reports and advice
- Percentages are rounded, half up, and only stand beside the exact fraction. Only a certainty shows as 0% or 100%.
- A player is behind if the rival has fewer pictures left. The advice is called a gamble if they're behind, and every best question is more uneven than some other that they could ask.
- `advise` assumes that it's your turn, and doesn't check that the players have asked equally often. If either has one picture left, it says that the game is over, and exits with 0.

### Suggestions
- A change is suggested only if it improves the word's verdict. No picture is added to a deck that already has the most that it may.
- No suggestion redraws the word into a synonym or an opposite of another, unless that one is left out.
- Of the changes that rules 6 and 12 allow, the best of each kind is shown. They're ranked by the word's new verdict, then by how few other words get a worse one, and then by how often the word is asked.

### `practice` and `balance`
- In drawing lots, two questions that divide the remaining pictures alike have a lot each, and a question with several wordings has one.
- Words that divide nothing aren't merged with each other. Each has its own row in `practice`, and its own redraws.
- A redraw may leave a word dividing nothing. Words that were merged just before it may stay merged.
- When a redraw takes a word from a picture to make room for another, the words merged with the lost one don't change. So a face that gains "bald" and loses "long hair" doesn't gain its opposite, "short hair".
- Rule 12 goes by the deck that I give. So a line that only a redraw fills isn't kept full by the later steps of that run.
- Merged words are a target each, and a word that `--word` names twice is one. In choosing a redraw, ties go to the earlier word and the earlier picture.
- A redrawn picture's line keeps its name, its comment and the order of its other words. The new words come last, and commas separate them all. A `words:` line that has to be added is the file's first.
- If something else takes NEW's name during the run, it's left alone, and the run exits with 3.

### The options
- `--without` comes after the command's name. The whole deck is checked for mistakes first, then the words that are left out, and then whether the other words separate the pictures. So leaving out a word that I also give to `suggest` or `advise` exits with 2, even if it makes look-alikes.
- A megabyte is 1,000,000 bytes. The limit counts all that the process has in RAM, even while it reads the deck, and not what the system has swapped out. If `--memory` is given twice, the last one counts.
- If standard error is held up, as by a full pipe, and the run may be growing meanwhile, it exits with its usual code but without its message.
- A run that can't start its two watchers exits with 2 at once, however easy the deck. One that has no file left to look at its memory with goes on while its peak is within the limit, and then exits with 2.
