# Notes

## Open questions about the spec
None.

## Rules that must always hold
1. A question divides the remaining pictures exactly as my descriptions say.
2. If no question separates two of my pictures, I'm told before anything is solved.
3. No question has a higher winning chance than a recommended one, when secrets are equally likely.
4. Every chance is an exact fraction, and merging questions never changes one.
5. A word is called useless only if best play never asks it, and every such word is.
6. If I make a suggested change, the deck can still be played, and the word comes into play as I was told.
7. A deck gets the same answers whichever of the six marks separate its words.
8. Running short of memory never changes an answer: whatever is printed is the beginning of what I'd get with no limit, and only a complete answer exits with 0.
9. No deck's solving takes much more memory than I allowed: never more than half as much again, on any number of cores.
10. A word's use lies within the report's "asked at least" and "at most", and is 0 only if it's useless.
11. The deck that `balance` writes differs from mine by just the listed redraws, can be played, and has the uses that were printed.
12. No suggested or redrawn picture has two words that are never together, even if I've left one of them out.
13. A word that I leave out is never recommended, and no chance counts on anyone asking it.
14. Without `--without`, every answer is that of the whole deck.
15. If every picture of mine has a word of a `never together:` line of several words, so does every suggested or redrawn one.

## Other rules
- A player wins as soon as an answer leaves one picture, and there's no guessing. So a gamble is an uneven question.
- Both players may have the same secret, since each draws from their own copy of the deck.
- Players go by both players' remaining pictures, and not by what they know of their own secret, so nobody bluffs.
- A word is useless if it's never a best question, not even in a tie, in any game in which both players always ask a best question. A word that best play lets a player avoid is optional, and `suggest` finds changes for those too.
- Verdicts count one player's questions. So a word that either player can leave to the other is optional, even if one of the two must sometimes ask it.
- A deck with pictures that no question separates isn't solved, since some of its games could never be finished.
- A suggestion that would break a `never together:` line is left out, and the best of the rest are offered.
- Rule 15 goes by the deck that I give. So a line that only a redraw fills isn't kept full by the later steps of that run.
- A player has to ask a question whose answer isn't known yet, and can't pass. If the game is already lost or won whatever they ask, every such question counts as best.
- The first player's advantage is their winning chance minus the second player's.
- Percentages are rounded, half up, and only stand beside the exact fraction. Only a certainty shows as 0% or 100%.
- A player is behind if the rival has fewer pictures left. The advice is called a gamble if they're behind, and every best question is more uneven than some other that they could ask.
- `advise` assumes that it's your turn, and doesn't check that the players have asked equally often. If either has one picture left, it says that the game is over, and exits with 0.
- A change is suggested only if it improves the word's verdict and makes no look-alikes. No picture is added to a deck that already has the most that it may. A redrawing that leaves the word as a synonym or an opposite of another isn't suggested.
- The best change of each kind is shown. They're ranked by the word's new verdict, then by how few other words get a worse one, and then by how often the word is asked.
- A deck has at least 2 pictures, and at most 65,535, which is far more than could be solved. No two have the same name.
- Names can't contain `:`, `#` or control characters, and a word can't contain a separator. Extra spaces, stray separators and a word that's repeated on a line are ignored. There may be several `words:` lines, anywhere in the file.
- Names are the same if they differ only in capitals, in the kind of space, in curly or straight quotes, in a no-break hyphen for a plain one, or in characters that can't be seen, such as a soft hyphen. A word is shown as it was first typed.
- A line ends with LF or CR LF. Any other line break in the middle of one, such as a lone CR, is refused, even in a comment.
- A megabyte is 1,000,000 bytes. The limit counts all that the process has in RAM, even while it reads the deck, and not what the system has swapped out. If `--memory` is given twice, the last one counts.
- If standard error is held up, as by a full pipe, and the run may be growing meanwhile, it exits with its usual code but without its message.
- A run that can't start its two watchers exits with 2 at once, however easy the deck. One that has no file left to look at its memory with goes on while its peak is within the limit, and then exits with 2.
- A `never together:` line is read as a `words:` line is, but adds no words. One with fewer than two different words rules nothing out. A mistake's message names the words that the deck lacks, or else the first picture that breaks the line, and its words there.
- In drawing lots, two questions that divide the remaining pictures alike have a lot each, and a question with several wordings has one.
- Words that divide nothing aren't merged with each other. Each has its own row in `practice`, and its own redraws.
- A redraw may leave a word dividing nothing, and may merge no words but those that were merged just before it.
- When a redraw takes a word from a picture to make room for another, the words merged with the lost one don't change. So a face that gains "bald" and loses "long hair" doesn't gain its opposite, "short hair".
- Merged words are a target each, and a word that `--word` names twice is one. In choosing a redraw, ties go to the earlier word and the earlier picture.
- A redrawn picture's line keeps its name, its comment and the order of its other words. The new words come last, and commas separate them all. A `words:` line that has to be added is the file's first.
- A `balance` that stops before it has printed its whole answer leaves no NEW. If something else takes that name during the run, it's left alone, and the run exits with 3.
- `--without` comes after the command's name. The whole deck is checked for mistakes first, then the words that are left out, and then whether the other words separate the pictures. So leaving out a word that I also give to `suggest` or `advise` exits with 2, even if it makes look-alikes.
- A suggestion may redraw a word into a synonym or an opposite of one that's left out, since that one isn't a question.
