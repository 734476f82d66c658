# Notes

## Open questions about the spec
- **How is the race won?** The spec doesn't say. Here a player wins as soon as an answer leaves one picture, and there's no guessing. So a gamble is an uneven question. The boxed game's rule, where naming a picture takes a turn and a wrong name loses, was tried too: it made nearly every word tie for best, which tells a teacher little.
- **May both players have the same secret?** Here they may, since each draws from their own copy of the deck.
- **May players use what they know of their own secret?** Here they don't. They go by both players' remaining pictures, which is the state that the spec describes, so nobody bluffs.
- **What's a useless word?** Here it's one that is never a best question, not even in a tie, in any game in which both players always ask a best question.
- **Is a deck with pictures that no question separates still solved?** Here it isn't, since some of its games could never be finished.

## Rules that must always hold
1. A question divides the remaining pictures exactly as my descriptions say.
2. If no question separates two of my pictures, I'm told before anything is solved.
3. No question has a higher winning chance than a recommended one, when secrets are equally likely.
4. Every chance is an exact fraction, and merging questions never changes one.
5. A word is called useless only if best play never asks it, and every such word is.
6. If I make a suggested change, the deck can still be played, and the word comes into play as I was told.
