// Leaves words out of the game for one lesson.
part of deck

// Nobody may ask this word, but it's still on the printed cards. So the pictures that it describes
// have no room for the words in `never_with`.
data LeftOut { describes: Pictures, never_with: List<Int> }

// Returns the deck that has just the other words, in their order.
pub fn Deck.without(self, names: [Text]) -> Deck {
  require @left_out.is_empty()

  keys = names.map(name => key_of(tidy(name)))
  var kept = List<Int>(), gone = List<Int>()
  for at, word in @words {
    if keys.has(key_of(word.name)) { gone.push(at) } else { kept.push(at) }
  }

  Deck {
    pictures: @pictures,
    words: kept.map(word => @words[word]),
    never_together: @never_together.map(group => renumbered(group, kept)),
    left_out: gone.map(word => LeftOut {
      describes: @words[word].describes,
      never_with: renumbered(kept.filter(other => @are_never_together(word, other)), kept),
    }),
  }
}

// Returns the new positions of those of the words that are kept.
fn renumbered(words: [Int], kept: [Int]) -> List<Int> { words.filter_map(word => kept.find(word)) }

// Tests whether a picture has a word that's left out, and is never together with this one.
pub fn Deck.clashes_with_left_out(self, picture: Int, word: Int) -> Bool {
  @left_out.any(other => other.describes.has(picture) and other.never_with.has(word))
}
