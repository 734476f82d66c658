// Changes the words of one picture, and keeps the deck's rules.
part of deck

// Returns the deck in which a picture has the other answer to some words. It also loses any word
// that's never together with one that it gains. It's none if that leaves it no word of a full
// family.
pub fn Deck.after_redraw(self, picture: Int, reversed: [Int]) -> Deck? {
  require 0 <= picture < @pictures.size, every word in reversed { 0 <= word < @words.size }
  require @left_out.is_empty()  // A word that's left out couldn't be taken from the picture.

  // Merged words meet this, as those that are gained together already share another picture.
  require every a in reversed {
    every b in reversed {
      @words[a].describes.has(picture)
        or @words[b].describes.has(picture)
        or not @are_never_together(a, b)
    }
  }

  claim if result is some(deck) {
    @has_the_names_of(deck) and every word: Int {
      every other: Int {
        deck.says(word, other) == @says_after_redraw(picture, reversed, word, other)
      }
    }
  } else {
    any family in @full_families {
      every word in family { not @says_after_redraw(picture, reversed, word, picture) }
    }
  }

  gained = reversed.filter(word => not @words[word].describes.has(picture))
  var words = copy @words
  for at in 0..@words.size {
    invariant words.size == @words.size and words[at..] == @words[at..]
    invariant every index in 0..at {
      words[index].name == @words[index].name and every other: Int {
        words[index].describes.has(other) == @says_after_redraw(picture, reversed, index, other)
      }
    }

    is_lost = @words[at].describes.has(picture) and gained.any(new => @are_never_together(new, at))
    if is_lost or reversed.has(at) { words[at].describes.toggle(picture) }
  }

  if not @full_families.all(family => is_on_all(words, family, @pictures.size)) { return none }
  prove every family in @families { are_apart(words, family) } by {
    @stays_apart(picture, reversed, words, family)
  }

  Deck { ..self, words }
}

spec fn Deck.says_after_redraw(
  self,
  changed: Int,
  reversed: [Int],
  word: Int,
  picture: Int,
) -> Bool {
  if picture != changed { return @says(word, picture) }
  if reversed.has(word) { return not @says(word, picture) }
  @says(word, picture) and every other in reversed {
    @says(other, picture) or not @are_never_together(other, word)
  }
}

proof fn Deck.stays_apart(self, changed: Int, reversed: [Int], words: [Word], family: [Int]) {
  require @families.has(family), words.size == @words.size
  require every a in reversed {
    every b in reversed {
      @says(a, changed) or @says(b, changed) or not @are_never_together(a, b)
    }
  }

  require every word: Int {
    every picture: Int {
      describes(words, word, picture) == @says_after_redraw(changed, reversed, word, picture)
    }
  }

  claim are_apart(words, family)

  prove are_apart(@words, family)
  prove every a in family {
    every b in family { a == b or @are_never_together(a, b) }
  }
}
