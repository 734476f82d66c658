// Changes the words of one picture, and keeps the deck's rules.
part of deck

// Returns the deck in which a picture has the other answer to some words. It also loses any word
// that's never together with one that it gains. It's none if that leaves it no word of a full line.
pub fn Deck.redrawn(self, picture: Int, reversed: [Int]) -> Deck? {
  require 0 <= picture < @pictures.size, every word in reversed { 0 <= word < @words.size }
  require @left_out.is_empty()  // A word that's left out couldn't be taken from the picture.

  // Merged words meet this, as those that are gained together already share another picture.
  require every a in reversed {
    every b in reversed {
      @words[a].describes.has(picture)
        or @words[b].describes.has(picture)
        or not @are_never_together(a, b)
    }
  }

  claim if result is some(deck) {
    @has_the_names_of(deck) and every word: Int {
      every other: Int {
        deck.says(word, other) == @says_redrawn(picture, reversed, word, other)
      }
    }
  } else {
    any line in @full_lines {
      every word in line { not @says_redrawn(picture, reversed, word, picture) }
    }
  }

  gained = reversed.filter(word => not @words[word].describes.has(picture))
  var words = copy @words
  for at in 0..@words.size {
    invariant words.size == @words.size and words[at..] == @words[at..]
    invariant every index in 0..at {
      words[index].name == @words[index].name and every other: Int {
        words[index].describes.has(other) == @says_redrawn(picture, reversed, index, other)
      }
    }

    is_lost = @words[at].describes.has(picture) and gained.any(new => @are_never_together(new, at))
    if is_lost or reversed.has(at) { words[at].describes.toggle(picture) }
  }

  if not @full_lines.all(line => is_on_all(words, line, @pictures.size)) { return none }
  prove every group in @never_together { are_apart(words, group) } by {
    @stays_apart(picture, reversed, words, group)
  }

  Deck { ..self, words }
}

spec fn Deck.says_redrawn(self, redrawn: Int, reversed: [Int], word: Int, picture: Int) -> Bool {
  if picture != redrawn { return @says(word, picture) }
  if reversed.has(word) { return not @says(word, picture) }
  @says(word, picture) and every other in reversed {
    @says(other, picture) or not @are_never_together(other, word)
  }
}

proof fn Deck.stays_apart(self, redrawn: Int, reversed: [Int], words: [Word], group: [Int]) {
  require @never_together.has(group), words.size == @words.size
  require every a in reversed {
    every b in reversed {
      @says(a, redrawn) or @says(b, redrawn) or not @are_never_together(a, b)
    }
  }

  require every word: Int {
    every picture: Int {
      describes(words, word, picture) == @says_redrawn(redrawn, reversed, word, picture)
    }
  }

  claim are_apart(words, group)

  prove are_apart(@words, group)
  prove every a in group {
    every b in group { a == b or @are_never_together(a, b) }
  }
}
