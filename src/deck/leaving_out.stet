// Leaves words out of the game for one lesson.
part of deck

// Nobody may ask this word, but it's still on the printed cards. So the pictures that it describes
// have no room for the words in `never_with`.
data LeftOut { describes: Pictures, never_with: List<Int> }

// Returns the deck that has just the other words, in their order.
pub fn Deck.without(self, names: [Text]) -> Deck {
  require @left_out.is_empty()
  claim result.pictures == @pictures
  claim result.words == @words.filter(word => not word.is_one_of(names))
  claim every name in names { result.find_word(name) is none }

  // Leaving a word out makes no room on a picture for one that's never together with it.
  claim every at, word in result.words {
    any was, same in @words {
      same == word and every picture: Int {
        result.has_room_for(picture, at) == @has_room_for(picture, was)
      }
    }
  }

  // Each full family keeps just its other words.
  claim result.full_families.size == @full_families.size
  claim every at, word in result.words {
    any was, same in @words { same == word and @is_in_the_same_families(was, result, at) }
  }

  keys = names.map(name => key_of(tidy(name)))
  var kept = List<Int>(), gone = List<Int>()
  for at, word in @words {
    invariant @is_sorted_into(at, kept, gone)
    invariant kept.map(was => @words[was])
      == @words[..at].filter(other => not other.is_one_of(names))

    prove keys.has(key_of(word.name)) == word.is_one_of(names)
    if keys.has(key_of(word.name)) { gone.push(at) } else { kept.push(at) }
  }

  lesson = @with_only(kept, gone)
  prove every at, word in lesson.words { @words[kept[at]] == word }
  lesson
}

spec fn Deck.is_in_the_same_families(self, was: Int, lesson: Deck, at: Int) -> Bool {
  every number, family in @full_families {
    number < lesson.full_families.size and lesson.full_families[number].has(at) == family.has(was)
  }
}

spec fn Word.is_one_of(self, names: [Text]) -> Bool {
  any name in names { key_of(tidy(name)) == key_of(@name) }
}

// Each of the first `count` words is either kept, once, or gone.
spec fn Deck.is_sorted_into(self, count: Int, kept: [Int], gone: [Int]) -> Bool {
  (every word: Int { (0 <= word < count) == (kept.has(word) or gone.has(word)) })
    and has_no_repeats(kept)
}

spec fn has_no_repeats(words: [Int]) -> Bool {
  every b in 0..words.size {
    every a in 0..b { words[a] != words[b] }
  }
}

fn Deck.with_only(self, kept: [Int], gone: [Int]) -> Deck {
  proved require @left_out.is_empty(), @is_sorted_into(@words.size, kept, gone)
  claim result.pictures == @pictures and result.words == kept.map(word => @words[word])
  claim every at, was in kept {
    every picture: Int {
      result.has_room_for(picture, at) == @has_room_for(picture, was)
    }
  }

  claim result.full_families.size == @full_families.size
  claim every at, was in kept { @is_in_the_same_families(was, result, at) }

  words = kept.map(word => @words[word])
  families = @families.map(family => renumbered(family, kept))
  prove every at, family in families { are_apart(words, family) } by {
    @kept_stay_apart(kept, words, @families[at], family)
  }

  full_families = @full_families.map(family => renumbered(family, kept))
  prove every at, family in full_families {
    not gone.is_empty() or all_have_one(words, family, @pictures.size)
  } by {
    @kept_stay_full(kept, gone, words, @full_families[at], family)
  }

  lesson = Deck {
    pictures: @pictures,
    words,
    families,
    full_families,
    left_out: gone.map(word => LeftOut {
      describes: @words[word].describes,
      never_with: renumbered(kept.filter(other => @are_never_together(word, other)), kept),
    }),
  }

  prove every a in 0..kept.size {
    every b in 0..kept.size {
      lesson.are_never_together(a, b) == @are_never_together(kept[a], kept[b])
    }
  }

  prove every at, was in kept {
    every picture: Int {
      lesson.clashes_with_left_out(picture, at)
        == any word in gone { @says(word, picture) and @are_never_together(was, word) }
    }
  }

  lesson
}

proof fn Deck.kept_stay_apart(self, kept: [Int], words: [Word], was: [Int], family: [Int]) {
  require @families.has(was), words.size == kept.size
  require every at, word in kept { 0 <= word < @words.size and words[at] == @words[word] }
  require has_no_repeats(kept)

  require every at in family { 0 <= at < kept.size and was.has(kept[at]) }
  claim are_apart(words, family)
}

proof fn Deck.kept_stay_full(
  self,
  kept: [Int],
  gone: [Int],
  words: [Word],
  was: [Int],
  family: [Int],
) {
  require all_have_one(@words, was, @pictures.size), @is_sorted_into(@words.size, kept, gone)
  require words.size == kept.size
  require every at, word in kept { 0 <= word < @words.size and words[at] == @words[word] }
  require every at, word in kept { family.has(at) == was.has(word) }
  claim not gone.is_empty() or all_have_one(words, family, @pictures.size)

  if not gone.is_empty() { return }
  prove every picture in 0..@pictures.size {
    any at in family { describes(words, at, picture) }
  } by {
    if was.first_where(word => describes(@words, word, picture)) is some(word) {
      prove kept.has(word)
    }
  }
}

// Returns the new positions of those of the words that are kept.
fn renumbered(words: [Int], kept: [Int]) -> List<Int> {
  proved require has_no_repeats(kept)
  claim every at: Int {
    result.has(at) == (0 <= at < kept.size and words.has(kept[at]))
  }

  words.filter_map(word => kept.find(word))
}

// Tests whether a picture has a word that's left out, and is never together with this one.
pub fn Deck.clashes_with_left_out(self, picture: Int, word: Int) -> Bool {
  @left_out.any(other => other.describes.has(picture) and other.never_with.has(word))
}
