// Makes a deck from the entries of its file.
part of deck

pub fn Deck.parse(text: Str) -> Deck {
  claim if succeeds {
    any parse_entries(read) returned entries { read == text and result.follows(cards_in(entries)) }
  }

  claim if succeeds { result.knows_its_full_families() }

  Deck.of(parse_entries(text))
}

fn Deck.of(entries: [Entry]) -> Deck {
  claim if succeeds {
    result.follows(cards_in(entries)) and result.knows_its_full_families()
  }

  word_lists = entries.filter(entry => entry.heading() == :words)
  cards = cards_in(entries)
  if cards.get(max_pictures) is some(card) { fail card.error(:too_many_pictures) }

  var words = blank_words(if word_lists.is_empty() { cards } else { word_lists }, cards.size)
  var seen = Set<Text>()
  for picture, card in cards {
    invariant every key, word in words {
      key == key_of(word.name) and word.follows(cards[..picture])
    }

    invariant every earlier in cards[..picture] {
      every name in earlier.words { words.has(key_of(name)) }
    }

    if not seen.add(key_of(card.name)) { fail card.error(:repeated_picture(card.name)) }

    describe(edit words, picture, card)
  }

  if cards.size < 2 { fail DeckError.too_few_pictures }
  (pictures, listed) = (cards.map(card => card.name), words.values())
  families = families_in(entries, pictures, listed)
  full_families =
    families.filter(family => family.size > 1 and is_on_all(listed, family, cards.size))
  deck = Deck { pictures, words: listed, families, full_families }
  prove every word in deck.words { word.follows(cards) }
  prove every at, word in deck.words { key_of(word.name) == words.keys()[at] }
  prove deck.words.all_distinct(word => key_of(word.name))
  prove every _, word in words { deck.words.has(word) }
  prove deck.follows(cards)
  deck
}

// The deck has each card as a picture, and each word that's on a card, once. A word describes
// exactly the pictures whose cards list it.
spec fn Deck.follows(self, cards: [Entry]) -> Bool {
  @pictures == cards.map(card => card.name)
    and (every word in @words { word.follows(cards) })
    and @words.all_distinct(word => key_of(word.name))
    and every card in cards {
      every name in card.words { @words.any(word => key_of(word.name) == key_of(name)) }
    }
}

spec fn Word.follows(self, cards: [Entry]) -> Bool {
  every picture: Int {
    @describes.has(picture) == (0 <= picture < cards.size and cards[picture].lists(key_of(@name)))
  }
}

spec fn Deck.knows_its_full_families(self) -> Bool {
  every family: Family {
    @full_families.has(family)
      == (@families.has(family) and is_full(@words, family, @pictures.size))
  }
}

// Returns the family of each `never together:` line.
fn families_in(entries: [Entry], pictures: [Text], words: [Word]) -> List<Family> {
  proved require every word in words { is_within(word.describes, pictures.size) }
  claim if succeeds {
    every family in result { are_apart(words, family) }
  }

  var families = List<Family>()
  for entry in entries {
    if entry.heading() != :never_together { continue }
    family = find_words(entry, words)
    for picture, name in pictures {
      invariant every earlier in 0..picture { are_apart_on(words, family, earlier) }

      has = family.filter(word => words[word].describes.has(picture))
      if has.any(word => word != has[0]) {
        fail entry.error(:together(name, has.map(word => words[word].name)))
      }
    }

    families.push(family)
  }

  families
}

// Returns the position of each word that the entry lists, once.
fn find_words(entry: Entry, words: [Word]) -> List<Int> {
  claim if succeeds {
    every word in result { 0 <= word < words.size }
  }

  keys = words.map(word => key_of(word.name))
  var found = List<Int>(), unknown = List<Text>()
  for name in entry.words {
    match keys.find(key_of(name)) {
      some(word) => found.push_unique(word)
      none => unknown.push_unique(name)
    }
  }

  if not unknown.is_empty() { fail entry.error(:unknown_words(unknown)) }
  found
}

// Returns the words that these entries list, by their keys. They don't describe anything yet.
fn blank_words(entries: [Entry], deck_size: Size) -> Map<Text, Word> {
  claim every key, word in result { key == key_of(word.name) and word.follows([]) }

  var words = Map<Text, Word>()
  for entry in entries {
    for name in entry.words {
      _ = words.get_or_insert(key_of(name), Word { name, describes: Pictures.empty(deck_size) })
    }
  }

  words
}

// Adds a picture to each word on its card.
fn describe(edit words: Map<Text, Word>, picture: Size, card: Entry) {
  claim if succeeds {
    every name in card.words { words.has(key_of(name)) }
  }

  claim every key, _ in old words { words.has(key) }
  claim if succeeds {
    every key, word in words {
      (old words).get(key) is some(was) and word.gains(was, picture, card.lists(key))
    }
  }

  for at, name in card.words {
    invariant every earlier in card.words[..at] { words.has(key_of(earlier)) }
    invariant every key, _ in old words { words.has(key) }
    invariant every key, word in words {
      (old words).get(key) is some(was)
        and word.gains(was, picture, card.words[..at].any(earlier => key_of(earlier) == key))
    }

    edit word = words.get(key_of(name)) else fail card.error(:unlisted_word(name))
    if not word.describes.has(picture) { word.describes.toggle(picture) }
  }
}

spec fn Word.gains(self, was: Word, picture: Int, is_listed: Bool) -> Bool {
  @name == was.name and every other: Int {
    @describes.has(other) == (was.describes.has(other) or (is_listed and other == picture))
  }
}
