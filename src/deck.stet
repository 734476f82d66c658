// The teacher's deck, and the rules that it keeps.
part leaving_out, rewriting

import ./entry { Entry, cards_in, parse_entries, with_words }
import ./facts/limbs { same_pictures }
import ./mistake { DeckError }
import ./pictures { Pictures, has_its_members }
import ./spelling { key_of, tidy }

// The solver counts pairs of secrets in 32 bits. It would run out of time long before this size.
pub const max_pictures = 65_535

pub data Word { name: Text, describes: Pictures }

// Pictures and words are known by their positions in these lists. `never_together` has the words of
// each such line, and `full_lines` has those of the lines that were full when the deck was read.
// The words in `left_out` have no position, so nothing can ask them.
pub type Deck {
  pub readonly pictures: List<Text>,
  pub readonly words: List<Word>,
  pub readonly never_together: List<List<Int>>,
  pub readonly full_lines: List<List<Int>>,
  left_out: List<LeftOut> = [],
}
  claim @pictures.size >= 2
  claim every word in @words { is_within(word.describes, @pictures.size) }
  claim every group in @never_together { are_apart(@words, group) }
  claim if @left_out.is_empty() {
    every line in @full_lines { all_have_one(@words, line, @pictures.size) }
  }

// A never-together line is *full* if it has several words, and every picture has one of them.
spec fn is_full(words: [Word], line: [Int], deck_size: Int) -> Bool {
  line.size > 1 and all_have_one(words, line, deck_size)
}

spec fn all_have_one(words: [Word], line: [Int], deck_size: Int) -> Bool {
  every picture in 0..deck_size {
    any word in line { describes(words, word, picture) }
  }
}

// No picture has two of the group's words.
spec fn are_apart(words: [Word], group: [Int]) -> Bool {
  (every word in group { 0 <= word < words.size })
    and every picture: Int { are_apart_on(words, group, picture) }
}

spec fn are_apart_on(words: [Word], group: [Int], picture: Int) -> Bool {
  every a in group {
    every b in group {
      a == b or not (describes(words, a, picture) and describes(words, b, picture))
    }
  }
}

spec fn describes(words: [Word], word: Int, picture: Int) -> Bool {
  0 <= word < words.size and words[word].describes.has(picture)
}

spec fn is_within(set: Pictures, deck_size: Int) -> Bool {
  every picture: Int {
    if set.has(picture) { picture < deck_size }
  }
}

pub spec fn Deck.has_all(self, set: Pictures) -> Bool {
  every picture in set.members() { 0 <= picture < @pictures.size }
}

// These are the words in the form that src/race.stet takes.
pub spec fn Deck.descriptions(self) -> [List<Int>] { @words.map(word => word.describes.members()) }

pub fn Deck.parse(text: Str) -> Deck {
  claim if succeeds {
    any parse_entries(read) returned entries { read == text and result.follows(cards_in(entries)) }
  }

  claim if succeeds { result.knows_its_full_lines() }

  Deck.of(parse_entries(text))
}

fn Deck.of(entries: [Entry]) -> Deck {
  claim if succeeds {
    result.follows(cards_in(entries)) and result.knows_its_full_lines()
  }

  headings = entries.filter(entry => entry.is_heading())
  cards = cards_in(entries)
  if cards.get(max_pictures) is some(card) { fail DeckError.at_line(card.line, :too_many_pictures) }

  var words = blank_words(if headings.is_empty() { cards } else { headings }, cards.size)
  var seen = Set<Text>()
  for picture, card in cards {
    invariant every key, word in words {
      key == key_of(word.name) and word.follows(cards[..picture])
    }

    invariant every earlier in cards[..picture] {
      every name in earlier.words { words.has(key_of(name)) }
    }

    if not seen.add(key_of(card.name)) {
      fail DeckError.at_line(card.line, :repeated_picture(card.name))
    }

    describe(edit words, picture, card)
  }

  if cards.size < 2 { fail DeckError.too_few_pictures }
  (pictures, listed) = (cards.map(card => card.name), words.values())
  never_together = groups_in(entries, pictures, listed)
  full_lines = never_together.filter(line => line.size > 1 and is_on_all(listed, line, cards.size))
  deck = Deck { pictures, words: listed, never_together, full_lines }
  prove every word in deck.words { word.follows(cards) }
  prove every at, word in deck.words { key_of(word.name) == words.keys()[at] }
  prove deck.words.all_distinct(word => key_of(word.name))
  prove every _, word in words { deck.words.has(word) }
  prove deck.follows(cards)
  deck
}

// The deck has each card as a picture, and each word that's on a card, once. A word describes
// exactly the pictures whose cards list it.
spec fn Deck.follows(self, cards: [Entry]) -> Bool {
  @pictures == cards.map(card => card.name)
    and (every word in @words { word.follows(cards) })
    and @words.all_distinct(word => key_of(word.name))
    and every card in cards {
      every name in card.words { @words.any(word => key_of(word.name) == key_of(name)) }
    }
}

spec fn Word.follows(self, cards: [Entry]) -> Bool {
  every picture: Int {
    @describes.has(picture) == (0 <= picture < cards.size and cards[picture].lists(key_of(@name)))
  }
}

spec fn Deck.knows_its_full_lines(self) -> Bool {
  every line: List<Int> {
    @full_lines.has(line) == (@never_together.has(line) and is_full(@words, line, @pictures.size))
  }
}

fn is_on_all(words: [Word], line: [Int], deck_size: Size) -> Bool {
  claim result == all_have_one(words, line, deck_size)

  for picture in 0..deck_size {
    if not line.any(word => words[word].describes.has(picture)) { return false }
  }

  true
}

// Returns the words of each `never together:` line.
fn groups_in(entries: [Entry], pictures: [Text], words: [Word]) -> List<List<Int>> {
  proved require every word in words { is_within(word.describes, pictures.size) }
  claim if succeeds {
    every group in result { are_apart(words, group) }
  }

  var groups = List<List<Int>>()
  for entry in entries {
    if not entry.is_never_together() { continue }
    group = find_words(entry, words)
    for picture, name in pictures {
      invariant every earlier in 0..picture { are_apart_on(words, group, earlier) }

      has = group.filter(word => words[word].describes.has(picture))
      if has.any(word => word != has[0]) {
        fail DeckError.at_line(entry.line, :together(name, has.map(word => words[word].name)))
      }
    }

    groups.push(group)
  }

  groups
}

// Returns the position of each word that the entry lists, once.
fn find_words(entry: Entry, words: [Word]) -> List<Int> {
  claim if succeeds {
    every word in result { 0 <= word < words.size }
  }

  keys = words.map(word => key_of(word.name))
  var found = List<Int>(), unknown = List<Text>()
  for name in entry.words {
    match keys.find(key_of(name)) {
      some(word) => found.push_unique(word)
      none => unknown.push_unique(name)
    }
  }

  if not unknown.is_empty() { fail DeckError.at_line(entry.line, :unknown_words(unknown)) }
  found
}

// Returns the words that these entries list, by their keys. They don't describe anything yet.
fn blank_words(entries: [Entry], deck_size: Size) -> Map<Text, Word> {
  claim every key, word in result { key == key_of(word.name) and word.follows([]) }

  var words = Map<Text, Word>()
  for entry in entries {
    for name in entry.words {
      _ = words.get_or_insert(key_of(name), Word { name, describes: Pictures.empty(deck_size) })
    }
  }

  words
}

// Adds a picture to each word on its card.
fn describe(edit words: Map<Text, Word>, picture: Size, card: Entry) {
  claim if succeeds {
    every name in card.words { words.has(key_of(name)) }
  }

  claim every key, _ in old words { words.has(key) }
  claim if succeeds {
    every key, word in words {
      (old words).get(key) is some(was) and word.gains(was, picture, card.lists(key))
    }
  }

  for at, name in card.words {
    invariant every earlier in card.words[..at] { words.has(key_of(earlier)) }
    invariant every key, _ in old words { words.has(key) }
    invariant every key, word in words {
      (old words).get(key) is some(was)
        and word.gains(was, picture, card.words[..at].any(earlier => key_of(earlier) == key))
    }

    edit word = words.get(key_of(name)) else fail DeckError.at_line(card.line, :unlisted_word(name))
    if not word.describes.has(picture) { word.describes.toggle(picture) }
  }
}

spec fn Word.gains(self, was: Word, picture: Int, is_listed: Bool) -> Bool {
  @name == was.name and every other: Int {
    @describes.has(other) == (was.describes.has(other) or (is_listed and other == picture))
  }
}

pub fn Deck.find_word(self, name: Str) -> Int? {
  key = key_of(tidy(name))
  @words.find_where(word => key_of(word.name) == key)
}

pub fn Deck.are_never_together(self, a: Int, b: Int) -> Bool {
  a != b and @never_together.any(group => group.has(a) and group.has(b))
}

pub fn Deck.is_on_full_line(self, word: Int) -> Bool { @full_lines.any(line => line.has(word)) }

// Tests whether a picture could gain a word, and keep all of its others, even those left out.
pub fn Deck.has_room_for(self, picture: Int, word: Int) -> Bool {
  claim result
    == (not @clashes_with_left_out(picture, word) and every other: Int {
      not (@are_never_together(word, other) and @says(other, picture))
    })

  not @clashes_with_left_out(picture, word) and @never_together.all(group => {
    not group.has(word)
      or group.all(other => other == word or not @words[other].describes.has(picture))
  })
}

// Returns the deck in which a picture has the other answer to some words. It also loses any word
// that's never together with one that it gains. It's none if that leaves it no word of a full line.
pub fn Deck.redrawn(self, picture: Int, reversed: [Int]) -> Deck? {
  require 0 <= picture < @pictures.size, every word in reversed { 0 <= word < @words.size }
  require @left_out.is_empty()  // A word that's left out couldn't be taken from the picture.

  // Merged words meet this, as those that are gained together already share another picture.
  require every a in reversed {
    every b in reversed {
      @words[a].describes.has(picture)
        or @words[b].describes.has(picture)
        or not @are_never_together(a, b)
    }
  }

  claim if result is some(deck) {
    @has_the_names_of(deck) and every word: Int {
      every other: Int {
        deck.says(word, other) == @says_redrawn(picture, reversed, word, other)
      }
    }
  } else {
    any line in @full_lines {
      every word in line { not @says_redrawn(picture, reversed, word, picture) }
    }
  }

  gained = reversed.filter(word => not @words[word].describes.has(picture))
  var words = copy @words
  for at in 0..@words.size {
    invariant words.size == @words.size and words[at..] == @words[at..]
    invariant every index in 0..at {
      words[index].name == @words[index].name and every other: Int {
        words[index].describes.has(other) == @says_redrawn(picture, reversed, index, other)
      }
    }

    is_lost = @words[at].describes.has(picture) and gained.any(new => @are_never_together(new, at))
    if is_lost or reversed.has(at) { words[at].describes.toggle(picture) }
  }

  if not @full_lines.all(line => is_on_all(words, line, @pictures.size)) { return none }
  prove every group in @never_together { are_apart(words, group) } by {
    @stays_apart(picture, reversed, words, group)
  }

  Deck { ..self, words }
}

spec fn Deck.says_redrawn(self, redrawn: Int, reversed: [Int], word: Int, picture: Int) -> Bool {
  if picture != redrawn { return @says(word, picture) }
  if reversed.has(word) { return not @says(word, picture) }
  @says(word, picture) and every other in reversed {
    @says(other, picture) or not @are_never_together(other, word)
  }
}

proof fn Deck.stays_apart(self, redrawn: Int, reversed: [Int], words: [Word], group: [Int]) {
  require @never_together.has(group), words.size == @words.size
  require every a in reversed {
    every b in reversed {
      @says(a, redrawn) or @says(b, redrawn) or not @are_never_together(a, b)
    }
  }

  require every word: Int {
    every picture: Int {
      describes(words, word, picture) == @says_redrawn(redrawn, reversed, word, picture)
    }
  }

  claim are_apart(words, group)

  prove are_apart(@words, group)
  prove every a in group {
    every b in group { a == b or @are_never_together(a, b) }
  }
}

// The two differ at most in which words describe which pictures.
pub spec fn Deck.has_the_names_of(self, other: Deck) -> Bool {
  @pictures == other.pictures
    and @never_together == other.never_together
    and @full_lines == other.full_lines
    and @words.size == other.words.size
    and every at, word in @words { word.name == other.words[at].name }
}

pub fn Deck.all_pictures(self) -> Pictures {
  claim every picture: Int { result.has(picture) == (0 <= picture < @pictures.size) }
  claim result.members() == range_list(0, @pictures.size)

  all = Pictures.all(@pictures.size)
  proof {
    has_its_members(all)
    same_pictures(all.members(), range_list(0, @pictures.size))
  }

  all
}

// Returns the pictures that every word in `yes` describes, and no word in `no` does.
pub fn Deck.left_after(self, yes: [Int], no: [Int]) -> Pictures {
  claim every picture: Int { result.has(picture) == @fits(picture, yes, no) }

  var left = @all_pictures()
  for at, word in yes {
    invariant every picture: Int { left.has(picture) == @fits(picture, yes[..at], []) }

    left = left.divided(@words[word].describes).0
  }

  for word in no { left = left.divided(@words[word].describes).1 }

  left
}

spec fn Deck.fits(self, picture: Int, yes: [Int], no: [Int]) -> Bool {
  0 <= picture < @pictures.size
    and every word in yes { @says(word, picture) }
    and every word in no { not @says(word, picture) }
}

pub spec fn Deck.says(self, word: Int, picture: Int) -> Bool {
  0 <= word < @words.size and @words[word].describes.has(picture)
}
