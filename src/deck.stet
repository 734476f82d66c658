// The teacher's deck, and the rules that it keeps. Each way to make one or to write it is a part.
part deck/leaving_out, deck/reading, deck/redrawing, deck/rewriting

import ./entry { Entry, Heading, cards_in, parse_entries, split_file, with_words }
import ./facts/limbs { same_pictures }
import ./mistake { DeckError }
import ./pictures { Pictures, has_its_members }
import ./spelling { key_of, tidy }

// The solver counts pairs of secrets in 32 bits. It would run out of time long before this size.
pub const max_pictures = 65_535

pub data Word { name: Text, describes: Pictures }

// The words that one `never together:` line names, such as the eye colors.
pub type Family = List<Int>

// Pictures and words are known by their positions in these lists. `full_families` has the families
// that were full when the deck was read. The words in `left_out` have no position, so nothing can
// ask them.
pub type Deck {
  pub readonly pictures: List<Text>,
  pub readonly words: List<Word>,
  pub readonly families: List<Family>,
  pub readonly full_families: List<Family>,
  left_out: List<LeftOut> = [],
}
  claim @pictures.size >= 2
  claim every word in @words { is_within(word.describes, @pictures.size) }
  claim every family in @families { are_apart(@words, family) }
  claim if @left_out.is_empty() {
    every family in @full_families { all_have_one(@words, family, @pictures.size) }
  }

// A family is *full* if it has several words, and every picture has one of them.
spec fn is_full(words: [Word], family: [Int], deck_size: Int) -> Bool {
  family.size > 1 and all_have_one(words, family, deck_size)
}

spec fn all_have_one(words: [Word], family: [Int], deck_size: Int) -> Bool {
  every picture in 0..deck_size {
    any word in family { describes(words, word, picture) }
  }
}

// No picture has two of the family's words.
spec fn are_apart(words: [Word], family: [Int]) -> Bool {
  (every word in family { 0 <= word < words.size })
    and every picture: Int { are_apart_on(words, family, picture) }
}

spec fn are_apart_on(words: [Word], family: [Int], picture: Int) -> Bool {
  every a in family {
    every b in family {
      a == b or not (describes(words, a, picture) and describes(words, b, picture))
    }
  }
}

spec fn describes(words: [Word], word: Int, picture: Int) -> Bool {
  0 <= word < words.size and words[word].describes.has(picture)
}

spec fn is_within(set: Pictures, deck_size: Int) -> Bool {
  every picture: Int {
    if set.has(picture) { picture < deck_size }
  }
}

pub spec fn Deck.has_all(self, set: Pictures) -> Bool {
  every picture in set.members() { 0 <= picture < @pictures.size }
}

// These are the words in the form that src/race.stet takes.
pub spec fn Deck.descriptions(self) -> [List<Int>] { @words.map(word => word.describes.members()) }

fn is_on_all(words: [Word], family: [Int], deck_size: Size) -> Bool {
  claim result == all_have_one(words, family, deck_size)

  for picture in 0..deck_size {
    if not family.any(word => words[word].describes.has(picture)) { return false }
  }

  true
}

pub fn Deck.find_word(self, name: Str) -> Int? {
  key = key_of(tidy(name))
  @words.find_where(word => key_of(word.name) == key)
}

pub fn Deck.are_never_together(self, a: Int, b: Int) -> Bool {
  a != b and @families.any(family => family.has(a) and family.has(b))
}

pub fn Deck.is_in_full_family(self, word: Int) -> Bool {
  @full_families.any(family => family.has(word))
}

// Tests whether a picture could gain a word, and keep all of its others, even those left out.
pub fn Deck.has_room_for(self, picture: Int, word: Int) -> Bool {
  claim result
    == (not @clashes_with_left_out(picture, word) and every other: Int {
      not (@are_never_together(word, other) and @says(other, picture))
    })

  not @clashes_with_left_out(picture, word) and @families.all(family => {
    not family.has(word)
      or family.all(other => other == word or not @words[other].describes.has(picture))
  })
}

// The two differ at most in which words describe which pictures.
pub spec fn Deck.has_the_names_of(self, other: Deck) -> Bool {
  @pictures == other.pictures
    and @families == other.families
    and @full_families == other.full_families
    and @words.size == other.words.size
    and every at, word in @words { word.name == other.words[at].name }
}

pub fn Deck.all_pictures(self) -> Pictures {
  claim every picture: Int { result.has(picture) == (0 <= picture < @pictures.size) }
  claim result.members() == range_list(0, @pictures.size)

  all = Pictures.all(@pictures.size)
  proof {
    has_its_members(all)
    same_pictures(all.members(), range_list(0, @pictures.size))
  }

  all
}

// Returns the pictures that every word in `yes` describes, and no word in `no` does.
pub fn Deck.left_after(self, yes: [Int], no: [Int]) -> Pictures {
  claim every picture: Int { result.has(picture) == @fits(picture, yes, no) }

  var left = @all_pictures()
  for at, word in yes {
    invariant every picture: Int { left.has(picture) == @fits(picture, yes[..at], []) }

    left = left.divided(@words[word].describes).0
  }

  for word in no { left = left.divided(@words[word].describes).1 }

  left
}

spec fn Deck.fits(self, picture: Int, yes: [Int], no: [Int]) -> Bool {
  0 <= picture < @pictures.size
    and every word in yes { @says(word, picture) }
    and every word in no { not @says(word, picture) }
}

pub spec fn Deck.says(self, word: Int, picture: Int) -> Bool {
  0 <= word < @words.size and @words[word].describes.has(picture)
}
