// Two ways in which different words or pictures make the same game.
import ../race { divides, is_ascending, left_after }
import ./hand { Hand, a_word_splits, offers_its_splits, same_splits_play_alike, word_for }
import ./limbs { same_pictures }

// Tests whether two words are synonyms or opposites, among these pictures.
pub spec fn agree(all: [Int], a: [Int], b: [Int]) -> Bool {
  opaque

  (every picture in all { a.has(picture) == b.has(picture) })
    or every picture in all { a.has(picture) != b.has(picture) }
}

// Tests whether `others` can ask whatever `words` can.
pub spec fn can_ask_all(all: [Int], others: [List<Int>], words: [List<Int>]) -> Bool {
  opaque

  every word in words {
    not divides(word, all) or any other in others { agree(all, word, other) }
  }
}

pub spec fn is_part_of(left: [Int], all: [Int]) -> Bool {
  is_ascending(left) and every picture in left { all.has(picture) }
}

// Merging synonyms and opposites, and leaving out words that divide nothing, changes no chance.
pub proof fn merged_words_play_alike(
  all: [Int],
  words: [List<Int>],
  merged: [List<Int>],
  left: [Int],
) {
  require can_ask_all(all, merged, words), can_ask_all(all, words, merged), is_part_of(left, all)
  decreases (left.size, 1)
  claim Hand.real(words, left).plays_like(:real(merged, left))

  // Each has all of the other's splits.
  merged_offers_all(all, words, merged, left)
  merged_offers_all(all, merged, words, left)
  same_splits_play_alike(:real(words, left), :real(merged, left))
}

proof fn merged_offers_all(all: [Int], words: [List<Int>], merged: [List<Int>], left: [Int]) {
  require can_ask_all(all, merged, words), can_ask_all(all, words, merged), is_part_of(left, all)
  decreases (left.size, 0)
  claim Hand.real(merged, left).offers_all_of(:real(words, left))

  prove every a: Hand {
    every b: Hand {
      if Hand.real(words, left).splits_into(a, b) { Hand.real(merged, left).offers(a, b) }
    }
  } by {
    (at, answer) = word_for(words, left, a, b)
    (kept, rest) = (left_after(left, words[at], answer), left_after(left, words[at], not answer))
    prove left_after(all, words[at], answer).has(kept[0])
      and left_after(all, words[at], not answer).has(rest[0])
    other = merged.first_where(other => agree(all, words[at], other)) else never
    splits_alike(all, merged, left, words[at], other, answer)
    merged_words_play_alike(all, words, merged, kept)
    merged_words_play_alike(all, words, merged, rest)
    offers_its_splits(:real(merged, left), :real(merged, kept), :real(merged, rest), a, b)
  }
}

proof fn splits_alike(
  all: [Int],
  merged: [List<Int>],
  left: [Int],
  word: [Int],
  other: [Int],
  answer: Bool,
) {
  require is_part_of(left, all), agree(all, word, other), merged.has(other), divides(word, left)
  claim Hand.real(merged, left).splits_into(
    :real(merged, left_after(left, word, answer)),
    :real(merged, left_after(left, word, not answer)),
  )

  is_synonym = every picture in all { word.has(picture) == other.has(picture) }
  same_pictures(left_after(left, word, true), left_after(left, other, is_synonym))
  same_pictures(left_after(left, word, false), left_after(left, other, not is_synonym))
}

// Twins each have a word of their own, and no other word separates them.
pub spec fn are_twins(words: [List<Int>], a: Int, b: Int) -> Bool {
  words.has([a])
    and words.has([b])
    and every word in words { word == [a] or word == [b] or word.has(a) == word.has(b) }
}

pub spec fn swap_of(picture: Int, a: Int, b: Int) -> Int {
  if picture == a { b } else if picture == b { a } else { picture }
}

pub spec fn is_swapped(left: [Int], swapped: [Int], a: Int, b: Int) -> Bool {
  is_ascending(left)
    and is_ascending(swapped)
    and (every picture in left { swapped.has(swap_of(picture, a, b)) })
    and every picture in swapped { left.has(swap_of(picture, a, b)) }
}

// A set plays the same whichever of two twins it has.
pub proof fn twins_trade_places(words: [List<Int>], left: [Int], swapped: [Int], a: Int, b: Int) {
  require are_twins(words, a, b), is_swapped(left, swapped, a, b)
  decreases (left.size + swapped.size, 1)
  claim Hand.real(words, left).plays_like(:real(words, swapped))

  swapping_keeps_size(left, swapped, a, b)
  swapping_keeps_size(swapped, left, a, b)

  // Each has all of the other's splits.
  swapped_offers_all(words, left, swapped, a, b)
  swapped_offers_all(words, swapped, left, a, b)
  same_splits_play_alike(:real(words, left), :real(words, swapped))
}

proof fn swapping_keeps_size(left: [Int], swapped: [Int], a: Int, b: Int) {
  require is_swapped(left, swapped, a, b)
  claim left.size <= swapped.size

  pigeonhole(left, picture => swap_of(picture, a, b), swapped)
}

proof fn swapped_offers_all(words: [List<Int>], left: [Int], swapped: [Int], a: Int, b: Int) {
  require are_twins(words, a, b), is_swapped(left, swapped, a, b)
  decreases (left.size + swapped.size, 0)
  claim Hand.real(words, swapped).offers_all_of(:real(words, left))

  prove every x: Hand {
    every y: Hand {
      if Hand.real(words, left).splits_into(x, y) { Hand.real(words, swapped).offers(x, y) }
    }
  } by {
    (at, answer) = word_for(words, left, x, y)
    word = words[at]
    other: List<Int> = if word == [a] { [b] } else if word == [b] { [a] } else { word }
    (kept, rest) = (left_after(swapped, other, answer), left_after(swapped, other, not answer))
    parts_are_swapped(left, swapped, a, b, word, other, answer)
    parts_are_swapped(left, swapped, a, b, word, other, not answer)
    twins_trade_places(words, left_after(left, word, answer), kept, a, b)
    twins_trade_places(words, left_after(left, word, not answer), rest, a, b)
    a_word_splits(words, swapped, other, answer)
    offers_its_splits(:real(words, swapped), :real(words, kept), :real(words, rest), x, y)
  }
}

proof fn parts_are_swapped(
  left: [Int],
  swapped: [Int],
  a: Int,
  b: Int,
  word: [Int],
  other: [Int],
  answer: Bool,
) {
  require is_swapped(left, swapped, a, b)
  require (word == [a] and other == [b])
    or (word == [b] and other == [a])
    or (word == other and word.has(a) == word.has(b))
  claim is_swapped(left_after(left, word, answer), left_after(swapped, other, answer), a, b)
}
