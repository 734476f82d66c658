// The parts that questions can cut from a real hand.
import ../race { divides, is_ascending, left_after }
import ./hand { Hand, a_word_splits, word_for }
import ./limbs { same_pictures }

pub inline spec fn rest_of(words: [List<Int>], left: [Int], part: [Int]) -> Hand {
  :real(words, left_after(left, part, false))
}

// Tests whether some answer leaves just the pictures of `part`.
pub inline spec fn is_part(words: [List<Int>], left: [Int], part: [Int]) -> Bool {
  Hand.real(words, left).splits_into(:real(words, part), rest_of(words, left, part))
}

pub proof fn rest_after(left: [Int], word: [Int], answer: Bool) {
  claim if is_ascending(left) {
    left_after(left, left_after(left, word, answer), false) == left_after(left, word, not answer)
  }

  if is_ascending(left) {
    same_pictures(
      left_after(left, left_after(left, word, answer), false),
      left_after(left, word, not answer),
    )
  }
}

// Tests whether some question would leave `size` pictures, if the secret were this one.
pub spec fn can_be_among(words: [List<Int>], left: [Int], picture: Int, size: Int) -> Bool {
  opaque

  claim if result { left.has(picture) }

  left.has(picture) and any word in words { left_after(left, word, word.has(picture)).size == size }
}

pub spec fn word_among(words: [List<Int>], left: [Int], picture: Int, size: Int) -> [Int] {
  opaque

  require can_be_among(words, left, picture, size)
  claim words.has(result) and left_after(left, result, result.has(picture)).size == size

  words.first_where(word => left_after(left, word, word.has(picture)).size == size) else never
}

// Returns a picture of the first part of a split.
pub spec fn picture_in(words: [List<Int>], left: [Int], a: Hand, b: Hand) -> Int {
  opaque

  require Hand.real(words, left).splits_into(a, b), is_ascending(left)
  claim can_be_among(words, left, result, a.size())
  claim if a.size() == 1 {
    a == :real(words, [result]) and b == rest_of(words, left, [result])
  }

  (at, answer) = word_for(words, left, a, b)
  part = left_after(left, words[at], answer)
  proof rest_after(left, words[at], answer)
  prove left.has(part[0]) and words[at].has(part[0]) == answer
  prove if a.size() == 1 { part == [part[0]] }
  part[0]
}

pub proof fn among_splits_off(words: [List<Int>], left: [Int], picture: Int, size: Int) {
  spec is_among =
    is_ascending(left) and can_be_among(words, left, picture, size) and size < left.size
  claim if is_among { Hand.real(words, left).can_split_off(size) }
  claim if is_among and size == 1 { is_part(words, left, [picture]) }

  if not is_among { return }
  word = word_among(words, left, picture, size)
  part = left_after(left, word, word.has(picture))
  prove part.has(picture) and divides(word, left)
  a_word_splits(words, left, word, word.has(picture))
  rest_after(left, word, word.has(picture))
}

pub proof fn only_one(left: [Int], picture: Int) {
  require is_ascending(left)
  claim left_after(left, [picture], true) == if left.has(picture) { [picture] } else { [] }
}

// A picture that can be singled out of a set can be singled out of each part that it's in.
pub proof fn stays_single(
  words: [List<Int>],
  left: [Int],
  word: [Int],
  answer: Bool,
  picture: Int,
) {
  claim if is_ascending(left)
      and can_be_among(words, left, picture, 1)
      and word.has(picture) == answer {
    can_be_among(words, left_after(left, word, answer), picture, 1)
  }

  if not (is_ascending(left)
      and can_be_among(words, left, picture, 1)
      and word.has(picture) == answer) {
    return
  }

  noun = word_among(words, left, picture, 1)
  same_pictures(left_after(left_after(left, word, answer), noun, noun.has(picture)), [picture])
}

// Taking a picture out of a set only shrinks the part that it was in.
pub proof fn without_one(left: [Int], picture: Int, word: [Int], answer: Bool) {
  require is_ascending(left), left.has(picture)
  claim left_after(left_after(left, [picture], false), word, answer).size
    == left_after(left, word, answer).size - Int(word.has(picture) == answer)

  part = left_after(left, word, answer)
  same_pictures(
    left_after(left_after(left, [picture], false), word, answer),
    left_after(part, [picture], false),
  )
  only_one(part, picture)
}
