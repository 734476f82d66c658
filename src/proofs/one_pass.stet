// Why one pass over the questions tells what the solver needs of a set.
part of shapes

// Tests whether one of these sides would leave `size` of a set, if the secret were this picture.
spec fn is_left_among<n>(sides: [Mask<n>], set: Mask<n>, picture: Int, size: Int) -> Bool {
  set.has(picture) and any at in 0..sides.size {
    left_after(set.members(), sides[at].members(), sides[at].has(picture)).size == size
  }
}

// A noun leaves one picture, or all but one, or all.
proof fn left_by_any_word<n>(questions: Questions<n>, set: Mask<n>, size: Int) {
  require size < set.members().size - 1
  claim every picture: Int {
    can_be_among(questions.words(), set.members(), picture, size)
      == (is_left_among(questions.shared, set, picture, size)
        or (size == 1 and set.has(picture) and questions.with_nouns.has(picture)))
  }

  (words, left) = (questions.words(), set.members())
  set.lists_what_it_has()
  prove every picture: Int {
    if can_be_among(words, left, picture, size) {
      is_left_among(questions.shared, set, picture, size)
        or (size == 1 and questions.with_nouns.has(picture))
    }
  } by {
    word = word_among(words, left, picture, size)
    if questions.shared.find_where(side => side.members() == word) is none {
      only_one(left, word[0])
    }
  }

  prove every picture: Int {
    every at in 0..questions.shared.size {
      if set.has(picture)
          and left_after(
            left,
            questions.shared[at].members(),
            questions.shared[at].has(picture),
          ).size == size {
        can_be_among(words, left, picture, size)
      }
    }
  }
}

spec fn are_among<n>(found: Mask<n>, questions: Questions<n>, set: Mask<n>, size: Int) -> Bool {
  every picture: Int {
    found.has(picture) == can_be_among(questions.words(), set.members(), picture, size)
  }
}

proof fn splits_off_if_any<n>(found: Mask<n>, questions: Questions<n>, set: Mask<n>, size: Int) {
  require are_among(found, questions, set, size), size < set.members().size
  claim Hand.real(questions.words(), set.members()).can_split_off(size)
    == not found.members().is_empty()

  (words, left) = (questions.words(), set.members())
  found.lists_what_it_has()
  if not found.members().is_empty() { among_splits_off(words, left, found.members()[0], size) }
  if Hand.real(words, left).split_off(size) is some((a, b)) {
    prove found.has(picture_in(words, left, a, b))
  }
}

// Tests whether singling out a picture that's not among `rest` can leave four of this kind.
spec fn has_left<n>(
  questions: Questions<n>,
  set: Mask<n>,
  singles: Mask<n>,
  rest: Mask<n>,
  kind: Int,
) -> Bool {
  any picture: Int {
    singles.has(picture)
      and not rest.has(picture)
      and kind_of_four(rest_of(questions.words(), set.members(), [picture])) == kind
  }
}

proof fn has_left_all<n>(
  questions: Questions<n>,
  set: Mask<n>,
  singles: Mask<n>,
  rest: Mask<n>,
  kind: Int,
) {
  require are_among(singles, questions, set, 1),
    set.members().size == 5,
    every picture: Int { not rest.has(picture) }
  claim has_left(questions, set, singles, rest, kind)
    == can_leave(:real(questions.words(), set.members()), kind)

  (words, left) = (questions.words(), set.members())
  prove every picture: Int {
    if singles.has(picture) { is_part(words, left, [picture]) }
  } by {
    among_splits_off(words, left, picture, 1)
  }

  prove every a: Hand {
    every b: Hand {
      if Hand.real(words, left).splits_into(a, b) and a.size() == 1 and kind_of_four(b) == kind {
        has_left(questions, set, singles, rest, kind)
      }
    }
  } by {
    prove singles.has(picture_in(words, left, a, b))
  }
}

proof fn has_another<n>(
  singles: Mask<n>,
  only: Mask<n>,
  questions: Questions<n>,
  set: Mask<n>,
  picture: Int,
) {
  require are_among(singles, questions, set, 1), singles.has(picture)
  require every other: Int { only.has(other) == (other == picture) }
  claim (singles != only) == any other in set.members() {
    other != picture and can_be_among(questions.words(), set.members(), other, 1)
  }

  singles.has_the_same_as(only)
}

// A mask with a bit for the size of each split's smaller part.
pub spec fn are_sizes_of<n>(sizes: Mask<n>, hand: Hand) -> Bool {
  every size: Int {
    sizes.has(size) == (2 * size <= hand.size() and hand.can_split_off(size))
  }
}

spec fn has_side_of<n>(sides: [Mask<n>], set: Mask<n>, size: Int) -> Bool {
  any at in 0..sides.size {
    size == min(
      left_after(set.members(), sides[at].members(), true).size,
      left_after(set.members(), sides[at].members(), false).size,
    )
  }
}

proof fn sizes_of_sides<n>(questions: Questions<n>, set: Mask<n>, size: Int) {
  spec hand = Hand.real(questions.words(), set.members())
  claim if size >= 1 and has_side_of(questions.shared, set, size) {
    2 * size <= hand.size() and hand.can_split_off(size)
  }

  claim if size > 1 and 2 * size <= hand.size() and hand.can_split_off(size) {
    has_side_of(questions.shared, set, size)
  }

  (words, left) = (questions.words(), set.members())

  if size > 1 and 2 * size <= hand.size() and hand.split_off(size) is some((a, b)) {
    (at, answer) = word_for(words, left, a, b)
    prove questions.shared[questions.shared_for(left, words[at])].members() == words[at]
  }
}

// These are about the deals that a set of more than five wins against three pictures.
spec fn won_by(words: [List<Int>], left: [Int], word: [Int]) -> Int {
  opaque

  waiting_on_three(:real(words, left_after(left, word, true)))
    + waiting_on_three(:real(words, left_after(left, word, false)))
}

proof fn word_wins_no_more(words: [List<Int>], left: [Int], word: [Int]) {
  claim if is_playable(:real(words, left)) and words.has(word) and divides(word, left) {
    won_by(words, left, word) <= wins(:real(words, left), :ideal(3))
  }

  (yes, no) = (
    Hand.real(words, left_after(left, word, true)),
    Hand.real(words, left_after(left, word, false)),
  )
  against_three(:real(words, left), yes, no)
  no_split_wins_more(:real(words, left), yes, no, :ideal(3))
}

// Returns the number of a shared question that's best, or none if a best one singles out a picture.
spec fn best_shared<n>(questions: Questions<n>, set: Mask<n>) -> Int? {
  opaque
  spec (words, left) = (questions.words(), set.members())

  require is_playable(:real(words, left))

  claim if result is some(at) {
    0 <= at < questions.shared.size
      and won_by(words, left, questions.shared[at].members()) == wins(:real(words, left), :ideal(3))
      and left_after(left, questions.shared[at].members(), true).size > 1
      and left_after(left, questions.shared[at].members(), false).size > 1
  }

  claim (result is none)
    == not (best_split(:real(words, left), :ideal(3)) is some((a, _)) and a.size() > 1)

  hand = Hand.real(questions.words(), set.members())
  (a, b) = best_split(hand, :ideal(3)) else return none
  if a.size() == 1 { return none }
  (at, answer) = word_for(questions.words(), set.members(), a, b)
  proof {
    against_three(hand, a, b)
    cases answer
  }

  questions.shared_for(set.members(), questions.words()[at])
}

proof fn at_most_against_three(hand: Hand) {
  require is_playable(hand), hand.size() > 5
  claim wins(hand, :ideal(3))
    <= if hand.can_split_off(2) { 6 } else if hand.can_split_off(1) { 5 } else { 4 }

  if best_split(hand, :ideal(3)) is some((a, b)) { against_three(hand, a, b) }
}

// What's known from the singles alone is no more than the set wins, and no single does better.
proof fn singles_against_three<n>(questions: Questions<n>, set: Mask<n>, singles: Mask<n>) {
  spec (words, left, count) = (questions.words(), set.members(), singles.members().size)
  spec hand = Hand.real(words, left)
  spec won = wins(hand, :ideal(3))

  require is_playable(hand), left.size > 5, are_among(singles, questions, set, 1)

  claim if count > 2 and hand.can_split_off(2) { won >= 6 }
  claim if count > 1 { won >= 5 }
  claim if count == 1 {
    won >= 3 + waiting_on_three(rest_of(words, left, singles.members()))
  }

  claim if best_shared(questions, set) is none {
    won
      <= if count > 1 {
        5
      } else if count == 1 {
        3 + waiting_on_three(rest_of(words, left, singles.members()))
      } else {
        0
      }
  }

  singles.lists_what_it_has()
  found = singles.members()
  if count > 0 {
    among_splits_off(words, left, found[0], 1)
    against_three(hand, :real(words, [found[0]]), rest_of(words, left, [found[0]]))
    no_split_wins_more(hand, :real(words, [found[0]]), rest_of(words, left, [found[0]]), :ideal(3))
  }

  if count > 1 {
    stays_single(words, left, [found[0]], false, found[1])
    among_splits_off(words, left_after(left, [found[0]], false), found[1], 1)
  }

  if count > 2 and hand.split_off(2) is some((a, b)) { a_single_is_left(words, left, found, a, b) }
  if best_split(hand, :ideal(3)) is some((a, b)) and a.size() == 1 {
    against_three(hand, a, b)
    prove found.has(picture_in(words, left, a, b))
  }
}

// Of three singles, one isn't in the pair.
proof fn a_single_is_left(words: [List<Int>], left: [Int], singles: [Int], pair: Hand, rest: Hand) {
  require is_playable(:real(words, left)), is_ascending(left), left.size > 5
  require Hand.real(words, left).splits_into(pair, rest), pair.size() == 2
  require is_ascending(singles),
    singles.size > 2,
    every single in singles { can_be_among(words, left, single, 1) }
  claim wins(:real(words, left), :ideal(3)) >= 6

  (at, answer) = word_for(words, left, pair, rest)
  two = left_after(left, words[at], answer)
  single = if not two.has(singles[0]) {
    singles[0]
  } else if not two.has(singles[1]) {
    singles[1]
  } else {
    singles[2]
  }

  prove not two.has(single) and can_be_among(words, left, single, 1)
  stays_single(words, left, words[at], not answer, single)
  among_splits_off(words, left_after(left, words[at], not answer), single, 1)
  against_three(:real(words, left), pair, rest)
  no_split_wins_more(:real(words, left), pair, rest, :ideal(3))
}

// `singles` has some of the pictures that can be singled out, and all that have nouns.
spec fn are_some_singles<n>(singles: Mask<n>, questions: Questions<n>, set: Mask<n>) -> Bool {
  every picture: Int {
    if set.has(picture) {
      if singles.has(picture) {
        can_be_among(questions.words(), set.members(), picture, 1)
      } else {
        not questions.with_nouns.has(picture)
      }
    }
  }
}

proof fn singles_of_part<n>(
  singles: Mask<n>,
  questions: Questions<n>,
  set: Mask<n>,
  word: [Int],
  answer: Bool,
  part: Mask<n>,
) {
  require are_among(singles, questions, set, 1),
    part.members() == left_after(set.members(), word, answer)
  claim are_some_singles(singles, questions, part)

  prove every picture: Int {
    if part.has(picture) {
      if singles.has(picture) {
        can_be_among(questions.words(), part.members(), picture, 1)
      } else {
        not questions.with_nouns.has(picture)
      }
    }
  } by {
    stays_single(questions.words(), set.members(), word, answer, picture)
    questions.noun_singles_out(set.members(), picture)
  }
}

proof fn ways_to_single_out<n>(singles: Mask<n>, questions: Questions<n>, set: Mask<n>) {
  spec hand = Hand.real(questions.words(), set.members())

  require are_some_singles(singles, questions, set), is_playable(hand), hand.size() >= 3

  claim hand.can_split_off(1)
    == (hand.size() == 3
      or (any picture: Int { set.has(picture) and singles.has(picture) })
      or has_side_of(questions.shared, set, 1))

  (words, left) = (questions.words(), set.members())
  sizes_of_sides(questions, set, 1)
  prove every picture: Int {
    if set.has(picture) and singles.has(picture) { hand.can_split_off(1) }
  } by {
    among_splits_off(words, left, picture, 1)
  }

  if hand.split_off(1) is some((a, b)) {
    picture = picture_in(words, left, a, b)
    left_by_any_word(questions, set, 1)
    prove set.has(picture)
  }
}

proof fn lone_single_leaves<n>(
  singles: Mask<n>,
  questions: Questions<n>,
  set: Mask<n>,
  rest: Mask<n>,
) {
  spec (words, left) = (questions.words(), set.members())

  require is_playable(:real(words, left)), left.size > 1, are_among(singles, questions, set, 1)
  require singles.members().size == 1, rest.members() == left_after(left, singles.members(), false)

  claim are_some_singles(singles, questions, rest) and is_playable(:real(words, rest.members()))

  singles.lists_what_it_has()
  among_splits_off(words, left, singles.members()[0], 1)
  parts_are_playable(
    :real(words, left),
    :real(words, singles.members()),
    :real(words, rest.members()),
  )
  singles_of_part(singles, questions, set, singles.members(), false, rest)
}

proof fn side_leaves<n>(
  singles: Mask<n>,
  questions: Questions<n>,
  set: Mask<n>,
  at: Int,
  yes: Mask<n>,
  no: Mask<n>,
) {
  spec (words, left) = (questions.words(), set.members())

  require is_playable(:real(words, left)),
    are_among(singles, questions, set, 1),
    0 <= at < questions.shared.size

  spec side = questions.shared[at].members()

  require yes.members() == left_after(left, side, true),
    no.members() == left_after(left, side, false)

  claim are_some_singles(singles, questions, yes) and are_some_singles(singles, questions, no)
  claim won_by(words, left, side)
    == waiting_on_three(:real(words, yes.members())) + waiting_on_three(:real(words, no.members()))
  claim if divides(side, left) {
    is_playable(:real(words, yes.members()))
      and is_playable(:real(words, no.members()))
      and won_by(words, left, side) <= wins(:real(words, left), :ideal(3))
  }

  singles_of_part(singles, questions, set, side, true, yes)
  singles_of_part(singles, questions, set, side, false, no)
  parts_are_playable(:real(words, left), :real(words, yes.members()), :real(words, no.members()))
  word_wins_no_more(words, left, side)
}
