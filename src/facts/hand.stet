// A player's remaining pictures, as the proofs about the solver see them. None of this is built
// into the program.
import ../race { deals_won, divides, left_after, most_won }

// A hand is some pictures of a real deck, or an *ideal* set that questions can split in every way,
// or just a list of the ways that it can be split.
pub spec type Hand =
  | real(words: List<List<Int>>, left: List<Int>)
  | ideal(size: Int)
  | listed(size: Int, splits: List<(Hand, Hand)>)

pub spec fn Hand.size(self) -> Int {
  claim result >= 0

  match self {
    :real(_, left) => left.size
    :ideal(size) | :listed(size, _) => max(size, 0)
  }
}

// Tests whether a question's answers can leave `a` and `b`, in either order.
pub spec fn Hand.splits_into(self, a: Hand, b: Hand) -> Bool {
  opaque

  claim if result {
    a.size() >= 1 and b.size() >= 1 and a.size() + b.size() == @size()
  }

  a.size() >= 1
    and b.size() >= 1
    and a.size() + b.size() == @size()
    and (@answers().has((a, b)) or @answers().has((b, a)))
}

// Lists the hands that each question leaves, including those that divide nothing.
pub spec fn Hand.answers(self) -> List<(Hand, Hand)> {
  match self {
    :real(words, left) => words.map(
      word => (
        Hand.real(words, left_after(left, word, true)),
        Hand.real(words, left_after(left, word, false)),
      )
    )
    :ideal(size) =>
      range_list(0, max(size, 0)).map(part => (Hand.ideal(part), Hand.ideal(size - part)))
    :listed(_, splits) => splits
  }
}

pub proof fn either_order(hand: Hand, a: Hand, b: Hand) {
  claim hand.splits_into(a, b) == hand.splits_into(b, a)
}

pub proof fn a_word_splits(words: [List<Int>], left: [Int], word: [Int], answer: Bool) {
  claim if words.has(word) and divides(word, left) {
    Hand.real(words, left).splits_into(
      :real(words, left_after(left, word, answer)),
      :real(words, left_after(left, word, not answer)),
    )
  }
}

// Returns the word that splits a real hand in this way, and the answer that leaves `a`.
pub spec fn word_for(words: [List<Int>], left: [Int], a: Hand, b: Hand) -> (Int, Bool) {
  opaque

  require Hand.real(words, left).splits_into(a, b)
  claim 0 <= result.0 < words.size and divides(words[result.0], left)
  claim a == :real(words, left_after(left, words[result.0], result.1))
  claim b == :real(words, left_after(left, words[result.0], not result.1))

  answers = Hand.real(words, left).answers()
  if answers.find((a, b)) is some(word) {
    (word, true)
  } else {
    (answers.find((b, a)) else 0, false)
  }
}

pub proof fn ideal_splits(size: Int, a: Hand, b: Hand) {
  claim Hand.ideal(size).splits_into(a, b)
    == (a is :ideal(x) and b is :ideal(y) and x >= 1 and y >= 1 and x + y == size)

  if a is :ideal(x) and 0 <= x < size {
    prove Hand.ideal(size).answers()[x] == (a, Hand.ideal(size - x))
  }
}

pub proof fn listed_splits(size: Int, splits: [(Hand, Hand)], a: Hand, b: Hand) {
  claim Hand.listed(size, splits).splits_into(a, b)
    == (a.size() >= 1
      and b.size() >= 1
      and a.size() + b.size() == size
      and (splits.has((a, b)) or splits.has((b, a))))
}

// Returns a split whose first part has `size` pictures, if there is one.
pub spec fn Hand.split_off(self, size: Int) -> (Hand, Hand)? {
  opaque

  claim if result is some((a, b)) { @splits_into(a, b) and a.size() == size }

  (a, b) = @answers()
      .first_where(((a, b)) => @splits_into(a, b) and (a.size() == size or b.size() == size))
    else return none
  proof either_order(self, a, b)
  if a.size() == size { (a, b) } else { (b, a) }
}

pub inline spec fn Hand.can_split_off(self, size: Int) -> Bool { @split_off(size) is not none }

pub proof fn splits_off_both(hand: Hand, a: Hand, b: Hand) {
  about hand.splits_into(a, b)
  claim if hand.splits_into(a, b) {
    hand.can_split_off(a.size()) and hand.can_split_off(b.size())
  }
}

// Tests whether questions can bring a hand down to one picture, whichever were asked before.
pub spec fn is_playable(hand: Hand) -> Bool {
  opaque

  decreases hand.size()

  (hand.size() <= 1 or any split in hand.answers() { hand.splits_into(split.0, split.1) })
    and every split in hand.answers() {
      if hand.splits_into(split.0, split.1) { is_playable(split.0) and is_playable(split.1) }
    }
}

pub proof fn parts_are_playable(hand: Hand, a: Hand, b: Hand) {
  claim if is_playable(hand) and hand.splits_into(a, b) { is_playable(a) and is_playable(b) }

  either_order(hand, a, b)
}

pub proof fn playable_if_parts_are(hand: Hand, size: Int) {
  require hand.size() <= 1 or hand.can_split_off(size)
  require every a: Hand {
    every b: Hand {
      if hand.splits_into(a, b) { is_playable(a) and is_playable(b) }
    }
  }

  claim is_playable(hand)
}

pub spec fn some_split(hand: Hand) -> (Hand, Hand) {
  opaque

  require is_playable(hand), hand.size() >= 2
  claim hand.splits_into(result.0, result.1) and result.0.size() <= result.1.size()
  claim is_playable(result.0) and is_playable(result.1)

  (a, b) = hand.answers().first_where(split => hand.splits_into(split.0, split.1)) else never
  proof {
    either_order(hand, a, b)
    parts_are_playable(hand, a, b)
  }

  if a.size() <= b.size() { (a, b) } else { (b, a) }
}

// Counts the deals that the mover wins, as `race.deals_won` does for real hands.
pub spec fn wins(mover: Hand, rival: Hand) -> Int {
  opaque

  decreases (mover.size() + rival.size(), mover.answers().size + 1)
  claim 0 <= result <= mover.size() * rival.size()
  claim if rival.size() <= 1 or mover.size() <= 1 { result == 0 }

  if rival.size() <= 1 { 0 } else { most_wins(mover, rival, mover.answers().size) }
}

spec fn most_wins(mover: Hand, rival: Hand, tried: Int) -> Int {
  require 0 <= tried <= mover.answers().size
  decreases (mover.size() + rival.size(), tried)
  claim 0 <= result <= mover.size() * rival.size()
  claim if mover.size() <= 1 { result == 0 }

  if tried == 0 { return 0 }
  ((a, b), best) = (mover.answers()[tried - 1], most_wins(mover, rival, tried - 1))
  if not mover.splits_into(a, b) { return best }
  max(best, mover.size() * rival.size() - wins(rival, a) - wins(rival, b))
}

// Counts the deals that the mover wins by a question that leaves `a` or `b`.
pub spec fn wins_after(a: Hand, b: Hand, rival: Hand) -> Int {
  (a.size() + b.size()) * rival.size() - wins(rival, a) - wins(rival, b)
}

pub proof fn no_split_wins_more(mover: Hand, a: Hand, b: Hand, rival: Hand) {
  claim if mover.splits_into(a, b) and rival.size() >= 2 {
    wins_after(a, b, rival) <= wins(mover, rival)
  }

  if not mover.splits_into(a, b) or rival.size() < 2 { return }
  at = mover.answers().find((a, b)) else mover.answers().find((b, a)) else 0
  either_order(mover, a, b)
  prove every tried in at + 1..mover.answers().size + 1 {
    wins_after(a, b, rival) <= most_wins(mover, rival, tried)
  }
}

// Returns a split that wins the most, or none if the mover wins nothing.
pub spec fn best_split(mover: Hand, rival: Hand) -> (Hand, Hand)? {
  opaque

  claim (result is none) == (wins(mover, rival) == 0)
  claim if result is some((a, b)) {
    mover.splits_into(a, b)
      and wins_after(a, b, rival) == wins(mover, rival)
      and a.size() <= b.size()
  }

  if wins(mover, rival) == 0 { return none }
  (a, b) = mover.answers()[best_answer(mover, rival, mover.answers().size)]
  proof either_order(mover, a, b)
  if a.size() <= b.size() { (a, b) } else { (b, a) }
}

spec fn best_answer(mover: Hand, rival: Hand, tried: Int) -> Int {
  require 0 <= tried <= mover.answers().size, most_wins(mover, rival, tried) > 0
  claim 0 <= result < tried
  claim mover.splits_into(mover.answers()[result].0, mover.answers()[result].1)
  claim wins_after(mover.answers()[result].0, mover.answers()[result].1, rival)
    == most_wins(mover, rival, tried)

  if most_wins(mover, rival, tried - 1) < most_wins(mover, rival, tried) { return tried - 1 }
  best_answer(mover, rival, tried - 1)
}

// The wins of real hands are those that the rules give.
pub proof fn real_wins(words: [List<Int>], mine: [Int], theirs: [Int]) {
  decreases (mine.size + theirs.size, words.size + 1)
  claim wins(:real(words, mine), :real(words, theirs)) == deals_won(words, mine, theirs)

  real_most_wins(words, mine, theirs, words.size)
}

proof fn real_most_wins(words: [List<Int>], mine: [Int], theirs: [Int], tried: Int) {
  require 0 <= tried <= words.size
  decreases (mine.size + theirs.size, tried)
  claim most_wins(:real(words, mine), :real(words, theirs), tried)
    == most_won(words, mine, theirs, tried)

  if tried == 0 { return }
  real_most_wins(words, mine, theirs, tried - 1)
  word = words[tried - 1]
  a_word_splits(words, mine, word, true)
  if divides(word, mine) {
    real_wins(words, theirs, left_after(mine, word, true))
    real_wins(words, theirs, left_after(mine, word, false))
  }
}

// Two hands play alike if they win as many deals against every rival.
pub spec fn Hand.plays_like(self, other: Hand) -> Bool {
  opaque

  claim if result { @size() == other.size() }
  claim if self == other { result }

  @size() == other.size() and every rival: Hand { wins(self, rival) == wins(other, rival) }
}

pub proof fn alike_against(a: Hand, b: Hand, other: Hand) {
  claim if a.plays_like(b) {
    wins(a, other) == wins(b, other) and wins(other, a) == wins(other, b)
  }

  if not a.plays_like(b) { return }
  if best_split(other, a) is some((x, y)) { no_split_wins_more(other, x, y, b) }
  if best_split(other, b) is some((x, y)) { no_split_wins_more(other, x, y, a) }
}

pub proof fn alike_both_ways(a: Hand, b: Hand) {
  about a.plays_like(b)
  claim a.plays_like(b) == b.plays_like(a)
}

pub proof fn alike_in_turn(a: Hand, b: Hand, c: Hand) {
  claim if a.plays_like(b) { b.plays_like(a) and a.plays_like(c) == b.plays_like(c) }
}

// Tests whether two splits have the same sizes, and win as many deals against every rival.
pub spec fn is_like_split(a: Hand, b: Hand, x: Hand, y: Hand) -> Bool {
  opaque

  claim if result {
    a.size() + b.size() == x.size() + y.size()
      and min(a.size(), b.size()) == min(x.size(), y.size())
  }

  (a.plays_like(x) and b.plays_like(y)) or (a.plays_like(y) and b.plays_like(x))
}

pub proof fn like_splits_win_alike(a: Hand, b: Hand, x: Hand, y: Hand, rival: Hand) {
  claim if is_like_split(a, b, x, y) { wins_after(a, b, rival) == wins_after(x, y, rival) }

  alike_against(a, x, rival)
  alike_against(a, y, rival)
  alike_against(b, x, rival)
  alike_against(b, y, rival)
}

pub proof fn like_splits_in_turn(a: Hand, b: Hand, u: Hand, v: Hand, x: Hand, y: Hand) {
  claim if is_like_split(a, b, u, v) and is_like_split(u, v, x, y) { is_like_split(a, b, x, y) }

  prove every first: Hand {
    every second: Hand {
      every third: Hand {
        if first.plays_like(second) and second.plays_like(third) { first.plays_like(third) }
      }
    }
  }
}

// Tests whether a hand has a split that's like this one.
pub spec fn Hand.offers(self, a: Hand, b: Hand) -> Bool {
  opaque

  claim if result {
    a.size() >= 1 and b.size() >= 1 and a.size() + b.size() == @size()
  }

  any x: Hand {
    any y: Hand { @splits_into(x, y) and is_like_split(x, y, a, b) }
  }
}

pub proof fn offers_its_splits(hand: Hand, x: Hand, y: Hand, a: Hand, b: Hand) {
  claim if hand.splits_into(x, y) and x.plays_like(a) and y.plays_like(b) {
    hand.offers(a, b) and hand.offers(b, a)
  }

  prove if x.plays_like(a) and y.plays_like(b) {
    is_like_split(x, y, a, b) and is_like_split(x, y, b, a)
  }
}

pub proof fn no_offer_wins_more(mover: Hand, a: Hand, b: Hand, rival: Hand) {
  claim if mover.offers(a, b) and rival.size() >= 2 {
    wins_after(a, b, rival) <= wins(mover, rival)
  }

  prove every x: Hand {
    every y: Hand {
      if mover.splits_into(x, y) and is_like_split(x, y, a, b) and rival.size() >= 2 {
        wins_after(a, b, rival) <= wins(mover, rival)
      }
    }
  } by {
    no_split_wins_more(mover, x, y, rival)
    like_splits_win_alike(x, y, a, b, rival)
  }
}

pub spec fn Hand.offers_all_of(self, other: Hand) -> Bool {
  every a: Hand {
    every b: Hand {
      if other.splits_into(a, b) { @offers(a, b) }
    }
  }
}

// Merging never changes a chance: hands play alike if questions split them alike.
pub proof fn same_splits_play_alike(a: Hand, b: Hand) {
  require a.size() == b.size(), a.offers_all_of(b), b.offers_all_of(a)
  claim a.plays_like(b)

  prove every rival: Hand { wins(a, rival) == wins(b, rival) } by {
    if best_split(a, rival) is some((x, y)) { no_offer_wins_more(b, x, y, rival) }
    if best_split(b, rival) is some((x, y)) { no_offer_wins_more(a, x, y, rival) }
  }
}
