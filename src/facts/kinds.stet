// Hands of four or five pictures come in a few kinds, and all those of one kind play alike.
import ../race { is_ascending, left_after }
import ./hand {
  Hand, a_word_splits, either_order, ideal_splits, is_playable, offers_its_splits,
  parts_are_playable, same_splits_play_alike, some_split,
}
import ./real_hands { can_be_among, only_one, picture_in, rest_of, without_one, word_among }
import ./small_hands { few_are_ideal }

// This is 1 if a picture can be singled out, plus 2 if the four can be halved.
pub spec fn kind_of_four(hand: Hand) -> Int {
  Int(hand.can_split_off(1)) + 2 * Int(hand.can_split_off(2))
}

// Tests whether singling out a picture can leave four of this kind.
pub spec fn can_leave(hand: Hand, kind: Int) -> Bool {
  opaque

  any a: Hand {
    any b: Hand {
      hand.splits_into(a, b) and a.size() == 1 and kind_of_four(b) == kind
    }
  }
}

// This has a bit for each kind of four that can be left, and then one for two and three.
pub spec fn kind_of_five(hand: Hand) -> Int {
  Int(can_leave(hand, 1))
    + 2 * Int(can_leave(hand, 2))
    + 4 * Int(can_leave(hand, 3))
    + 8 * Int(hand.can_split_off(2))
}

pub spec fn is_four(hand: Hand, kind: Int) -> Bool {
  is_playable(hand) and hand.size() == 4 and kind_of_four(hand) == kind
}

pub spec fn is_five(hand: Hand, kind: Int) -> Bool {
  is_playable(hand) and hand.size() == 5 and kind_of_five(hand) == kind
}

pub proof fn every_four_has_a_kind(hand: Hand) {
  claim if is_playable(hand) and hand.size() == 4 { kind_of_four(hand) > 0 }
}

pub proof fn every_five_has_a_kind(hand: Hand) {
  claim if is_playable(hand) and hand.size() == 5 { kind_of_five(hand) > 0 }

  if not is_playable(hand) or hand.size() != 5 { return }
  (a, b) = some_split(hand)
  every_four_has_a_kind(b)
}

pub proof fn fours_play_alike(a: Hand, b: Hand, kind: Int) {
  claim if is_four(a, kind) and is_four(b, kind) { a.plays_like(b) }

  if not (is_four(a, kind) and is_four(b, kind)) { return }
  prove every x: Hand {
    every y: Hand {
      if a.splits_into(x, y) { b.offers(x, y) }
    }
  } by {
    offers_few(a, b, x, y)
  }

  same_splits_play_alike(a, b)
}

proof fn offers_few(hand: Hand, other: Hand, x: Hand, y: Hand) {
  require is_playable(hand), is_playable(other), hand.size() == other.size()
  require hand.splits_into(x, y), x.size() <= 3, y.size() <= 3
  require other.can_split_off(min(x.size(), y.size()))
  claim other.offers(x, y)

  (u, v) = other.split_off(min(x.size(), y.size())) else never
  parts_are_playable(hand, x, y)
  parts_are_playable(other, u, v)
  if x.size() <= y.size() {
    few_play_alike(u, x)
    few_play_alike(v, y)
    offers_its_splits(other, u, v, x, y)
  } else {
    few_play_alike(u, y)
    offers_its_splits(other, u, v, y, x)
  }
}

proof fn few_play_alike(a: Hand, b: Hand) {
  require is_playable(a), is_playable(b), a.size() == b.size(), a.size() <= 3
  claim a.plays_like(b)

  few_are_ideal(a)
  few_are_ideal(b)
}

pub proof fn fives_play_alike(a: Hand, b: Hand, kind: Int) {
  claim if is_five(a, kind) and is_five(b, kind) { a.plays_like(b) }

  if not (is_five(a, kind) and is_five(b, kind)) { return }

  // Each has all of the other's splits.
  five_offers_all(a, b, kind)
  five_offers_all(b, a, kind)
  same_splits_play_alike(a, b)
}

proof fn five_offers_all(hand: Hand, other: Hand, kind: Int) {
  require is_five(hand, kind), is_five(other, kind)
  claim other.offers_all_of(hand)

  prove every x: Hand {
    every y: Hand {
      if hand.splits_into(x, y) { other.offers(x, y) }
    }
  } by {
    either_order(hand, x, y)
    if x.size() == 1 { offers_four(hand, other, kind, x, y) }
    if x.size() > 1 and y.size() > 1 { offers_few(hand, other, x, y) }
  }
}

proof fn offers_four(hand: Hand, other: Hand, kind: Int, one: Hand, four: Hand) {
  require is_five(hand, kind), is_five(other, kind), hand.splits_into(one, four), one.size() == 1
  claim other.offers(one, four) and other.offers(four, one)

  parts_are_playable(hand, one, four)
  prove can_leave(hand, kind_of_four(four))
  prove can_leave(other, kind_of_four(four))
  prove every u: Hand {
    every v: Hand {
      if other.splits_into(u, v) and u.size() == 1 and kind_of_four(v) == kind_of_four(four) {
        other.offers(one, four) and other.offers(four, one)
      }
    }
  } by {
    parts_are_playable(other, u, v)
    fours_play_alike(v, four, kind_of_four(four))
    offers_its_splits(other, u, v, one, four)
  }
}

pub proof fn ideal_kinds() {
  claim kind_of_four(:ideal(4)) == 3 and kind_of_five(:ideal(5)) == 12

  ideal_splits(4, :ideal(1), :ideal(3))
  ideal_splits(4, :ideal(2), :ideal(2))
  ideal_splits(5, :ideal(1), :ideal(4))
  ideal_splits(5, :ideal(2), :ideal(3))
  prove every a: Hand {
    every b: Hand {
      if Hand.ideal(5).splits_into(a, b) and a.size() == 1 { b == :ideal(4) }
    }
  }

  prove can_leave(:ideal(5), 3) and not can_leave(:ideal(5), 1) and not can_leave(:ideal(5), 2)
}

// Without a picture of a pair, the other is single, and without one of a triple, there's a pair.
pub proof fn kind_without(words: [List<Int>], left: [Int], picture: Int) {
  require is_ascending(left), left.size == 5, left.has(picture)
  claim rest_of(words, left, [picture]).can_split_off(1)
    == (can_be_among(words, left, picture, 2)
      or any other in left { other != picture and can_be_among(words, left, other, 1) })
  claim rest_of(words, left, [picture]).can_split_off(2) == can_be_among(words, left, picture, 3)

  rest = left_after(left, [picture], false)
  only_one(left, picture)
  if can_be_among(words, left, picture, 2) { cuts_one_fewer(words, left, picture, 2) }

  if Hand.real(words, rest).split_off(1) is some((a, b)) {
    was_among(words, left, picture, picture_in(words, rest, a, b), 1)
  }

  if Hand.real(words, rest).split_off(2) is some((a, b)) {
    was_among(words, left, picture, picture_in(words, rest, a, b), 2)
  }
}

proof fn cuts_one_fewer(words: [List<Int>], left: [Int], picture: Int, size: Int) {
  require is_ascending(left), can_be_among(words, left, picture, size), 2 <= size < left.size
  claim rest_of(words, left, [picture]).can_split_off(size - 1)

  word = word_among(words, left, picture, size)
  without_one(left, picture, word, true)
  a_word_splits(words, left_after(left, [picture], false), word, true)
}

// A part of the rest either had the picture too, or was as it is.
proof fn was_among(words: [List<Int>], left: [Int], picture: Int, other: Int, size: Int) {
  require is_ascending(left),
    left.has(picture),
    can_be_among(words, left_after(left, [picture], false), other, size)
  claim other != picture and left.has(other)
  claim can_be_among(words, left, picture, size + 1)
    or (can_be_among(words, left, other, size)
      and can_be_among(words, left, picture, left.size - size))

  word = word_among(words, left_after(left, [picture], false), other, size)
  without_one(left, picture, word, word.has(other))
}
