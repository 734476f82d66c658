// The facts about ideal hands that let the search skip most of its work.
import ./hand { Hand, best_split, ideal_splits, no_split_wins_more, wins, wins_after }

// An ideal hand wins at least as much as any other of its size, whichever player moves.
pub proof fn ideal_is_never_worse(hand: Hand, other: Hand) {
  decreases hand.size() + other.size()
  claim wins(hand, other) <= wins(:ideal(hand.size()), other)
  claim wins(other, :ideal(hand.size())) <= wins(other, hand)

  ideal = Hand.ideal(hand.size())
  if best_split(hand, other) is some((a, b)) {
    ideal_is_never_worse(a, other)
    ideal_is_never_worse(b, other)
    ideal_split_wins_no_more(a.size(), b.size(), other)
  }

  if best_split(other, ideal) is some((a, b)) {
    ideal_is_never_worse(hand, a)
    ideal_is_never_worse(hand, b)
    no_split_wins_more(other, a, b, hand)
  }
}

pub proof fn ideal_split_is_never_worse(a: Hand, b: Hand, rival: Hand) {
  claim wins_after(a, b, rival) <= wins_after(:ideal(a.size()), :ideal(b.size()), rival)

  ideal_is_never_worse(a, rival)
  ideal_is_never_worse(b, rival)
}

pub proof fn ideal_split_wins_no_more(a: Int, b: Int, rival: Hand) {
  claim if a >= 1 and b >= 1 and rival.size() >= 2 {
    wins_after(:ideal(a), :ideal(b), rival) <= wins(:ideal(a + b), rival)
  }

  ideal_splits(a + b, :ideal(a), :ideal(b))
  no_split_wins_more(:ideal(a + b), :ideal(a), :ideal(b), rival)
}

// Returns the smaller part of a best split of an ideal hand.
pub spec fn best_ideal_split(size: Int, rival: Hand) -> Int {
  opaque

  require size >= 2, rival.size() >= 2
  claim 1 <= result <= size - result
  claim wins_after(:ideal(result), :ideal(size - result), rival) == wins(:ideal(size), rival)

  if best_split(:ideal(size), rival) is some((a, b)) {
    proof ideal_splits(size, a, b)
    return a.size()
  }

  proof ideal_split_wins_no_more(1, size - 1, rival)
  1
}

// A hand's chance against an ideal rival never falls as that rival's pictures grow in number.
pub proof fn chance_never_falls(hand: Hand, fewer: Int, more: Int) {
  require 1 <= fewer <= more
  decreases (hand.size() + more, 2)
  claim wins(hand, :ideal(fewer)) * more <= wins(hand, :ideal(more)) * fewer

  if fewer == more { return }
  chance_never_falls(hand, fewer, more - 1)
  one_more_picture(hand, more - 1)
  ratios_in_turn(
    wins(hand, :ideal(fewer)),
    fewer,
    wins(hand, :ideal(more - 1)),
    more - 1,
    wins(hand, :ideal(more)),
    more,
  )
}

proof fn one_more_picture(hand: Hand, size: Int) {
  require size >= 1
  decreases (hand.size() + size + 1, 1)
  claim wins(hand, :ideal(size)) * (size + 1) <= wins(hand, :ideal(size + 1)) * size

  if best_split(hand, :ideal(size)) is some((a, b)) {
    // The same split does at least as well against the larger rival.
    one_more_to_move(a, size)
    one_more_to_move(b, size)
    no_split_wins_more(hand, a, b, :ideal(size + 1))
    prove wins_after(a, b, :ideal(size)) * (size + 1) <= wins_after(a, b, :ideal(size + 1)) * size
  }
}

// With a picture fewer, the ideal hand can make the same split, but for one of the larger part.
proof fn one_more_to_move(hand: Hand, size: Int) {
  require size >= 2
  decreases (hand.size() + size + 1, 0)
  claim wins(:ideal(size + 1), hand) * size <= wins(:ideal(size), hand) * (size + 1)

  if hand.size() <= 1 { return }
  small = best_ideal_split(size + 1, hand)
  large = size + 1 - small
  ideal_split_wins_no_more(small, large - 1, hand)
  chance_never_falls(hand, small, large)
  chance_never_falls(hand, large - 1, large)
  (lost_small, lost_large, lost_fewer) =
    (wins(hand, :ideal(small)), wins(hand, :ideal(large)), wins(hand, :ideal(large - 1)))
  shrinking_the_larger(lost_small, small, lost_large, large, lost_fewer)
  prove wins(:ideal(size), hand) * (size + 1)
    >= (size * hand.size() - lost_small - lost_fewer) * (size + 1)
}

// If a/x <= b/y and b/y <= c/z, then a/x <= c/z.
proof fn ratios_in_turn(a: Int, x: Int, b: Int, y: Int, c: Int, z: Int) {
  require x > 0, y > 0, z > 0, a * y <= b * x, b * z <= c * y
  claim a * z <= c * x
}

proof fn shrinking_the_larger(a: Int, x: Int, b: Int, y: Int, c: Int) {
  require x > 0, y > 0, a * y <= b * x, c * y <= b * (y - 1)
  claim (a + c) * (x + y) <= (a + b) * (x + y - 1)

  ratios_in_turn(a + b, x + y, b, y, b - c, 1)
}
