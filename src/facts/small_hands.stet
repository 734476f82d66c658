// The facts about hands of a few pictures, which settle the end of a game without a search.
import ../race { has_no_look_alikes, is_ascending, left_after }
import ./hand {
  Hand, a_word_splits, alike_against, best_split, ideal_splits, is_playable, no_split_wins_more,
  offers_its_splits, parts_are_playable, playable_if_parts_are, same_splits_play_alike, some_split,
  wins, wins_after, word_for,
}
import ./ideal_hands { best_ideal_split }

pub proof fn ideal_is_playable(size: Int) {
  decreases max(size, 0)
  claim is_playable(:ideal(size))

  prove every a: Hand {
    every b: Hand {
      if Hand.ideal(size).splits_into(a, b) { is_playable(a) and is_playable(b) }
    }
  } by {
    ideal_is_playable(a.size())
    ideal_is_playable(b.size())
  }
}

pub proof fn real_is_playable(words: [List<Int>], left: [Int]) {
  require has_no_look_alikes(words, left), is_ascending(left)
  decreases left.size
  claim is_playable(:real(words, left))

  hand = Hand.real(words, left)
  prove every a: Hand {
    every b: Hand {
      if hand.splits_into(a, b) { is_playable(a) and is_playable(b) }
    }
  } by {
    (word, answer) = word_for(words, left, a, b)
    real_is_playable(words, left_after(left, words[word], answer))
    real_is_playable(words, left_after(left, words[word], not answer))
  }

  if left.size < 2 { return }

  word = words.first_where(word => word.has(left[0]) != word.has(left[1])) else never
  a_word_splits(words, left, word, true)
  playable_if_parts_are(hand, left_after(left, word, true).size)
}

// A hand of up to three pictures plays like the ideal one.
pub proof fn few_are_ideal(hand: Hand) {
  decreases hand.size()
  claim if is_playable(hand) and hand.size() <= 3 { hand.plays_like(:ideal(hand.size())) }

  if not is_playable(hand) or hand.size() > 3 { return }
  ideal = Hand.ideal(hand.size())
  prove every a: Hand {
    every b: Hand {
      if hand.splits_into(a, b) { ideal.offers(a, b) }
    }
  } by {
    parts_are_playable(hand, a, b)
    few_are_ideal(a)
    few_are_ideal(b)
    ideal_splits(hand.size(), :ideal(a.size()), :ideal(b.size()))
  }

  prove every a: Hand {
    every b: Hand {
      if ideal.splits_into(a, b) { hand.offers(a, b) }
    }
  } by {
    ideal_splits(hand.size(), a, b)
    (x, y) = some_split(hand)
    few_are_ideal(x)
    few_are_ideal(y)
    offers_its_splits(hand, x, y, :ideal(x.size()), :ideal(y.size()))
  }

  same_splits_play_alike(hand, ideal)
}

// A mover with two pictures always wins, and one with three has only one way to split them.
pub proof fn two_or_three_to_move(rival: Hand) {
  claim if rival.size() >= 2 {
    wins(:ideal(2), rival) == 2 * rival.size()
      and wins(:ideal(3), rival) == 3 * rival.size() - wins(rival, :ideal(2))
  }

  if rival.size() < 2 { return }
  prove best_ideal_split(2, rival) == 1 and best_ideal_split(3, rival) == 1
}

// Against two pictures, a mover only wins by finding the secret at once.
pub proof fn against_two(mover: Hand) {
  claim if mover.size() >= 3 { wins(mover, :ideal(2)) == 2 * Int(mover.can_split_off(1)) }

  if best_split(mover, :ideal(2)) is some((a, b)) { two_or_three_to_move(a) }

  if mover.split_off(1) is some((a, b)) { no_split_wins_more(mover, a, b, :ideal(2)) }
}

// Counts the deals that a player wins who's left with this hand, when a rival with three is to
// move.
pub spec fn waiting_on_three(hand: Hand) -> Int {
  if hand.size() <= 2 { hand.size() + 2 } else { 2 * Int(hand.can_split_off(1)) }
}

pub proof fn against_three(mover: Hand, a: Hand, b: Hand) {
  claim if is_playable(mover) and mover.splits_into(a, b) {
    wins_after(a, b, :ideal(3)) == waiting_on_three(a) + waiting_on_three(b)
  }

  parts_are_playable(mover, a, b)
  rival_has_three(a)
}

pub proof fn rival_has_three(hand: Hand) {
  claim if is_playable(hand) and hand.size() >= 1 {
    3 * hand.size() - wins(:ideal(3), hand) == waiting_on_three(hand)
  }

  two_or_three_to_move(hand)
  against_two(hand)
  few_are_ideal(hand)
}

// A mover with four pictures halves them or singles one out, whichever loses fewer deals.
pub proof fn four_to_move(mover: Hand, rival: Hand) {
  require is_playable(mover), mover.size() == 4, rival.size() >= 2
  claim mover.can_split_off(1) or mover.can_split_off(2)
  claim wins(mover, rival) == max(
    if mover.can_split_off(1) { 4 * rival.size() - wins(rival, :ideal(3)) } else { 0 },
    if mover.can_split_off(2) { 4 * rival.size() - 2 * wins(rival, :ideal(2)) } else { 0 },
  )

  if best_split(mover, rival) is some((a, b)) { small_split(mover, a, b, rival) }
  if mover.split_off(1) is some((a, b)) { small_split(mover, a, b, rival) }
  if mover.split_off(2) is some((a, b)) { small_split(mover, a, b, rival) }
}

proof fn small_split(mover: Hand, a: Hand, b: Hand, rival: Hand) {
  require is_playable(mover), mover.size() == 4, rival.size() >= 2, mover.splits_into(a, b)
  claim wins_after(a, b, rival) <= wins(mover, rival)
  claim wins_after(a, b, rival)
    == 4 * rival.size() - wins(rival, :ideal(a.size())) - wins(rival, :ideal(b.size()))

  parts_are_playable(mover, a, b)
  few_are_ideal(a)
  alike_against(a, :ideal(a.size()), rival)
  alike_against(b, :ideal(b.size()), rival)
  no_split_wins_more(mover, a, b, rival)
}
