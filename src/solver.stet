// Works out winning chances when both players play their best.
//
// A position is two shapes: the pictures that the player to move has left, and those that the rival
// has left. Each *deal*, or pair of secrets from those, is equally likely. So a chance is kept as a
// whole number of deals won, and nothing is ever rounded.
//
// Most positions only have to be shown to be too good or too bad to matter, so the search is
// alpha-beta, and remembers bounds. Before it tries the splits of some size, it tries the ideal
// one, which is never worse and is usually solved already. That rules out most splits unseen.
import ./deck { Deck }
import ./facts/hand {
  Hand, best_split, like_splits_win_alike, no_offer_wins_more, wins, wins_after,
}
import ./facts/ideal_hands {
  best_ideal_split, ideal_split_is_never_worse, ideal_split_wins_no_more,
}
import ./game { Game }
import ./ledger { Bounds, Ledger, between }
import ./questions { Questions }
import ./shape { Shape, Split, deals, ideal }
import ./shapes { Difference, Shapes }

pub type Solver<n> { pub shapes: Shapes<n>, ledger: Ledger<n> }

// All that it has learned is true. The proofs follow a solver until it's given a change to try.
pub inline spec fn Solver.is_sound<n>(self) -> Bool {
  @shapes.is_sound() and @ledger.is_sound(@shapes.hands)
}

pub spec fn Solver.is_sound_for<n>(self, deck: Deck) -> Bool {
  opaque

  @is_sound() and @shapes.questions.are_those_of_deck(deck)
}

pub inline spec fn Solver.follows<n>(self, before: Solver<n>) -> Bool {
  @shapes.follows(before.shapes) and @ledger.is_sound(@shapes.hands)
}

// Tests whether it's sound, and a player with this shape would still have to move.
pub inline spec fn Solver.can_play<n>(self, shape: Shape) -> Bool {
  @is_sound() and shape.is_in(@shapes.hands) and shape.size() >= 2
}

pub inline spec fn Solver.hand<n>(self, shape: Shape) -> Hand { shape.hand(@shapes.hands) }

// What a search finds is exact if it's above `floor` and below `cap`. A result of `floor` or less
// only says that the truth is at most that, and one of `cap` or more that it's at least that.
inline spec fn is_found(found: Int, truth: Int, floor: Int, cap: Int) -> Bool {
  (found <= floor or found <= truth) and (found >= cap or truth <= found)
}

pub fn Solver.new<n>(game: Game) -> Solver<n> {
  claim result.is_sound_for(game.deck)

  Solver { shapes: Shapes.new(Questions<n>.of(game)), ledger: Ledger<n>.new() }
}

// Does some work on a changed deck. What's learned about the sets that are as they were is kept.
pub fn Solver.with_change<n, R>(
  edit self,
  take questions: Questions<n>,
  difference: Difference<n>,
  work: fn(edit Solver<n>) -> R,
) -> R {
  @shapes.begin_change(questions, difference)
  result = work(edit self)
  @shapes.end_change()
  @ledger.forget_change()
  result
}

// Counts the deals that the mover wins. The mover has at least two pictures left.
pub inline fn Solver.wins<n>(edit self, mover: Shape, rival: Shape) -> Int {
  claim if (old self).can_play(mover) and rival.is_in(old @shapes.hands) {
    @follows(old self) and result == wins((old self).hand(mover), (old self).hand(rival))
  }

  @search(mover, rival, @ledger.bounds(mover, rival, @shapes.hands), -1, deals(mover, rival) + 1)
}

// Counts the deals that the mover wins by asking a question that makes this split.
pub fn Solver.wins_after<n>(edit self, split: Split, rival: Shape) -> Int {
  claim if (old self).can_play(rival) and split.is_in(old @shapes.hands) {
    @follows(old self) and result == (old self).value_of(split, rival)
  }

  Split { small, large } = split
  deals(small, rival) - @wins(rival, small) + deals(large, rival) - @wins(rival, large)
}

pub inline spec fn Solver.value_of<n>(self, split: Split, rival: Shape) -> Int {
  wins_after(@hand(split.small), @hand(split.large), @hand(rival))
}

// Tests whether a split wins at least `target` deals.
pub inline fn Solver.reaches<n>(edit self, split: Split, rival: Shape, target: Int) -> Bool {
  claim if (old self).can_play(rival) and split.is_in(old @shapes.hands) {
    @follows(old self) and result == ((old self).value_of(split, rival) >= target)
  }

  @search_split(split, rival, target - 1, target) >= target
}

// Tests whether an ideal split into these sizes would win `target` deals. If not, no real one does.
pub inline fn Solver.could_reach<n>(
  edit self,
  small: Int,
  large: Int,
  rival: Shape,
  target: Int,
) -> Bool {
  claim if (old self).can_play(rival) and small >= 0 and large >= 0 {
    @follows(old self)
      and result == (wins_after(:ideal(small), :ideal(large), (old self).hand(rival)) >= target)
  }

  @search_ideal_split(small, large, rival, target - 1, target) >= target
}

// Tests whether `known` is what the ledger could give for a position.
spec fn Solver.knows<n>(self, mover: Shape, rival: Shape, known: Bounds) -> Bool {
  @can_play(mover)
    and rival.is_in(@shapes.hands)
    and known.hold(@hand(mover), @hand(rival))
    and (known.low == known.high or not mover.is_ideal() or not rival.is_ideal())
}

// Returns the mover's wins, or if they aren't between `floor` and `cap`, perhaps only a bound.
inline fn Solver.search<n>(
  edit self,
  mover: Shape,
  rival: Shape,
  known: Bounds,
  floor: Int,
  cap: Int,
) -> Int {
  claim if (old self).knows(mover, rival, known) and floor < cap {
    @follows(old self)
      and is_found(result, wins((old self).hand(mover), (old self).hand(rival)), floor, cap)
  }

  if known.low >= cap or known.low == known.high { return known.low }
  if known.high <= floor { return known.high }
  @try_splits(mover, rival, known, max(floor, Int(known.low)), min(cap, Int(known.high)))
}

fn Solver.try_splits<n>(
  edit self,
  mover: Shape,
  rival: Shape,
  known: Bounds,
  floor: Int,
  cap: Int,
) -> Int {
  claim if (old self).knows(mover, rival, known) and known.low < known.high and 0 <= floor < cap {
    @follows(old self)
      and is_found(result, wins((old self).hand(mover), (old self).hand(rival)), floor, cap)
  }

  @shapes.count_position()
  @ledger.prepare(rival, mover.size(), @shapes.hands)
  best = if mover.is_ideal() {
    @try_ideal_splits(mover.size(), rival, floor, cap)
  } else {
    @try_real_splits(mover, rival, floor, cap)
  }

  low = if best > floor { best } else { Int(known.low) }
  high = if best < cap { best } else { Int(known.high) }
  @ledger.record(mover, rival, between(low, high), @shapes.hands)
  best
}

// In these two, the most even splits come first, as they're most often the best.
inline fn Solver.try_ideal_splits<n>(
  edit self,
  pictures: Int,
  rival: Shape,
  floor: Int,
  cap: Int,
) -> Int {
  spec was_right = (old self).can_play(rival) and pictures >= 2 and 0 <= floor < cap
  spec theirs = (old self).hand(rival)
  spec truth = wins(:ideal(pictures), theirs)
  claim if was_right { @follows(old self) and is_found(result, truth, floor, cap) }

  var best = 0
  for size in reverse 1..pictures / 2 + 1 {
    invariant if was_right {
      @follows(old self) and best < cap and (best <= floor or best <= truth)
    }

    invariant if was_right { truth <= best or best_ideal_split(pictures, theirs) < size }

    proof ideal_split_wins_no_more(size, pictures - size, theirs)
    best = max(best, @search_ideal_split(size, pictures - size, rival, max(floor, best), cap))
    if best >= cap { break }
  }

  best
}

inline fn Solver.try_real_splits<n>(
  edit self,
  mover: Shape,
  rival: Shape,
  floor: Int,
  cap: Int,
) -> Int {
  spec was_right = (old self).can_play(mover)
    and (old self).can_play(rival)
    and not mover.is_ideal()
    and floor < cap
  spec truth = wins((old self).hand(mover), (old self).hand(rival))
  claim if was_right { @follows(old self) and is_found(result, truth, floor, cap) }

  var best = 0, sizes = @shapes.sizes(mover)
  while best < cap and sizes.pop_last() is some(size) {
    invariant if was_right {
      @follows(old self) and 0 <= best and (best <= floor or best <= truth)
    }

    invariant every smaller: Int {
      if was_right and sizes.has(smaller) { 1 <= smaller < mover.size() }
    }

    invariant if was_right and best < cap and best < truth {
      best_split((old self).hand(mover), (old self).hand(rival)) is some((small, _))
        and sizes.has(small.size())
    }

    best = @try_size(mover, rival, size, best, floor, cap)
  }

  best
}

// Returns the most that's won by the splits of one size, if that's more than `so_far`.
inline fn Solver.try_size<n>(
  edit self,
  mover: Shape,
  rival: Shape,
  size: Int,
  so_far: Int,
  floor: Int,
  cap: Int,
) -> Int {
  spec was_right = (old self).can_play(mover)
    and (old self).can_play(rival)
    and not mover.is_ideal()
    and 1 <= size < mover.size()
    and floor < cap
  spec mine = (old self).hand(mover)
  spec theirs = (old self).hand(rival)
  spec truth = wins(mine, theirs)
  claim result >= so_far
  claim if was_right {
    @follows(old self) and (result == so_far or result <= floor or result <= truth)
  }

  claim if was_right
      and result < cap
      and best_split(mine, theirs) is some((small, _))
      and small.size() == size {
    truth <= result
  }

  var best = so_far, cursor = @shapes.splits_of(mover, size), has_risen = true
  while best < cap {
    invariant if was_right { @follows(old self) and cursor.is_over(mine, @shapes) }
    invariant if was_right { best == so_far or best <= floor or best <= truth }
    invariant if was_right
        and best < cap
        and best_split(mine, theirs) is some((small, large))
        and small.size() == size {
      truth <= best or cursor.will_give(small, large, @shapes)
    }

    to_beat = max(floor, best)
    if has_risen {
      spec before = @shapes
      ceiling = @search_ideal_split(size, mover.size() - size, rival, to_beat, to_beat + 1)
      proof if best_split(mine, theirs) is some((small, large)) {
        ideal_split_is_never_worse(small, large, theirs)
      }

      if ceiling <= to_beat { return max(best, ceiling) }
      proof if was_right { cursor.stays_over(mine, before, @shapes) }
    }

    split = @shapes.next(edit cursor) else break
    spec before = @shapes
    proof {
      no_offer_wins_more(mine, @hand(split.small), @hand(split.large), theirs)
      if best_split(mine, theirs) is some((small, large)) {
        like_splits_win_alike(small, large, @hand(split.small), @hand(split.large), theirs)
      }
    }

    best = max(best, @search_split(split, rival, to_beat, cap))
    has_risen = best > to_beat
    proof if was_right { cursor.stays_over(mine, before, @shapes) }
  }

  best
}

// Does what `search` does, for a mover who makes this split.
inline fn Solver.search_split<n>(
  edit self,
  split: Split,
  rival: Shape,
  floor: Int,
  cap: Int,
) -> Int {
  claim if (old self).can_play(rival) and split.is_in(old @shapes.hands) and floor < cap {
    @follows(old self) and is_found(result, (old self).value_of(split, rival), floor, cap)
  }

  Split { small, large } = split
  total = deals(small, rival) + deals(large, rival)
  (after_small, after_large) =
    (@ledger.bounds(rival, small, @shapes.hands), @ledger.bounds(rival, large, @shapes.hands))

  // The mover wins what the rival doesn't.
  most = total - after_small.low - after_large.low
  if most <= floor { return most }
  least = total - after_small.high - after_large.high
  if least >= cap or least == most { return least }
  @search_parts(split, rival, after_small, after_large, floor, cap)
}

// Does the same for the ideal split into these sizes.
inline fn Solver.search_ideal_split<n>(
  edit self,
  small: Int,
  large: Int,
  rival: Shape,
  floor: Int,
  cap: Int,
) -> Int {
  spec truth = wins_after(:ideal(small), :ideal(large), (old self).hand(rival))
  claim if (old self).can_play(rival) and small >= 0 and large >= 0 and floor < cap {
    @follows(old self) and is_found(result, truth, floor, cap)
  }

  (after_small, after_large) =
    (@ledger.as_mover(rival, small, @shapes.hands), @ledger.as_mover(rival, large, @shapes.hands))
  total = (small + large) * rival.size()
  most = total - after_small.low - after_large.low
  if most <= floor or rival.is_ideal() { return most }
  least = total - after_small.high - after_large.high
  if least >= cap or least == most { return least }
  @search_parts(
    Split { small: ideal(small), large: ideal(large) },
    rival,
    after_small,
    after_large,
    floor,
    cap,
  )
}

// Searches the positions that a split leads to, when their bounds don't settle it.
fn Solver.search_parts<n>(
  edit self,
  split: Split,
  rival: Shape,
  after_small: Bounds,
  after_large: Bounds,
  floor: Int,
  cap: Int,
) -> Int {
  spec was_right = (old self).knows(rival, split.small, after_small)
    and (old self).knows(rival, split.large, after_large)
  claim if was_right and floor < cap {
    @follows(old self) and is_found(result, (old self).value_of(split, rival), floor, cap)
  }

  Split { small, large } = split
  total = deals(small, rival) + deals(large, rival)

  // These allow for all that's known of the larger part.
  (most, least) = (total - after_large.low, total - after_large.high)
  lost = @search(rival, small, after_small, least - cap, most - floor)
  if most - lost <= floor { return most - lost }
  if least - lost >= cap { return least - lost }
  rest = total - lost
  rest
    - @search(rival, large, @ledger.bounds(rival, large, @shapes.hands), rest - cap, rest - floor)
}
