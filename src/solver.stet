// Works out winning chances when both players play their best.
//
// A position is two shapes: the pictures that the player to move has left, and those that the rival
// has left. Each *deal*, or pair of secrets from those, is equally likely. So a chance is kept as a
// whole number of deals won, and nothing is ever rounded.
//
// Most positions only have to be shown to be too good or too bad to matter, so the search is
// alpha-beta, and remembers bounds. Before it tries the splits of some size, it tries the ideal
// one, which is never worse and is usually solved already. That rules out most splits unseen.
import ./game { Game }
import ./ledger { Bounds, Ledger, between }
import ./questions { Questions }
import ./shape { Shape, Split, deals, ideal }
import ./shapes { Difference, Shapes }

pub type Solver<n> { pub shapes: Shapes<n>, ledger: Ledger<n> }

pub fn Solver.new<n>(game: Game) -> Solver<n> {
  Solver { shapes: Shapes.new(Questions<n>.of(game)), ledger: Ledger<n>.new() }
}

// Does some work on a changed deck. What's learned about the sets that are as they were is kept.
pub fn Solver.with_change<n, R>(
  edit self,
  take questions: Questions<n>,
  difference: Difference<n>,
  work: fn(edit Solver<n>) -> R,
) -> R {
  @shapes.begin_change(questions, difference)
  result = work(edit self)
  @shapes.end_change()
  @ledger.forget_change()
  result
}

// Counts the deals that the mover wins. The mover has at least two pictures left.
pub inline fn Solver.wins<n>(edit self, mover: Shape, rival: Shape) -> Int {
  @search(mover, rival, @ledger.bounds(mover, rival, @shapes.hands), -1, deals(mover, rival) + 1)
}

// Counts the deals that the mover wins by asking a question that makes this split.
pub fn Solver.wins_after<n>(edit self, split: Split, rival: Shape) -> Int {
  Split { small, large } = split
  deals(small, rival) - @wins(rival, small) + deals(large, rival) - @wins(rival, large)
}

// Tests whether a split wins at least `target` deals.
pub inline fn Solver.reaches<n>(edit self, split: Split, rival: Shape, target: Int) -> Bool {
  @search_split(split, rival, target - 1, target) >= target
}

// Tests whether an ideal split into these sizes would win `target` deals. If not, no real one does.
pub inline fn Solver.could_reach<n>(
  edit self,
  small: Int,
  large: Int,
  rival: Shape,
  target: Int,
) -> Bool {
  @search_ideal_split(small, large, rival, target - 1, target) >= target
}

// Returns the mover's wins if they're above `floor` and below `cap`. A result of `floor` or less
// only says that the mover wins at most that, and one of `cap` or more that they win at least that.
inline fn Solver.search<n>(
  edit self,
  mover: Shape,
  rival: Shape,
  known: Bounds,
  floor: Int,
  cap: Int,
) -> Int {
  if known.low >= cap or known.low == known.high { return known.low }
  if known.high <= floor { return known.high }
  @try_splits(mover, rival, known, max(floor, Int(known.low)), min(cap, Int(known.high)))
}

// The most even splits come first, as they're most often the best.
fn Solver.try_splits<n>(
  edit self,
  mover: Shape,
  rival: Shape,
  known: Bounds,
  floor: Int,
  cap: Int,
) -> Int {
  @shapes.count_position()
  @ledger.prepare(rival, mover.size(), @shapes.hands)
  var best = 0
  if mover.is_ideal() {
    for size in reverse 1..=mover.size() / 2 {
      best = max(best, @search_ideal_split(size, mover.size() - size, rival, max(floor, best), cap))
      if best >= cap { break }
    }
  } else {
    var sizes = @shapes.sizes(mover)
    while best < cap and sizes.pop_last() is some(size) {
      var cursor = @shapes.splits_of(mover, size), has_risen = true
      while best < cap {
        to_beat = max(floor, best)
        if has_risen {
          ceiling = @search_ideal_split(size, mover.size() - size, rival, to_beat, to_beat + 1)
          if ceiling <= to_beat {
            best = max(best, ceiling)
            break
          }
        }

        split = @shapes.next(edit cursor) else break
        best = max(best, @search_split(split, rival, to_beat, cap))
        has_risen = best > to_beat
      }
    }
  }

  low = if best > floor { best } else { Int(known.low) }
  high = if best < cap { best } else { Int(known.high) }
  @ledger.record(mover, rival, between(low, high), @shapes.hands)
  best
}

// Does what `search` does, for a mover who makes this split.
inline fn Solver.search_split<n>(
  edit self,
  split: Split,
  rival: Shape,
  floor: Int,
  cap: Int,
) -> Int {
  Split { small, large } = split
  total = deals(small, rival) + deals(large, rival)
  (after_small, after_large) =
    (@ledger.bounds(rival, small, @shapes.hands), @ledger.bounds(rival, large, @shapes.hands))

  // The mover wins what the rival doesn't.
  most = total - after_small.low - after_large.low
  if most <= floor { return most }
  least = total - after_small.high - after_large.high
  if least >= cap or least == most { return least }
  @search_parts(split, rival, after_small, after_large, floor, cap)
}

// Does the same for the ideal split into these sizes.
inline fn Solver.search_ideal_split<n>(
  edit self,
  small: Int,
  large: Int,
  rival: Shape,
  floor: Int,
  cap: Int,
) -> Int {
  (after_small, after_large) =
    (@ledger.as_mover(rival, small, @shapes.hands), @ledger.as_mover(rival, large, @shapes.hands))
  total = (small + large) * rival.size()
  most = total - after_small.low - after_large.low
  if most <= floor or rival.is_ideal() { return most }
  least = total - after_small.high - after_large.high
  if least >= cap or least == most { return least }
  @search_parts(
    Split { small: ideal(small), large: ideal(large) },
    rival,
    after_small,
    after_large,
    floor,
    cap,
  )
}

// Searches the positions that a split leads to, when their bounds don't settle it.
fn Solver.search_parts<n>(
  edit self,
  split: Split,
  rival: Shape,
  after_small: Bounds,
  after_large: Bounds,
  floor: Int,
  cap: Int,
) -> Int {
  Split { small, large } = split
  total = deals(small, rival) + deals(large, rival)

  // These allow for all that's known of the larger part.
  (most, least) = (total - after_large.low, total - after_large.high)
  lost = @search(rival, small, after_small, least - cap, most - floor)
  if most - lost <= floor { return most - lost }
  if least - lost >= cap { return least - lost }
  rest = total - lost
  rest
    - @search(rival, large, @ledger.bounds(rival, large, @shapes.hands), rest - cap, rest - floor)
}
