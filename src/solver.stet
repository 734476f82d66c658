// Works out winning chances when both players play their best.
//
// A position is two shapes: the pictures that the player to move has left, and those that the rival
// has left. Each *deal*, or pair of secrets from those, is equally likely. So a chance is kept as a
// whole number of deals won, and nothing is ever rounded.
//
// Most positions only have to be shown to be too good or too bad to matter, so the search is
// alpha-beta, and remembers bounds. It leans on one fact: more choice never hurts. So no set wins
// more than the ideal shape of its size would, and none wins less than it would against that shape.
import ./game { Game }
import ./key_table { KeyTable }
import ./mask { Mask }
import ./questions { Questions }
import ./shape { Shape, Split, changed, ideal }
import ./shapes { Shapes }

// The mover wins from `low` to `high` deals.
data Bounds { low: u32, high: u32 }

inline fn between(low: Int, high: Int) -> Bounds { Bounds { low: u32(low), high: u32(high) } }

inline fn exactly(wins: Int) -> Bounds { between(wins, wins) }

// A position is in the `changed` layer of `known` if either of its shapes is.
pub type Solver<n> { pub shapes: Shapes<n>, known: [KeyTable<Bounds, 2>; 2] }

pub fn Solver.new<n>(game: Game) -> Solver<n> { Solver.of(Questions<n>.of(game)) }

pub fn Solver.of<n>(take questions: Questions<n>) -> Solver<n> {
  known = KeyTable<Bounds, 2>(exactly(0))
  Solver { shapes: Shapes.new(questions), known: [known, known] }
}

// Does some work on a changed deck, whose questions split a set as this one's do unless `touched`
// divides it. What's learned about the other sets is kept.
pub fn Solver.with_change<n, R>(
  edit self,
  take questions: Questions<n>,
  touched: Mask<n>,
  work: fn(edit Solver<n>) -> R,
) -> R {
  original = @shapes.switch(questions, touched)
  result = work(edit self)
  _ = @shapes.switch(original, Mask.empty())
  @known[changed].clear()
  result
}

pub inline fn deals(mover: Shape, rival: Shape) -> Int { mover.size() * rival.size() }

// Counts the deals that the mover wins. The mover has at least two pictures left.
pub inline fn Solver.wins<n>(edit self, mover: Shape, rival: Shape) -> Int {
  @search(mover, rival, @bounds(mover, rival), -1, deals(mover, rival) + 1)
}

// Counts the deals that the mover wins by asking a question that makes this split.
pub fn Solver.wins_after<n>(edit self, split: Split, rival: Shape) -> Int {
  Split { small, large } = split
  deals(small, rival) - @wins(rival, small) + deals(large, rival) - @wins(rival, large)
}

// Tests whether a split wins at least `target` deals.
pub inline fn Solver.reaches<n>(edit self, split: Split, rival: Shape, target: Int) -> Bool {
  @search_split(split, rival, target - 1, target) >= target
}

// Tests whether an ideal split into these sizes would win `target` deals. If not, no real one does.
pub inline fn Solver.could_reach<n>(
  edit self,
  small: Int,
  large: Int,
  rival: Shape,
  target: Int,
) -> Bool {
  @reaches(Split { small: ideal(small), large: ideal(large) }, rival, target)
}

// Returns the mover's wins if they're above `floor` and below `cap`. A result of `floor` or less
// only says that the mover wins at most that, and one of `cap` or more that they win at least that.
inline fn Solver.search<n>(
  edit self,
  mover: Shape,
  rival: Shape,
  known: Bounds,
  floor: Int,
  cap: Int,
) -> Int {
  if known.low >= cap or known.low == known.high { return known.low }
  if known.high <= floor { return known.high }
  @try_splits(mover, rival, known, max(floor, Int(known.low)), min(cap, Int(known.high)))
}

// The most even splits come first, as they're most often the best.
fn Solver.try_splits<n>(
  edit self,
  mover: Shape,
  rival: Shape,
  known: Bounds,
  floor: Int,
  cap: Int,
) -> Int {
  var best = 0, sizes = @shapes.sizes(mover)
  while best < cap and sizes.pop_last() is some(size) {
    ceiling = Split { small: ideal(size), large: ideal(mover.size() - size) }
    var cursor = @shapes.splits_of(mover, size)
    while best < cap {
      to_beat = max(floor, best)
      if not mover.is_ideal() {
        at_most = @search_split(ceiling, rival, to_beat, to_beat + 1)
        if at_most <= to_beat {
          best = max(best, at_most)
          break
        }
      }

      split = @shapes.next(edit cursor) else break
      best = max(best, @search_split(split, rival, to_beat, cap))
    }
  }

  low = if best > floor { best } else { Int(known.low) }
  high = if best < cap { best } else { Int(known.high) }
  @known[mover.layer() | rival.layer()].put(position_key(mover, rival), between(low, high))
  best
}

// Does what `search` does, for a mover who makes this split.
inline fn Solver.search_split<n>(
  edit self,
  split: Split,
  rival: Shape,
  floor: Int,
  cap: Int,
) -> Int {
  Split { small, large } = split
  total = deals(small, rival) + deals(large, rival)
  (after_small, after_large) = (@bounds(rival, small), @bounds(rival, large))

  // The mover wins what the rival doesn't, and these allow for all that's known of the larger part.
  (most, least) = (total - after_large.low, total - after_large.high)
  if most - after_small.low <= floor { return most - after_small.low }
  if least - after_small.high >= cap { return least - after_small.high }
  lost = @search(rival, small, after_small, least - cap, most - floor)
  if most - lost <= floor { return most - lost }
  if least - lost >= cap { return least - lost }
  rest = total - lost
  rest - @search(
    rival,
    large,
    if small == large { @bounds(rival, large) } else { after_large },
    rest - cap,
    rest - floor,
  )
}

inline fn Solver.bounds<n>(self, mover: Shape, rival: Shape) -> Bounds {
  if rival.size() <= 3 { return exactly(mover.wins_against(rival.size())) }
  if mover.size() <= 4 {
    return exactly(deals(mover, rival) - losses_of_few(mover, rival))
  }

  if mover.is_ideal() and rival.is_ideal() {
    return exactly(ideal_wins(mover.size(), rival.size()))
  }

  if @known[mover.layer() | rival.layer()].get(position_key(mover, rival)) is some(known) {
    return known
  }

  low = if mover.is_ideal() { ideal_wins(mover.size(), rival.size()) } else { 0 }
  between(
    low,
    if rival.is_ideal() { ideal_wins(mover.size(), rival.size()) } else { deals(mover, rival) },
  )
}

// Counts the deals that the rival wins, when the mover has two, three or four pictures.
inline fn losses_of_few(mover: Shape, rival: Shape) -> Int {
  if mover.size() < 4 { return rival.wins_against(mover.size() - 1) }

  // Four pictures win 8 deals against three only by being halved.
  (halving, singling_out) = (2 * rival.wins_against(2), rival.wins_against(3))
  if mover.wins_against(3) < 8 { return singling_out }
  if mover.wins_against(2) == 0 { halving } else { min(halving, singling_out) }
}

// Counts the mover's wins if both shapes are ideal, and have at least two pictures. The formula is
// from Mihai Nica, "Optimal Strategy in 'Guess Who?': Beyond Binary Search".
inline fn ideal_wins(mover: Int, rival: Int) -> Int {
  power = 1 << ((min(mover, rival) - 1).bit_width() - 1)
  if mover <= 2 * power {
    mover * (rival - power) + 2 * (power * power + 2) / 3
  } else {
    2 * power * rival - 2 * (2 * power * power + 1) / 3
  }
}

inline fn position_key(mover: Shape, rival: Shape) -> [u64; 2] { [u64(mover), u64(rival)] }
