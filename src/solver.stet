// Works out winning chances when both players play their best.
//
// A position is two shapes: the pictures that the player to move has left, and those that the rival
// has left. Each *deal*, or pair of secrets from those, is equally likely. So a chance is kept as a
// whole number of deals won, and nothing is ever rounded.
import ./game { Game }
import ./key_table { KeyTable }
import ./shapes { Shape, Shapes, Split, ideal }

pub type Solver { pub shapes: Shapes, known_wins: KeyTable }

pub fn Solver.new(game: Game) -> Solver {
  Solver { shapes: Shapes.of(game), known_wins: KeyTable.new(1) }
}

pub inline fn Solver.deals(self, mover: Shape, rival: Shape) -> Int {
  @shapes.size(mover) * @shapes.size(rival)
}

// Counts the deals that the mover wins. The mover has at least two pictures left.
pub inline fn Solver.wins(edit self, mover: Shape, rival: Shape) -> Int {
  // A rival with one picture left has just won, and a mover with two is about to.
  if rival == ideal(1) { return 0 }
  if mover == ideal(2) { return @deals(mover, rival) }
  @known_wins.get(position_key(mover, rival)) else @search(mover, rival)
}

// Counts the deals that the mover wins by asking a question that makes this split.
pub fn Solver.wins_after(edit self, split: Split, rival: Shape) -> Int {
  (part, rest) = split.parts()
  @deals(part, rival) - @wins(rival, part) + @deals(rest, rival) - @wins(rival, rest)
}

// Tests whether a split wins `target` deals, without solving it if it plainly can't.
pub fn Solver.reaches(edit self, split: Split, rival: Shape, target: Int) -> Bool {
  @ceiling(split, rival) >= target and @wins_after(split, rival) >= target
}

fn Solver.search(edit self, mover: Shape, rival: Shape) -> Int {
  var candidates = List<(Int, Split)>()
  for split in @shapes.splits(mover) { candidates.push((@ceiling(split, rival), split)) }
  candidates.sort_by(((ceiling, _)) => -ceiling)

  var best = 0
  for (ceiling, split) in candidates {
    if ceiling <= best { break }
    best = max(best, @wins_after(split, rival))
  }

  @known_wins.put(position_key(mover, rival), best)
  best
}

// Returns what a split would win if its maker could ask any question at all from then on. More
// choice never hurts, so it can't really win more. This depends only on the split's sizes, so it's
// nearly always in the table already, and it rules out most splits unsolved.
fn Solver.ceiling(edit self, split: Split, rival: Shape) -> Int {
  (part, rest) = split.parts()
  @wins_after(Split.of(ideal(@shapes.size(part)), ideal(@shapes.size(rest))), rival)
}

inline fn position_key(mover: Shape, rival: Shape) -> [u64; 1] {
  [(u64(u32(mover)) << 32) | u64(u32(rival))]
}
