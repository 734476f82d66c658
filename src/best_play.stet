// Steps through the best moves of a position, for the walks that count how often words are asked.
import ./mask { Mask }
import ./shape { Shape, Split }
import ./shapes { Cursor }
import ./solver { Solver }

pub type Turn = mine | rival

// Positions with the same key have the same counts. The player has at least four pictures.
pub inline fn position_key<n>(turn: Turn, mine: Mask<n>, rival: Shape) -> [u64; n + 1] {
  // Asking about four pictures leads to an endgame, for which the rival's id doesn't matter.
  kind = if turn == :mine and mine.count() == 4 { u64(u32.wrap(u64(rival))) } else { u64(rival) }
  var key = [u64(0); n + 1]
  for at in 0..n { key[at] = mine.limbs[at] }

  // No shape wins anything against one picture, so this bit is free.
  key[n] = kind | (u64(turn == :mine) << 20)
  key
}

// Asking the question with this number leaves `small` or `large`, whose shapes are in `split`.
// `has_twin` is true if there's a choice of nouns with this number, so that none has to be asked.
pub data Move<n> { question: Int, has_twin: Bool, small: Mask<n>, large: Mask<n>, split: Split }

// The best questions for a player whose real pictures are known. `at` is the next shared question
// to try, and `nouns` has the pictures whose nouns are still to be tried.
pub type MyMoves<n> { mine: Mask<n>, rival: Shape, best: Int, at: Int, nouns: Mask<n> }

// `mine` has the first of each picture's twins, and `shape` is its shape.
pub inline fn MyMoves.new<n>(
  edit solver: Solver<n>,
  mine: Mask<n>,
  shape: Shape,
  rival: Shape,
) -> MyMoves<n> {
  nouns = mine.among(solver.shapes.questions.with_nouns)
  MyMoves { mine, rival, best: solver.wins(shape, rival), at: 0, nouns }
}

pub inline fn MyMoves.next<n>(edit self, edit solver: Solver<n>) -> Move<n>? {
  while @at < solver.shapes.questions.shared.size {
    question = @at
    @at += 1
    if @try_move(edit solver, question, solver.shapes.questions.shared[question]) is some(move) {
      return move
    }
  }

  while @nouns.pop_first() is some(picture) {
    if solver.shapes.questions.has_later_twin(picture, @mine) { continue }
    question = solver.shapes.questions.noun_number(picture)
    if @try_move(edit solver, question, Mask.only(picture)) is some(move) {
      return Move { ..move, has_twin: solver.shapes.questions.has_earlier_twin(picture) }
    }
  }

  none
}

// Returns the move that a question makes, if it's a best one.
pub inline fn MyMoves.try_move<n>(
  self,
  edit solver: Solver<n>,
  question: Int,
  described: Mask<n>,
) -> Move<n>? {
  (yes, no) = (@mine.among(described), @mine.without(described))
  (small, large) = if yes.count() <= no.count() { (yes, no) } else { (no, yes) }
  if small.is_empty() or not solver.could_reach(small.count(), large.count(), @rival, @best) {
    return none
  }

  split = solver.shapes.split_of(@mine, small)
  if not solver.reaches(split, @rival, @best) { return none }
  Move { question, has_twin: false, small, large, split }
}

// The best splits for a rival, of whose pictures only the shape is known. `cursor` is among those
// of one size, and `sizes` has the sizes that are still to be tried.
pub type RivalMoves<n> { rival: Shape, mine: Shape, best: Int, sizes: Mask<n>, cursor: Cursor<n>? }

pub inline fn RivalMoves.new<n>(
  edit solver: Solver<n>,
  rival: Shape,
  mine: Shape,
) -> RivalMoves<n> {
  best = solver.wins(rival, mine)
  RivalMoves { rival, mine, best, sizes: solver.shapes.sizes(rival), cursor: none }
}

pub inline fn RivalMoves.next<n>(edit self, edit solver: Solver<n>) -> Split? {
  loop {
    if edit @cursor is some(cursor) {
      while solver.shapes.next(edit cursor) is some(split) {
        if solver.reaches(split, @mine, @best) { return split }
      }
    }

    size = try @sizes.pop_last()
    could_be_best = solver.could_reach(size, @rival.size() - size, @mine, @best)
    @cursor = if could_be_best { solver.shapes.splits_of(@rival, size) } else { none }
  }
}
