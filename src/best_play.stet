// Steps through the best moves of a position, for the walks that count how often words are asked.
import ./facts/limbs { members_of }
import ./mask { Mask }
import ./questions { Scan }
import ./shape { Shape, Split }
import ./shapes { Cursor }
import ./solver { Solver }

pub type Turn = mine | rival

// Positions with the same key have the same counts. The player has at least four pictures.
pub inline fn position_key<n>(turn: Turn, mine: Mask<n>, rival: Shape) -> [u64; n + 1] {
  claim deals_of<n>(result) == mine.members().size * rival.size()

  // Asking about four pictures leads to an endgame, for which the rival's id doesn't matter.
  kind = if turn == :mine and mine.count() == 4 { u64(u32.wrap(u64(rival))) } else { u64(rival) }
  var key = [u64(0); n + 1]
  for at in 0..n { key[at] = mine.limbs[at] }

  // No shape wins anything against one picture, so this bit is free.
  key[n] = kind | (u64(turn == :mine) << 20)
  prove key[..n] == mine.limbs and key[n] & 0xf_ffff == rival.size()
  key
}

pub spec fn deals_of<n>(key: [u64; n + 1]) -> Int {
  opaque

  members_of(key[..n]).size * (key[n] & 0xf_ffff)
}

// Asking the question with this number leaves `small` or `large`. `has_twin` is true if there's a
// choice of nouns with this number, so that none of them has to be asked.
pub data Move<n> { question: Int, has_twin: Bool, small: Mask<n>, large: Mask<n> }

// The questions that may be best for a player whose real pictures are known. `scan` is among the
// shared ones that split off `size` pictures. `nouns` has the pictures whose nouns are still to be
// tried, and `sizes` the sizes that are.
pub type MyMoves<n> {
  mine: Mask<n>,
  rival: Shape,
  best: Int,
  sizes: Mask<n>,
  size: Int,
  scan: Scan,
  nouns: Mask<n>,
}

// `mine` has the first of each picture's twins, and `shape` is its shape.
pub inline fn MyMoves.new<n>(
  edit solver: Solver<n>,
  mine: Mask<n>,
  shape: Shape,
  rival: Shape,
) -> MyMoves<n> {
  best = solver.wins(shape, rival)
  MyMoves {
    mine,
    rival,
    best,
    sizes: solver.shapes.sizes(shape),
    size: 0,
    scan: Scan.ended(),
    nouns: Mask.empty(),
  }
}

// Returns a move whose sizes don't rule it out. Only `split_if_best` says whether it's a best one.
pub inline fn MyMoves.next<n>(edit self, edit solver: Solver<n>) -> Move<n>? {
  loop {
    questions = solver.shapes.questions
    if questions.next_match(@mine, @size, edit @scan) is some(question) {
      return Move.of(@mine, question, questions.shared[question])
    }

    while @nouns.pop_first() is some(picture) {
      if questions.has_later_twin(picture, @mine) { continue }
      move = Move.of(@mine, questions.noun_number(picture), Mask<n>.only(picture))
      return Move { ..move, has_twin: questions.has_earlier_twin(picture) }
    }

    @size = try @sizes.pop_last()
    if solver.could_reach(@size, @mine.count() - @size, @rival, @best) {
      @scan = Scan.new()
      if @size == 1 { @nouns = @mine.among(solver.shapes.questions.with_nouns) }
    }
  }
}

pub inline fn MyMoves.split_if_best<n>(self, edit solver: Solver<n>, move: Move<n>) -> Split? {
  small = solver.shapes.shape_of(move.small)
  split = Split { small, large: solver.shapes.shape_of(move.large) }
  if solver.reaches(split, @rival, @best) { split } else { none }
}

// Tests a move that didn't come from `next`.
pub inline fn MyMoves.is_best<n>(self, edit solver: Solver<n>, move: Move<n>) -> Bool {
  solver.could_reach(move.small.count(), move.large.count(), @rival, @best)
    and @split_if_best(edit solver, move) is not none
}

pub inline fn Move.of<n>(mine: Mask<n>, question: Int, described: Mask<n>) -> Move<n> {
  (yes, no) = (mine.among(described), mine.without(described))
  (small, large) = if yes.count() <= no.count() { (yes, no) } else { (no, yes) }
  Move { question, has_twin: false, small, large }
}

// The best splits for a rival, of whose pictures only the shape is known. `cursor` is among those
// of one size, and `sizes` has the sizes that are still to be tried.
pub type RivalMoves<n> { rival: Shape, mine: Shape, best: Int, sizes: Mask<n>, cursor: Cursor<n>? }

pub inline fn RivalMoves.new<n>(
  edit solver: Solver<n>,
  rival: Shape,
  mine: Shape,
) -> RivalMoves<n> {
  best = solver.wins(rival, mine)
  RivalMoves { rival, mine, best, sizes: solver.shapes.sizes(rival), cursor: none }
}

pub inline fn RivalMoves.next<n>(edit self, edit solver: Solver<n>) -> Split? {
  loop {
    if edit @cursor is some(cursor) {
      while solver.shapes.next(edit cursor) is some(split) {
        if solver.reaches(split, @mine, @best) { return split }
      }
    }

    size = try @sizes.pop_last()
    could_be_best = solver.could_reach(size, @rival.size() - size, @mine, @best)
    @cursor = if could_be_best { solver.shapes.splits_of(@rival, size) } else { none }
  }
}
