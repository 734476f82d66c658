// Works out how often best play asks each question.
//
// Several questions often tie for best, so there's a range: the chance that a player asks it if
// both players break their ties to avoid that, and if both break them to bring it about.
//
// The walk follows one player's real pictures, but only the shape of the rival's, as the player's
// choices depend on no more than that. It's made once for each seat.
import ./chance { Chance }
import ./game { Game }
import ./key_table { KeyTable }
import ./mask { Mask }
import ./shapes { Shape }
import ./solver { Solver, deals }
import ./best_play { MyMoves, RivalMoves, Turn, position_key }

// The chance that a player asks a question during a game, when a coin decides who starts.
pub data Usage { least: Chance, most: Chance }

// These go from worst to best.
pub type Verdict = useless | optional | needed

pub fn Verdict.is_above(self, other: Verdict) -> Bool { Int(self) > Int(other) }

pub fn Usage.verdict(self) -> Verdict {
  if @least.numerator > 0 { :needed } else if @most.numerator > 0 { :optional } else { :useless }
}

// Returns the usage of each of the game's questions.
pub fn measure<n>(game: Game, edit solver: Solver<n>) -> List<Usage> {
  all = solver.shapes.questions.all
  count = solver.shapes.questions.count
  start = solver.shapes.shape_of(all)
  var walk = Walk<n> {
    count,
    counts: List.filled(2 * count, u32(0)),
    rows: KeyTable(nothing_asked),
  }

  first = walk.visit(edit solver, :mine, all, start, start)
  second = walk.visit(edit solver, :rival, all, start, start)

  games = 2 * deals(start, start)
  totals = List.filled_by(2 * count, at => Int(walk.row(first)[at]) + Int(walk.row(second)[at]))
  game.questions.map(question => {
    number = solver.shapes.questions.number_of(Mask.of(question.describes))
      else panic("a question divides the deck")
    Usage {
      least: Chance.of(totals[number], games),
      most: Chance.of(totals[count + number], games),
    }
  })
}

// A word that divides nothing is never asked.
pub fn of_word(game: Game, usages: [Usage], word: Int) -> Usage {
  if game.question_of(word) is some(question) { return usages[question] }
  Usage { least: Chance.of(0, 1), most: Chance.of(0, 1) }
}

// A row counts the deals of one position in which the player goes on to ask each question. It has
// the least for every question, and then the most. This is where one starts in `Walk.counts`.
type Row = Int

const nothing_asked: Row = 0

// `count` is the number of questions.
type Walk<n> { count: Int, counts: List<u32>, rows: KeyTable<Row, n + 1> }

inline fn Walk.row<n>(self, row: Row) -> [u32] { @counts[row..row + 2 * @count] }

// `shape` is the shape of `mine`.
fn Walk.visit<n>(
  edit self,
  edit solver: Solver<n>,
  turn: Turn,
  mine: Mask<n>,
  shape: Shape,
  rival: Shape,
) -> Row {
  is_over = shape.size == 1 or rival.size == 1
  if is_over or (turn == :rival and rival.size == 2) { return nothing_asked }
  key = position_key(turn, mine, rival)
  if @rows.get(key) is some(row) { return row }

  var range = List.filled(2 * @count, u32(0))
  range[..@count].fill(u32.max_value())
  match turn {
    :mine => @try_my_questions(edit solver, mine, shape, rival, edit range)
    :rival => @try_rival_splits(edit solver, mine, shape, rival, edit range)
  }

  row = @counts.size
  @counts.extend(range)
  @rows.put(key, row)
  row
}

fn Walk.try_my_questions<n>(
  edit self,
  edit solver: Solver<n>,
  mine: Mask<n>,
  shape: Shape,
  rival: Shape,
  edit range: [u32],
) {
  here = u32(deals(shape, rival))
  var moves = MyMoves(edit solver, mine, shape, rival)
  while moves.next(edit solver) is some(move) {
    after_small = @visit(edit solver, :rival, move.small, move.split.small, rival)
    after_large = @visit(edit solver, :rival, move.large, move.split.large, rival)

    // This question is asked in every deal, which the rows that follow it don't count.
    least = range[move.question]
    widen(edit range, @row(after_small), @row(after_large))
    if not move.has_twin { range[move.question] = min(least, here) }
    range[@count + move.question] = here
  }
}

fn Walk.try_rival_splits<n>(
  edit self,
  edit solver: Solver<n>,
  mine: Mask<n>,
  shape: Shape,
  rival: Shape,
  edit range: [u32],
) {
  var moves = RivalMoves(edit solver, rival, shape)
  while moves.next(edit solver) is some(split) {
    after_small = @visit(edit solver, :mine, mine, shape, split.small)
    after_large = @visit(edit solver, :mine, mine, shape, split.large)
    widen(edit range, @row(after_small), @row(after_large))
  }
}

// Widens a row to take in one more best move, given the rows that its two answers lead to. Their
// sum is at most the position's deals, so it never wraps, and without a guard the loops vectorize.
simd fn widen(edit range: [u32], a: [u32], b: [u32]) {
  require a.size == range.size, b.size == range.size

  half = range.size / 2
  for at in 0..half { range[at] = min(range[at], a[at] +% b[at]) }
  for at in half..range.size { range[at] = max(range[at], a[at] +% b[at]) }
}
