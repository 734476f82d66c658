// Counts how often best play asks one question. It walks the positions that src/asked_range.stet
// does, but skips those in which the question divides nothing, and stops as soon as the answer is
// settled. So it's far quicker, when a changed deck only has to be judged on a word or two.
import ./asked_range { Verdict }
import ./best_play { Move, MyMoves, RivalMoves, Turn, position_key }
import ./chance { Chance }
import ./crew { Crew }
import ./endgame { Endgame, is_last_chance, max_endgame_size, most_at_last_chance, pairs_that_need }
import ./game { Game }
import ./key_table { KeyTable }
import ./mask { Mask }
import ./shape { Shape, deals }
import ./solver { Solver }

// Whether both players break their ties to avoid the question, or to bring it about.
pub type Extreme = least | most

// Returns the chance that a player asks a word, which describes these pictures.
pub fn chance<n>(edit solver: Solver<n>, word: Mask<n>, extreme: Extreme) -> Chance {
  games = 2 * solver.shapes.questions.all.count().pow(2)
  Chance.of(count(edit solver, word, extreme, games), games)
}

// Tests whether that chance is above 0.
pub fn is_asked<n>(edit solver: Solver<n>, word: Mask<n>, extreme: Extreme) -> Bool {
  count(edit solver, word, extreme, 1) > 0
}

// Tests whether the least chance is plainly below a target. Any one way of breaking ties gives a
// limit on it, so this follows just the first best move of each position, which is often enough.
pub fn falls_short<n>(edit solver: Solver<n>, word: Mask<n>, target: Chance) -> Bool {
  games = 2 * solver.shapes.questions.all.count().pow(2)
  enough = target.numerator.mul_div(games, target.denominator, :ceiling)
    else panic("a chance is at most 1")
  count(edit solver, word, :least, enough, first_only: true) < enough
}

// Returns the verdict on each word.
pub fn verdicts<n>(game: Game, edit crew: Crew<n>) -> List<Verdict> {
  crew.map(game.deck.words, (edit solver, word) => {
    describes = Mask<n>.of(word.describes)
    if is_asked(edit solver, describes, :least) { return Verdict.needed }
    if is_asked(edit solver, describes, :most) { :optional } else { :useless }
  })
}

// Counts the deals from both seats, but no more than `enough`. With `first_only`, it follows one
// best move of each position.
fn count<n>(
  edit solver: Solver<n>,
  word: Mask<n>,
  extreme: Extreme,
  enough: Int,
  first_only: Bool = false,
) -> Int {
  question = solver.shapes.questions.number_of(word) else return 0
  side = solver.shapes.questions.side_of(word)
  pairs = if extreme == :least { pairs_that_need(solver.shapes.questions, side) } else { [] }
  var tally = Tally {
    question,
    side,
    pairs,
    extreme,
    enough,
    first_only,
    known: KeyTable<Int, n + 1>(0),
  }

  all = solver.shapes.questions.all
  start = solver.shapes.shape_of(all)
  first = tally.visit(edit solver, :mine, all, start, start)
  if first >= enough { return enough }
  min(first + tally.visit(edit solver, :rival, all, start, start), enough)
}

// The question has the number `question`, divides off `side`, and is all that separates each of
// `pairs`. Any count of `enough` or more stands for all such counts.
type Tally<n> {
  question: Int,
  side: Mask<n>,
  pairs: List<Mask<n>>,
  extreme: Extreme,
  enough: Int,
  first_only: Bool,
  known: KeyTable<Int, n + 1>,
}

// `shape` is the shape of `mine`.
inline fn Tally.visit<n>(
  edit self,
  edit solver: Solver<n>,
  turn: Turn,
  mine: Mask<n>,
  shape: Shape,
  rival: Shape,
) -> Int {
  if not mine.is_divided_by(@side) or rival.size() == 1 or (turn == :rival and rival.size() == 2) {
    return 0
  }

  if shape.size() <= max_endgame_size {
    if @extreme == :most { return Endgame.of(turn, shape.size(), rival).most }
    if not @pairs.any(pair => pair.without(mine).is_empty()) { return 0 }
    return Endgame.of(turn, shape.size(), rival).least
  }

  if @extreme == :most and is_last_chance(turn, rival) {
    return most_at_last_chance(shape, Move.of(mine, @question, @side).small.count())
  }

  key = position_key(turn, mine, rival)
  if @known.get(key) is some(known) { return known }
  solver.shapes.count_position()
  found = match turn {
    :mine => @try_my_questions(edit solver, mine, shape, rival)
    :rival => @try_rival_splits(edit solver, mine, shape, rival)
  }

  @known.put(key, found)
  found
}

fn Tally.try_my_questions<n>(
  edit self,
  edit solver: Solver<n>,
  mine: Mask<n>,
  shape: Shape,
  rival: Shape,
) -> Int {
  here = deals(shape, rival)
  var moves = MyMoves(edit solver, mine, shape, rival)
  if @extreme == :most and moves.is_best(edit solver, Move.of(mine, @question, @side)) {
    return here
  }

  var found = @first_guess(here)
  while not @is_settled(found, here) and moves.next(edit solver) is some(move) {
    if move.question == @question and not move.has_twin { continue }
    if @extreme == :most and @divided_pictures(move) * rival.size() <= found { continue }
    split = moves.split_if_best(edit solver, move) else continue
    var sum = @visit(edit solver, :rival, move.small, split.small, rival)
    if @could_matter(sum, found) {
      sum += @visit(edit solver, :rival, move.large, split.large, rival)
    }

    found = @more_extreme(found, sum)
    if @first_only { break }
  }

  found
}

fn Tally.try_rival_splits<n>(
  edit self,
  edit solver: Solver<n>,
  mine: Mask<n>,
  shape: Shape,
  rival: Shape,
) -> Int {
  // The player can always ask a question that divides these pictures alike.
  if @extreme == :least and solver.shapes.questions.count_alike(mine, @side) > 1 { return 0 }

  here = deals(shape, rival)
  var moves = RivalMoves(edit solver, rival, shape), found = @first_guess(here)
  while not @is_settled(found, here) and moves.next(edit solver) is some(split) {
    var sum = @visit(edit solver, :mine, mine, shape, split.small)
    if @could_matter(sum, found) { sum += @visit(edit solver, :mine, mine, shape, split.large) }
    found = @more_extreme(found, sum)
    if @first_only { break }
  }

  found
}

// Counts the pictures after which the question could still be asked.
inline fn Tally.divided_pictures<n>(self, move: Move<n>) -> Int {
  Move { small, large, .. } = move
  small.count() * Int(small.is_divided_by(@side)) + large.count() * Int(large.is_divided_by(@side))
}

// In these, `here` counts the position's deals, and `found` is the most extreme count so far.
inline fn Tally.first_guess<n>(self, here: Int) -> Int {
  if @extreme == :least { min(here, @enough) } else { 0 }
}

inline fn Tally.is_settled<n>(self, found: Int, here: Int) -> Bool {
  if @extreme == :least { found == 0 } else { found >= min(here, @enough) }
}

// Tests whether a move's second answer still matters, given the count for its first.
inline fn Tally.could_matter<n>(self, first: Int, found: Int) -> Bool {
  first < if @extreme == :least { found } else { @enough }
}

inline fn Tally.more_extreme<n>(self, found: Int, count: Int) -> Int {
  if @extreme == :least { min(found, count) } else { max(found, count) }
}
