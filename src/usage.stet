// Works out how often best play asks each question.
//
// Several questions often tie for best, so there's a range: the chance that a player asks it if
// both players break their ties to avoid that, and if both break them to bring it about.
//
// The walk follows one player's real pictures, but only the shape of the rival's, as the player's
// choices depend on no more than that. It's made once for each seat.
import ./chance { Chance }
import ./game { Game, Question }
import ./key_table { KeyTable }
import ./pictures { Pictures }
import ./shapes { Shape, Split, ideal }
import ./solver { Solver }

// The chance that a player asks a question during a game, when a coin decides who starts.
pub data Usage { least: Chance, most: Chance }

// These go from worst to best.
pub type Verdict = useless | optional | needed

pub fn Verdict.is_above(self, other: Verdict) -> Bool { Int(self) > Int(other) }

pub fn Usage.verdict(self) -> Verdict {
  if @least.numerator > 0 { :needed } else if @most.numerator > 0 { :optional } else { :useless }
}

// Returns the usage of each of the game's questions.
pub fn measure(game: Game, edit solver: Solver) -> List<Usage> {
  all = game.deck.all_pictures()
  start = solver.shapes.shape_of(all)
  var walk = Walk.new(game)
  first = walk.visit(edit solver, :mine, all, start, start)
  second = walk.visit(edit solver, :rival, all, start, start)

  count = game.questions.size
  games = 2 * solver.deals(start, start)
  totals = List.filled_by(2 * count, at => Int(walk.row(first)[at]) + Int(walk.row(second)[at]))
  List.filled_by(count, question => Usage {
    least: Chance.of(totals[question], games),
    most: Chance.of(totals[count + question], games),
  })
}

// A word that divides nothing is never asked.
pub fn of_word(game: Game, usages: [Usage], word: Int) -> Usage {
  if game.question_of(word) is some(question) { return usages[question] }
  Usage { least: Chance.of(0, 1), most: Chance.of(0, 1) }
}

type Turn = mine | rival

// A row counts the deals of one position in which the player goes on to ask each question. It has
// the least for every question, and then the most. This is where one starts in `Walk.counts`.
type Row = Int

const nothing_asked: Row = 0

// `key` is scratch space, for a position's key in `rows`.
type Walk { questions: [Question], counts: List<u32>, rows: KeyTable, key: List<u64> }

fn Walk.new(game: Game) -> Walk {
  Walk {
    questions: game.questions,
    counts: List.filled(2 * game.questions.size, u32(0)),
    rows: KeyTable.new(game.deck.all_pictures().limbs.size + 1),
    key: [],
  }
}

inline fn Walk.row(self, row: Row) -> [u32] { @counts[row..row + 2 * @questions.size] }

// `shape` is the shape of `mine`.
fn Walk.visit(
  edit self,
  edit solver: Solver,
  turn: Turn,
  mine: Pictures,
  shape: Shape,
  rival: Shape,
) -> Row {
  is_over = shape == ideal(1) or rival == ideal(1)
  if is_over or (turn == :rival and rival == ideal(2)) { return nothing_asked }
  @set_key(turn, mine, rival)
  if @rows.get(@key) is some(row) { return row }

  var range = List.filled(2 * @questions.size, u32(0))
  range[..@questions.size].fill(u32.max_value())
  match turn {
    :mine => @try_my_questions(edit solver, mine, shape, rival, edit range)
    :rival => @try_rival_splits(edit solver, mine, shape, rival, edit range)
  }

  row = @counts.size
  @counts.extend(range)
  @set_key(turn, mine, rival)
  @rows.put(@key, row)
  row
}

fn Walk.try_my_questions(
  edit self,
  edit solver: Solver,
  mine: Pictures,
  shape: Shape,
  rival: Shape,
  edit range: [u32],
) {
  best = solver.wins(shape, rival)
  size = mine.count()
  var yes = copy mine, no = copy mine
  for asked in 0..@questions.size {
    mine.divide(@questions[asked].describes, edit yes, edit no)
    if not 0 < yes.count() < size { continue }
    yes_shape = solver.shapes.shape_of(yes)
    no_shape = solver.shapes.shape_of(no)
    if not solver.reaches(Split.of(yes_shape, no_shape), rival, best) { continue }
    after_yes = @visit(edit solver, :rival, yes, yes_shape, rival)
    after_no = @visit(edit solver, :rival, no, no_shape, rival)

    // This question is asked in every deal, which the rows that follow it don't count.
    least = range[asked]
    deals = u32(solver.deals(shape, rival))
    widen(edit range, @row(after_yes), @row(after_no))
    range[asked] = min(least, deals)
    range[@questions.size + asked] = deals
  }
}

fn Walk.try_rival_splits(
  edit self,
  edit solver: Solver,
  mine: Pictures,
  shape: Shape,
  rival: Shape,
  edit range: [u32],
) {
  best = solver.wins(rival, shape)
  for split in solver.shapes.splits(rival) {
    if not solver.reaches(split, shape, best) { continue }
    (part, rest) = split.parts()
    after_part = @visit(edit solver, :mine, mine, shape, part)
    after_rest = @visit(edit solver, :mine, mine, shape, rest)
    widen(edit range, @row(after_part), @row(after_rest))
  }
}

inline fn Walk.set_key(edit self, turn: Turn, mine: Pictures, rival: Shape) {
  @key.clear()
  for limb in mine.limbs { @key.push(limb) }
  @key.push(2 * u64(u32(rival)) + u64(turn == :mine))
}

// Widens a row to take in one more best move, given the rows that its two answers lead to. Their
// sum is at most the position's deals, so it never wraps, and without a guard the loops vectorize.
simd fn widen(edit range: [u32], a: [u32], b: [u32]) {
  require a.size == range.size, b.size == range.size

  half = range.size / 2
  for at in 0..half { range[at] = min(range[at], a[at] +% b[at]) }
  for at in half..range.size { range[at] = max(range[at], a[at] +% b[at]) }
}
