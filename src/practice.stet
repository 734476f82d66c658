// Works out each word's *use*: the chance that a given player asks it, when a coin decides who
// starts and both players draw lots among their best questions.
//
// Nobody asks a question twice, so its use is the sum of its chances in all positions. The walk
// carries each position's chance forward, from those with the most pictures to those with the
// fewest. It follows one player, from both seats at once.
import big { Nat }
import ./best_play { Move, MyMoves, Turn }
import ./game { Game }
import ./long_chance { LongChance }
import ./mask { Mask }
import ./rivals { Rivals }
import ./solver { Solver }

// Returns the use of each of the deck's words.
pub fn uses<n>(game: Game) -> List<LongChance> {
  var walk = Walk<n>(game)
  all = walk.solver.shapes.questions.all
  for turn in Turn.all {
    walk.arrive(Position { turn, mine: all, rival: all }, whole_number(1))
  }

  walk.finish()

  games = walk.whole.mul(whole_number(2 * all.count().pow(2)))
  questions = walk.solver.shapes.questions
  game.deck.words.map(word => {
    describes = Mask<n>.of(word.describes)
    number = questions.number_of(describes) else return LongChance.zero()

    // Twins' nouns are counted together, and each gets as much as another.
    sharing = questions.count_with_number(number, questions.side_of(describes), all)
    LongChance.of(walk.asked[number], games.mul(whole_number(sharing)))
  })
}

// Each set has the first of its pictures' twins, and the rival's may be a stand-in.
data Position<n> { turn: Turn, mine: Mask<n>, rival: Mask<n> }

// A position's *weight* is the chance that a game gets there, given any one of its deals. It's a
// whole number of parts, of which a certainty has `whole`. `waiting` has the weights of the
// positions that are still to be played, by how many pictures they have. `asked` has, for each
// question number, the sum of the weights of the deals in which it's asked.
type Walk<n> {
  solver: Solver<n>,
  rivals: Rivals<n>,
  whole: Nat,
  waiting: List<Map<Position<n>, Nat>>,
  asked: List<Nat>,
}

fn Walk.new<n>(game: Game) -> Walk<n> {
  solver = Solver<n>(game)
  waiting = List.filled(2 * game.deck.pictures.size + 1, Map<Position<n>, Nat>())
  asked = List.filled(solver.shapes.questions.count, Nat.zero())
  Walk { solver, rivals: Rivals(), whole: whole_number(1), waiting, asked }
}

fn Walk.arrive<n>(edit self, position: Position<n>, weight: Nat) {
  (mine, theirs) = (position.mine.count(), position.rival.count())
  if mine == 1 or theirs == 1 or (position.turn == :rival and theirs == 2) { return }
  rival = @rivals.stand_in(edit @solver.shapes, position.turn, mine, position.rival)
  edit total = @waiting[mine + theirs].get_or_insert(Position { ..position, rival }, Nat.zero())
  total = total.add(weight)
}

fn Walk.finish<n>(edit self) {
  while @waiting.size > 0 {
    for position in @waiting[@waiting.size - 1].keys() { @play(position) }
    _ = @waiting.pop()
  }
}

fn Walk.play<n>(edit self, position: Position<n>) {
  Position { turn, mine, rival } = position
  (mover, other) = if turn == :mine { (mine, rival) } else { (rival, mine) }
  choices = best_choices(edit @solver, mover, other)
  share = @share(position, choices.sum(choice => choice.lots))
  for Choice { move, lots } in choices {
    weight = share.mul(whole_number(lots))
    if turn == :mine {
      deals = whole_number(mine.count() * rival.count())
      @asked[move.question] = @asked[move.question].add(weight.mul(deals))
    }

    for left in [move.small, move.large] {
      next = match turn {
        :mine => Position { turn: :rival, mine: left, rival }
        :rival => Position { turn: :mine, mine, rival: left }
      }

      @arrive(next, weight)
    }
  }
}

// Returns what each of some lots gets of a position's weight.
fn Walk.share<n>(edit self, position: Position<n>, lots: Int) -> Nat {
  weight = @waiting[@waiting.size - 1].get(position) else panic("it's being played")
  division = weight.div_rem(whole_number(lots)) else panic("there's always a best question")
  if division.remainder.is_zero() { return division.quotient }

  // The parts are too coarse, so each is cut into this many.
  share = copy weight
  @refine(whole_number(lots))
  share
}

fn Walk.refine<n>(edit self, factor: Nat) {
  @whole = @whole.mul(factor)
  for edit count in @asked { count = count.mul(factor) }
  for edit weights in @waiting {
    for _, edit weight in weights { weight = weight.mul(factor) }
  }
}

// A move that stands for several twins' nouns has a lot for each.
data Choice<n> { move: Move<n>, lots: Int }

fn best_choices<n>(edit solver: Solver<n>, mover: Mask<n>, other: Mask<n>) -> List<Choice<n>> {
  solver.shapes.count_position()
  shape = solver.shapes.shape_of(mover)
  rival = solver.shapes.shape_of(other)
  var moves = MyMoves(edit solver, mover, shape, rival), choices = List<Choice<n>>()
  while moves.next(edit solver) is some(move) {
    if moves.split_if_best(edit solver, move) is none { continue }
    lots = solver.shapes.questions.count_with_number(move.question, move.small, mover)
    choices.push(Choice { move, lots })
  }

  choices
}

fn whole_number(number: Int) -> Nat { Nat.from_u64(u64(number)) }
