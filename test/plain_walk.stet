// Counts how often each word is asked, in decks that have too many nouns for test/reference.stet.
// It trusts the solver's winning chances, which are proved. But it tries every question in every
// position that best play reaches, with no formulas or bounds, and keeps a count for each twin.
import ../src/asked_range { AskedRange }
import ../src/chance { Chance }
import ../src/game { Game }
import ../src/mask { Mask }
import ../src/shape { Shape }
import ../src/solver { Solver }
import ./reference { Asked, added, widen }

// `known` is by whose turn it is, the player's pictures and the shape of the rival's.
type PlainWalk {
  solver: Solver<1>,
  questions: List<Mask<1>>,
  known: Map<(Bool, u64, u64), List<Asked>> = Map(),
}

// Returns each word's range. The deck has at most 64 pictures.
pub fn ranges(game: Game) -> List<AskedRange> {
  questions = game.questions.map(question => Mask<1>.of(question.describes))
  var walk = PlainWalk { solver: Solver<1>(game), questions }
  all = Mask<1>.of(game.deck.all_pictures())
  counts = added(walk.asks(true, all, all), walk.asks(false, all, all))
  games = 2 * all.count().pow(2)
  List.filled_by(game.deck.words.size, word => {
    asked = game.question_of(word).map(at => counts[at]) else Asked { least: 0, most: 0 }
    AskedRange { least: Chance.of(asked.least, games), most: Chance.of(asked.most, games) }
  })
}

// Counts the deals in which the player goes on to ask each question.
fn PlainWalk.asks(edit self, is_my_turn: Bool, mover: Mask<1>, other: Mask<1>) -> List<Asked> {
  if other.count() == 1 {
    return List.filled(@questions.size, Asked { least: 0, most: 0 })
  }

  (mine, theirs) = if is_my_turn { (mover, other) } else { (other, mover) }
  key = (is_my_turn, mine.limbs[0], u64(@shape_of(theirs)))
  if @known.get(key) is some(known) { return known }

  here = mover.count() * other.count()
  best = @wins(mover, other)
  var range = List.filled(@questions.size, Asked { least: here, most: 0 })
  for at, question in copy @questions {
    if not mover.is_divided_by(question) { continue }
    (yes, no) = (mover.among(question), mover.without(question))
    if here - @wins(other, yes) - @wins(other, no) < best { continue }
    var asked = added(@asks(not is_my_turn, other, yes), @asks(not is_my_turn, other, no))
    if is_my_turn { asked[at] = Asked { least: here, most: here } }
    widen(edit range, asked)
  }

  @known[key] = range
  range
}

fn PlainWalk.wins(edit self, mover: Mask<1>, other: Mask<1>) -> Int {
  @solver.wins(@shape_of(mover), @shape_of(other))
}

fn PlainWalk.shape_of(edit self, set: Mask<1>) -> Shape {
  @solver.shapes.shape_of(@solver.shapes.questions.stand_in(set))
}
