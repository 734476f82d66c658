// Picks one set to stand for all those that a rival, who draws lots, would play alike.
//
// A shape isn't enough for that, since it doesn't say how many questions make each split.
import ./best_play { Turn }
import ./endgame { max_endgame_size }
import ./key_table { KeyTable }
import ./mask { Mask }
import ./questions { Questions }
import ./shapes { Shapes }

// A stand-in's number is its position in `sets`. `by_ending` has one for each size and quick wins.
pub type Rivals<n> {
  sets: List<Mask<n>> = [],
  by_set: KeyTable<Int, n> = KeyTable(0),
  by_splits: Map<List<(Int, Int, Int)>, Int> = Map(),
  by_ending: Map<(Int, Int, Int), Mask<n>> = Map(),
}

pub fn Rivals.new<n>() -> Rivals<n> { Rivals {} }

// Returns a set against which a player with `mine` pictures goes on to ask each question just as
// often as against `rival`.
pub fn Rivals.stand_in<n>(
  edit self,
  edit shapes: Shapes<n>,
  turn: Turn,
  mine: Int,
  rival: Mask<n>,
) -> Mask<n> {
  // In an endgame, or one question before it, all that matters is how soon the rival can finish.
  if mine <= max_endgame_size + Int(turn == :mine) {
    shape = shapes.shape_of(rival)
    ending = (shape.size(), shape.wins_against(2), shape.wins_against(3))
    return @by_ending.get_or_insert(ending, rival)
  }

  number = @number_of(edit shapes, rival)
  @sets[number]
}

fn Rivals.number_of<n>(edit self, edit shapes: Shapes<n>, set: Mask<n>) -> Int {
  if @by_set.get(set.limbs) is some(known) { return known }

  // Comparing a set means visiting all that it leads to, which only pays if the solver did so too.
  var number = @sets.size
  if shapes.is_merged(shapes.shape_of(set)) {
    splits = @splits_of(edit shapes, set)
    number = @by_splits.get_or_insert(splits, @sets.size)
  }

  if number == @sets.size { @sets.push(set) }
  @by_set.put(set.limbs, number)
  number
}

// Lists each pair of stand-ins that a question can leave, with its share of the lots.
fn Rivals.splits_of<n>(edit self, edit shapes: Shapes<n>, set: Mask<n>) -> List<(Int, Int, Int)> {
  var lots = Map<(Int, Int), Int>()
  for (side, count) in sides(shapes.questions, set) {
    a = @number_of(edit shapes, set.among(side))
    b = @number_of(edit shapes, set.without(side))
    lots.get_or_insert((min(a, b), max(a, b)), 0) += count
  }

  var common = 0
  for _, count in lots { common = common.gcd(count) }
  lots.map(((a, b), count) => (a, b, count / common)).sorted()
}

// Lists a side of each question that divides a set, and its lots. The last twin has all of theirs.
fn sides<n>(questions: Questions<n>, set: Mask<n>) -> List<(Mask<n>, Int)> {
  var sides = questions.shared.map(side => (side, 1)), nouns = set.among(questions.with_nouns)
  while nouns.pop_first() is some(picture) {
    if questions.has_later_twin(picture, set) { continue }
    side = Mask<n>.only(picture)
    sides.push((side, questions.count_with_number(questions.noun_number(picture), side, set)))
  }

  sides.filter(((side, _)) => set.is_divided_by(side))
}
