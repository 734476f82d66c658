// Counts the deals in which a player who is down to two or three pictures asks a question.
//
// Every question that divides so few is a best one. So the player may ask it on their next turn,
// and they have to ask it only if it's all that separates two pictures, when they put it off until
// those are the last two. All that's left to count is the deals in which the game lasts that long.
import ./best_play { Turn }
import ./facts/asking { Aim, State }
import ./mask { Mask }
import ./questions { Questions, pictures_like }
import ./race { divides, left_after }
import ./shape { Shape }

pub const max_endgame_size = 3

// A question that can't be done without is asked in at least `least` deals, and any other in none.
// One that divides the player's pictures is asked in at most `most`.
pub data Endgame { least: Int, most: Int }

// The player has `size` pictures, and the rival at least two.
pub inline fn Endgame.of(turn: Turn, size: Int, rival: Shape) -> Endgame {
  claim if 2 <= size <= max_endgame_size { max(result.least, result.most) <= size * rival.size() }

  secrets = rival.size()
  if size == 2 and turn == :mine { return Endgame { least: 2 * secrets, most: 2 * secrets } }
  if size == 2 or turn == :mine {
    last_turns = 2 * secrets - rival.wins_against(2)
    return Endgame { least: last_turns, most: if size == 2 { last_turns } else { 3 * secrets } }
  }

  // The rival wins 3 deals for a secret that their next question finds, and 2 for one that the
  // question after finds. So all of their best questions agree on whether one is found at once.
  if secrets == 2 { return Endgame { least: 0, most: 0 } }
  lost = rival.wins_against(3)
  found_at_once = lost % 2
  Endgame { least: 2 * secrets - lost + found_at_once, most: 3 * (secrets - found_at_once) }
}

pub proof fn endgames_are_right(aim: Aim, state: State, turn: Turn, rival: Shape) {
  require aim.is_going_on(state), state.is_my_turn == (turn == :mine), rival.describes(state.rival)
  require state.mine.size <= max_endgame_size

  spec counts = Endgame.of(turn, state.mine.size, rival)
  claim aim.asked(state)
    == if not aim.comes_up(state.mine) {
      0
    } else if aim.is_wanted {
      counts.most
    } else {
      counts.least
    }

  if state.mine.size == 2 {
    aim.two_to_move(state.mine, state.rival)
    aim.two_waiting(state.mine, state.rival)
  } else {
    aim.three_to_move(state.mine, state.rival)
    aim.three_waiting(state.mine, state.rival)
  }
}

// Tests whether the rival leaves the player one more question at most, and hasn't won by then.
pub inline fn is_last_chance(turn: Turn, rival: Shape) -> Bool {
  rival.size() == if turn == :mine { 2 } else { 3 }
}

// Counts the most deals in which a question is asked at the last chance, if its smaller answer
// leaves `smaller` of the player's pictures. With no way to single out a picture, any question is
// as good as another.
pub inline fn most_at_last_chance(mine: Shape, smaller: Int) -> Int {
  2 * mine.size() * Int(mine.wins_against(2) == 0 or smaller == 1)
}

pub proof fn last_chances_are_right(aim: Aim, state: State, turn: Turn, mine: Shape, rival: Shape) {
  require aim.is_going_on(state), aim.is_wanted, state.is_my_turn == (turn == :mine)
  require mine.describes(aim.hand(state.mine)), rival.describes(state.rival)
  require mine.size() > max_endgame_size, is_last_chance(turn, rival)

  spec word = aim.words[aim.question]

  require divides(word, state.mine)

  claim aim.asked(state) == most_at_last_chance(
    mine,
    min(left_after(state.mine, word, true).size, left_after(state.mine, word, false).size),
  )

  if turn == :mine {
    aim.last_question(state.mine, state.rival)
  } else {
    aim.last_but_one(state.mine, state.rival)
  }
}

// Returns the question that's all that separates these two pictures, if there is one.
pub fn only_question_between<n>(questions: Questions<n>, a: Int, b: Int) -> Int? {
  pair = Mask<n>.only(a).plus(Mask.only(b))
  var nouns = pair.among(questions.with_nouns)
  var count = nouns.count(), found = 0
  for at, side in questions.shared {
    if pair.among(side).count() == 1 { (count, found) = (count + 1, at) }
  }

  if count > 1 { return none }
  if nouns.pop_first() is some(picture) { questions.noun_number(picture) } else { found }
}

// Lists the pairs of pictures that only the question with this side separates.
pub fn pairs_that_need<n>(questions: Questions<n>, side: Mask<n>) -> List<Mask<n>> {
  others = questions.shared.filter(other => other != side)
  partners = questions.all.without(side).without(questions.with_nouns)
  var rest = if side.count() == 1 { side } else { side.without(questions.with_nouns) }
  var pairs = List<Mask<n>>()
  while rest.pop_first() is some(picture) {
    partner = pictures_like(picture, partners, others)
    if not partner.is_empty() { pairs.push(partner.plus(Mask.only(picture))) }
  }

  pairs
}
