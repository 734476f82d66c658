// Rates the questions that a player could ask next.
import ./chance { Chance }
import ./crew { Crew }
import ./game { Game }
import ./mask { Mask }
import ./pictures { Pictures }
import ./shape { Shape, Split }
import ./solver { Solver }

// `yes` and `no` count the pictures that each answer would leave, and `wins` the deals won.
pub data Rating { question: Int, yes: Int, no: Int, wins: Int }

// `ratings` has each question that divides the player's pictures, with the best first. A player
// is behind if the rival has fewer pictures left.
pub data Advice { deals: Int, is_behind: Bool, ratings: List<Rating> } where not ratings.is_empty()

// Both players have at least two pictures left.
pub fn Advice.of<n>(game: Game, edit crew: Crew<n>, mine: Pictures, theirs: Pictures) -> Advice {
  questions = List.filled_by(game.questions.size, question => question)
  rated = crew.map(questions, (edit solver, question) => {
    (yes, no) = mine.divided(game.questions[question].describes)
    if yes.count() == 0 or no.count() == 0 { return none }
    (small, large) = if yes.count() <= no.count() { (yes, no) } else { (no, yes) }
    split = Split { small: shape_of(edit solver, small), large: shape_of(edit solver, large) }
    wins = solver.wins_after(split, shape_of(edit solver, theirs))
    some(Rating { question, yes: yes.count(), no: no.count(), wins })
  })

  var ratings = rated.filter_map(rating => rating)
  ratings.sort_by(rating => -rating.wins)
  Advice { deals: mine.count() * theirs.count(), is_behind: theirs.count() < mine.count(), ratings }
}

pub fn Advice.recommended(self) -> List<Rating> {
  claim not result.is_empty()
  claim every rating in result { @ratings.has(rating) }
  claim every rating in @ratings {
    result.has(rating) == @ratings.all(other => other.wins <= rating.wins)
  }

  most = @most_wins()
  @ratings.filter(rating => rating.wins == most)
}

// A player who is behind has to gamble if none of the most even questions is a best one.
pub fn Advice.is_gamble(self) -> Bool {
  @is_behind and @recommended().all(best => @ratings.any(other => other.gap() < best.gap()))
}

pub fn Advice.chance(self) -> Chance { Chance.of(@most_wins(), @deals) }

pub fn Advice.chance_after(self, rating: Rating) -> Chance { Chance.of(rating.wins, @deals) }

fn shape_of<n>(edit solver: Solver<n>, pictures: Pictures) -> Shape {
  solver.shapes.shape_of(solver.shapes.questions.stand_in(Mask.of(pictures)))
}

fn Advice.most_wins(self) -> Int {
  best = @ratings.max_by(rating => rating.wins) else panic("there's always a rating")
  best.wins
}

fn Rating.gap(self) -> Int { (@yes - @no).abs() }
