// Rates the questions that a player could ask next.
part proofs/advice

import ./chance { Chance }
import ./crew { Crew }
import ./deck { Deck }
import ./facts/hand { Hand, alike_against, alike_in_turn, is_playable, real_wins, wins, wins_after }
import ./facts/limbs { same_pictures }
import ./facts/same_questions { can_ask_all, is_part_of, merged_words_play_alike }
import ./facts/small_hands { real_is_playable }
import ./game { Game, Question, divide_alike, divides_deck }
import ./mask { Mask }
import ./pictures { Pictures, has_its_members }
import ./questions { Questions }
import ./race {
  deals_won, deals_won_by, divides, has_no_look_alikes, is_ascending, left_after, most_won,
}
import ./shape { Shape, Split }
import ./solver { Solver }

// `yes` and `no` count the pictures that each answer would leave, and `wins` the deals won.
pub data Rating { question: Int, yes: Int, no: Int, wins: Int }

// `ratings` has each question that divides the player's pictures, with the best first. A player
// is behind if the rival has fewer pictures left.
pub data Advice { deals: Int, is_behind: Bool, ratings: List<Rating> } where not ratings.is_empty()

// A position that can come up in a game: both players have some of the deck's pictures, and the
// rival hasn't won yet.
pub spec fn is_position(deck: Deck, mine: Pictures, theirs: Pictures) -> Bool {
  deck.has_all(mine) and deck.has_all(theirs) and theirs.members().size >= 2
}

// Tests whether a rating says just what asking its question does, by the rules in src/race.stet.
pub spec fn Rating.is_right(self, game: Game, mine: Pictures, theirs: Pictures) -> Bool {
  opaque

  if not (0 <= @question < game.questions.size) { return false }
  (word, left) = (game.questions[@question].describes.members(), mine.members())
  divides(word, left)
    and @yes == left_after(left, word, true).size
    and @no == left_after(left, word, false).size
    and @wins == deals_won_by(word, game.deck.descriptions(), left, theirs.members())
}

// Every rating is right, and no question that the player may ask is left out.
pub spec fn Advice.is_right(self, game: Game, mine: Pictures, theirs: Pictures) -> Bool {
  @deals == mine.members().size * theirs.members().size
    and (every rating in @ratings { rating.is_right(game, mine, theirs) })
    and every question in 0..game.questions.size { covers(@ratings, game, question, mine) }
}

pub spec fn covers(ratings: [Rating], game: Game, question: Int, mine: Pictures) -> Bool {
  require 0 <= question < game.questions.size

  not divides(game.questions[question].describes.members(), mine.members())
    or any rating in ratings { rating.question == question }
}

// Both players have at least two pictures left.
pub fn Advice.of<n>(game: Game, edit crew: Crew<n>, mine: Pictures, theirs: Pictures) -> Advice {
  spec was_right = (old crew).is_sound_for(game.deck) and is_position(game.deck, mine, theirs)
  claim if was_right { result.is_right(game, mine, theirs) }
  claim result.is_behind == (theirs.members().size < mine.members().size)

  var raters = List<Rater<n>>()
  for solver in take crew.take_solvers() { raters.push(Rater { solver, ratings: [] }) }

  // Each core has a fixed share of the questions, as no proof can follow `Crew.map`.
  cores = raters.size
  prove if was_right {
    cores > 0 and every rater in raters { rater.solver.is_sound_for(game.deck) }
  }

  raters.parallel_each((core, edit rater) => {
    invariant raters.size == cores
    invariant every at, each in raters {
      not was_right
        or if at < core {
          is_share(each.ratings, at, cores, game, mine, theirs)
        } else {
          each.solver.is_sound_for(game.deck)
        }
    }

    rater.ratings = rate_share(game, edit rater.solver, core, cores, mine, theirs)
  })

  var ratings = raters.flat_map(rater => rater.ratings)
  proof if was_right { shares_add_up(raters, game, mine, theirs) }
  for rater in take raters { crew.take_back(take rater.solver) }
  ratings.sort_by(rating => (-rating.wins, rating.question))
  Advice { deals: mine.count() * theirs.count(), is_behind: theirs.count() < mine.count(), ratings }
}

// A core's solver, and the ratings that it has found.
data Rater<n> { solver: Solver<n>, ratings: List<Rating> }

fn rate_share<n>(
  game: Game,
  edit solver: Solver<n>,
  core: Int,
  cores: Int,
  mine: Pictures,
  theirs: Pictures,
) -> List<Rating> {
  require cores > 0
  spec was_right = (old solver).is_sound_for(game.deck) and is_position(game.deck, mine, theirs)
  claim if was_right { is_share(result, core, cores, game, mine, theirs) }

  var ratings = List<Rating>()
  for question in 0..game.questions.size {
    invariant if was_right { solver.is_sound_for(game.deck) }
    invariant if was_right {
      every rating in ratings { rating.is_right(game, mine, theirs) }
    }

    invariant every earlier in 0..question {
      earlier % cores != core or covers(ratings, game, earlier, mine)
    }

    if question % cores != core { continue }
    if rate(game, edit solver, question, mine, theirs) is some(rating) { ratings.push(rating) }
  }

  ratings
}

fn rate<n>(
  game: Game,
  edit solver: Solver<n>,
  question: Int,
  mine: Pictures,
  theirs: Pictures,
) -> Rating? {
  require 0 <= question < game.questions.size
  spec word = game.questions[question].describes.members()
  spec was_right = (old solver).is_sound_for(game.deck) and is_position(game.deck, mine, theirs)
  claim (result is not none) == divides(word, mine.members())
  claim if result is some(rating) { rating.question == question }
  claim if was_right { solver.is_sound_for(game.deck) }
  claim if was_right and result is some(rating) { rating.is_right(game, mine, theirs) }

  (yes, no) = mine.divided(game.questions[question].describes)
  if yes.count() == 0 or no.count() == 0 { return none }
  after_yes = shape_of(proof_only(game), edit solver, yes)
  after_no = shape_of(proof_only(game), edit solver, no)
  rival = shape_of(proof_only(game), edit solver, theirs)
  (small, large) = if yes.count() <= no.count() {
    (after_yes, after_no)
  } else {
    (after_no, after_yes)
  }

  proof if was_right {
    shapes_win_alike(game.deck, theirs, yes, solver.hand(rival), solver.hand(after_yes))
    shapes_win_alike(game.deck, theirs, no, solver.hand(rival), solver.hand(after_no))
  }

  won = solver.wins_after(Split { small, large }, rival)
  Rating { question, yes: yes.count(), no: no.count(), wins: won }
}

// No word of the deck has a higher winning chance than a recommended question, and that's the
// chance that best play gives.
pub proof fn recommended_is_best(
  advice: Advice,
  game: Game,
  mine: Pictures,
  theirs: Pictures,
  best: Rating,
) {
  spec (words, left) = (game.deck.descriptions(), mine.members())

  require is_position(game.deck, mine, theirs), advice.is_right(game, mine, theirs)
  require advice.recommended().has(best)

  claim every word in words {
    if divides(word, left) {
      deals_won_by(word, words, left, theirs.members()) <= best.wins
    }
  }

  claim best.wins == deals_won(words, left, theirs.members())

  prove advice.ratings.has(best) and best.is_right(game, mine, theirs)
  prove every at, word in words {
    if divides(word, left) {
      deals_won_by(word, words, left, theirs.members()) <= best.wins
    }
  } by {
    question = question_for(game, at, mine, theirs)
    prove covers(advice.ratings, game, question, mine)
  }

  is_a_word(game, best.question)
  the_most_is_won(words, left, theirs.members(), game.questions[best.question].describes.members())
}

pub fn Advice.recommended(self) -> List<Rating> {
  claim not result.is_empty()
  claim every rating in result { @ratings.has(rating) }
  claim every rating in @ratings {
    result.has(rating) == @ratings.all(other => other.wins <= rating.wins)
  }

  most = @most_wins()
  @ratings.filter(rating => rating.wins == most)
}

// A player who is behind has to gamble if none of the most even questions is a best one.
pub fn Advice.is_gamble(self) -> Bool {
  @is_behind and @recommended().all(best => @ratings.any(other => other.gap() < best.gap()))
}

pub fn Advice.chance(self) -> Chance {
  claim every best in @recommended() { result.numerator * @deals == best.wins * result.denominator }

  Chance.of(@most_wins(), @deals)
}

pub fn Advice.chance_after(self, rating: Rating) -> Chance {
  claim result.numerator * @deals == rating.wins * result.denominator

  Chance.of(rating.wins, @deals)
}

fn shape_of<n>(game: ProofOnly<Game>, edit solver: Solver<n>, pictures: Pictures) -> Shape {
  spec was_right = (old solver).is_sound_for(game.deck) and game.deck.has_all(pictures)
  claim if was_right {
    solver.is_sound_for(game.deck) and solver.follows(old solver)
  }

  claim if was_right {
    result.is_in(solver.shapes.hands) and stands_for(solver.hand(result), game.deck, pictures)
  }

  set = Mask<n>.of(pictures)
  stand_in = solver.shapes.questions.stand_in(set)
  proof if was_right {
    stand_in_plays_alike(game, solver.shapes.questions, pictures, set, stand_in)
  }

  shape = solver.shapes.shape_of(stand_in)
  proof alike_in_turn(
    solver.shapes.hand_of(stand_in),
    solver.hand(shape),
    :real(game.deck.descriptions(), pictures.members()),
  )
  shape
}

fn Advice.most_wins(self) -> Int {
  best = @ratings.max_by(rating => rating.wins) else panic("there's always a rating")
  best.wins
}

fn Rating.gap(self) -> Int { (@yes - @no).abs() }
