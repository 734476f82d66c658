// Compares the program's answers with those of test/reference.stet, on decks of classroom size. It
// compares numbers, so the report's wording doesn't matter. It's a script so that it's optimized,
// and so that the crew's solvers really run at the same time.
import random
import ../src/advice { Advice }
import ../src/asked_range { AskedRange }
import ../src/crew { Crew }
import ../src/mask { Mask }
import ../src/questions { Questions }
import ../src/shapes { Shapes }
import ../src/tally
import ./checks { compare, game_of }
import ./decks { Recipe }
import ./helpers { packed }
import ./plain_walk
import ./reference { Grid, Reference }

// Each recipe is tried with this many seeds.
const recipes: List<(Recipe, Int)> = [
  // Small decks are cheap, so there are enough of them to have rare positions.
  (Recipe { size: 11, extras: 6, percent: 30 }, 300),
  (Recipe { size: 15, extras: 7, percent: 30 }, 150),
  // Faces, as in the boxed game.
  (Recipe { size: 24, features: [2, 5, 3, 3], extras: 11, percent: 20 }, 1),
  (Recipe { size: 20, features: [2, 4, 3], extras: 5, percent: 25 }, 10),
  (Recipe { size: 36, features: [2, 5, 3], extras: 4, percent: 25 }, 2),
  (Recipe { size: 48, features: [2, 4, 3], extras: 5, percent: 30 }, 1),
  // Rare words, which leave many ties.
  (Recipe { size: 20, extras: 12, percent: 12 }, 15),
  (Recipe { size: 24, extras: 14, percent: 12 }, 2),
  (Recipe { size: 16, extras: 20, percent: 12 }, 4),
  // Nouns, which make twins.
  (Recipe { size: 15, nouns: 15 }, 1),
  (Recipe { size: 14, features: [4], nouns: 13 }, 15),
  (Recipe { size: 16, extras: 4, percent: 33, nouns: 13 }, 4),
  (Recipe { size: 20, features: [2, 3, 3], nouns: 8 }, 4),
  // Most mixes of some features, whose sets are merged from the start.
  (Recipe { size: 34, features: [3, 3, 4] }, 5),
  (Recipe { size: 48, features: [2, 2, 3, 4] }, 1),
  // The first of these fills a limb, and the other needs a second.
  (Recipe { size: 64, extras: 9, percent: 40 }, 2),
  (Recipe { size: 70, extras: 8, percent: 40, nouns: 2 }, 2),
]

// The reference can't solve these from the start, so it only gets their later positions.
const hard_recipes: List<Recipe> = [
  Recipe { size: 48, extras: 8, percent: 33, nouns: 48 },
  Recipe { size: 48, features: [2, 5, 3, 3], extras: 11, percent: 20 },
  Recipe { size: 30, extras: 30, percent: 12 },
  Recipe { size: 80, features: [6], extras: 4, percent: 40, nouns: 80 },
]

// The verdicts on these are compared with those of test/plain_walk.stet.
const noun_recipes: List<(Recipe, Int)> = [
  (Recipe { size: 24, extras: 4, percent: 33, nouns: 24 }, 10),
  (Recipe { size: 24, features: [2, 5, 3], extras: 4, percent: 20, nouns: 24 }, 10),
  (Recipe { size: 30, features: [5], nouns: 30 }, 5),
  (Recipe { size: 36, extras: 8, percent: 33, nouns: 36 }, 10),
  (Recipe { size: 48, extras: 8, percent: 33, nouns: 48 }, 5),
]

const most_left_in_hard_decks = 12

data Position { mine: List<Int>, theirs: List<Int> }

fn random_positions(grid: Grid, edit rng: random.Rng, most_left: Int) -> List<Position> {
  List.filled_by(30, _ => Position {
    mine: decks.random_set(grid, edit rng, most_left),
    theirs: decks.random_set(grid, edit rng, most_left),
  })
}

fn check_advice<n>(
  grid: Grid,
  edit crew: Crew<n>,
  edit reference: Reference,
  positions: [Position],
) {
  game = game_of(grid)
  for Position { mine, theirs } in positions {
    advice = Advice.of(game, edit crew, packed(mine, grid.size), packed(theirs, grid.size))
    ratings = advice.ratings.flat_map(
      rating => game.questions[rating.question].words.map(word => (word, rating.wins))
    )
    compare(grid, "{mine} against {theirs}", ratings.sorted(), reference.ratings(mine, theirs))
    compare(grid, "the deals", advice.deals, mine.size * theirs.size)
  }
}

fn check_ranges<n>(grid: Grid, edit crew: Crew<n>, expected: [AskedRange]) {
  game = game_of(grid)
  ranges = asked_range.measure(game, edit crew.solver())
  for word, asked in expected {
    compare(grid, "the range of w{word}", asked_range.of_word(game, ranges, word), asked)
    describes = Mask<n>.of(game.deck.words[word].describes)
    least = tally.chance(edit crew.solver(), describes, :least)
    most = tally.chance(edit crew.solver(), describes, :most)
    compare(grid, "the tally of w{word}", AskedRange { least, most }, asked)
  }

  verdicts = expected.map(asked => asked.verdict())
  compare(grid, "the report's verdicts", asked_range.verdicts(game, ranges), verdicts)
  compare(grid, "the tallied verdicts", tally.verdicts(game, edit crew), verdicts)
}

// With little patience, a solver merges sets in the middle of its searches.
fn check_deck<n>(grid: Grid, edit reference: Reference, positions: [Position], is_patient: Bool) {
  game = game_of(grid)
  var crew = Crew<n>(game, cores: 3)
  if not is_patient {
    crew.solver().shapes = Shapes(Questions<n>.of(game), patience: 1)
  }

  check_advice(grid, edit crew, edit reference, positions)
  check_ranges(grid, edit crew, checks.ranges(grid, edit reference))
}

fn main() {
  for (recipe, seeds) in recipes {
    for seed in 0..seeds {
      var rng = random.new(u64(seed))
      grid = recipe.grid(edit rng)
      var reference = Reference(grid)
      opening = Position { mine: grid.everyone(), theirs: grid.everyone() }
      positions = [opening] + random_positions(grid, edit rng, grid.size)
      for is_patient in [true, false] {
        if grid.size <= 64 { check_deck<1>(grid, edit reference, positions, is_patient) }
        check_deck<2>(grid, edit reference, positions, is_patient)
      }
    }
  }

  for (recipe, seeds) in noun_recipes {
    for seed in 0..seeds {
      var rng = random.new(u64(seed))
      grid = recipe.grid(edit rng)
      var crew = Crew<1>(game_of(grid), cores: 3)
      check_ranges(grid, edit crew, plain_walk.ranges(game_of(grid)))
    }
  }

  for recipe in hard_recipes {
    var rng = random.new(0)
    grid = recipe.grid(edit rng)
    var reference = Reference(grid), crew = Crew<2>(game_of(grid), cores: 3)

    // The solvers are full of what they learned from the opening, as they are in a report.
    all = packed(grid.everyone(), grid.size)
    _ = Advice.of(game_of(grid), edit crew, all, all)
    positions = random_positions(grid, edit rng, most_left_in_hard_decks)
    check_advice(grid, edit crew, edit reference, positions)
  }
}
