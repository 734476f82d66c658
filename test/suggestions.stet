// Makes every change that could be suggested, as a teacher would, and solves each changed deck from
// scratch. The program has to suggest the best of each kind, and say just what it does.
import random
import ../src/asked_range { AskedRange }
import ../src/chance { Chance }
import ../src/changes { Change, Suggestion }
import ../src/crew { Crew }
import ../src/solver { Solver }
import ./checks { compare, game_of }
import ./decks { Recipe }
import ./plain_walk
import ./reference { Grid, Reference }

// Each recipe is tried with this many seeds, and test/reference.stet solves all the changed decks.
const recipes: List<(Recipe, Int)> = [
  // Small decks are cheap, and their changes often harm other words.
  (Recipe { size: 6, extras: 5, percent: 40 }, 150),
  (Recipe { size: 9, extras: 6, percent: 35 }, 60),
  (Recipe { size: 14, features: [2, 3], extras: 5, percent: 25 }, 4),
  (Recipe { size: 20, features: [2, 4, 3], extras: 2, percent: 25 }, 1),
  (Recipe { size: 12, extras: 12, percent: 15 }, 4),
  (Recipe { size: 10, nouns: 10 }, 1),
  (Recipe { size: 11, features: [3], nouns: 10 }, 4),
  (Recipe { size: 12, extras: 3, percent: 33, nouns: 9 }, 3),
  (Recipe { size: 24, features: [2, 3, 4] }, 1),
]

// That would take minutes for these. So it only solves the decks that the best changes make, and
// the others get the program's own full walk, which test/classroom.stet compares with it.
const large_recipes: List<(Recipe, Int)> = [
  (Recipe { size: 24, features: [2, 5, 3], extras: 4, percent: 20 }, 1),
  (Recipe { size: 36, features: [2, 4, 3], extras: 4, percent: 30 }, 1),
  (Recipe { size: 48, features: [2, 4, 3], extras: 3, percent: 40 }, 1),
  (Recipe { size: 20, extras: 14, percent: 12 }, 1),
  (Recipe { size: 18, features: [2, 3], extras: 1, percent: 50, nouns: 10 }, 1),
  // The first of these has just room in one limb for another picture, and the other hasn't.
  (Recipe { size: 63, extras: 8, percent: 40 }, 1),
  (Recipe { size: 64, extras: 8, percent: 40 }, 1),
]

// For these, test/plain_walk.stet takes the reference's place.
const noun_recipes: List<(Recipe, Int)> = [
  (Recipe { size: 24, extras: 4, percent: 33, nouns: 24 }, 2),
  (Recipe { size: 24, features: [5], nouns: 24 }, 1),
  (Recipe { size: 36, extras: 8, percent: 33, nouns: 36 }, 1),
]

data Solved { first_player: Chance, ranges: List<AskedRange> }

fn by_reference(grid: Grid) -> Solved {
  var reference = Reference(grid)
  first_player = Chance.of(reference.opening_wins(), grid.size * grid.size)
  Solved { first_player, ranges: checks.ranges(grid, edit reference) }
}

fn by_full_walk(grid: Grid) -> Solved {
  game = game_of(grid)
  var solver = Solver<2>(game)
  measured = asked_range.measure(game, edit solver)
  start = solver.shapes.shape_of(solver.shapes.questions.all)
  Solved {
    first_player: Chance.of(solver.wins(start, start), grid.size * grid.size),
    ranges: List.filled_by(grid.describes.size, word => asked_range.of_word(game, measured, word)),
  }
}

fn by_plain_walk(grid: Grid) -> Solved {
  Solved { ..by_full_walk(grid), ranges: plain_walk.ranges(game_of(grid)) }
}

// Lists the changes of each kind.
fn all_changes(grid: Grid, word: Int) -> List<List<Change>> {
  words = List.filled_by(grid.describes.size, other => other)
  var drops = List<Change>()
  for other, answers in grid.describes {
    if answers.has(true) and answers.has(false) and not grid.is_same_question(other, word) {
      drops.push_unique(:drop(words.filter(wording => grid.is_same_question(other, wording))))
    }
  }

  flips = grid.everyone().map(picture => Change.flip(picture))
  [flips, grid.everyone().map(picture => Change.add_near_copy(picture)), drops]
}

// Returns none if NOTES.md rules the change out. A dropped word keeps its place.
fn changed_grid(grid: Grid, word: Int, change: Change) -> Grid? {
  var changed = copy grid
  match change {
    :flip(picture) => {
      changed.describes[word][picture] = not grid.describes[word][picture]
      for other in 0..grid.describes.size {
        if other != word and changed.is_same_question(other, word) { return none }
      }
    }
    :add_near_copy(picture) => {
      changed.size += 1
      for other, answers in grid.describes {
        changed.describes[other].push(answers[picture] != (other == word))
      }
    }
    :drop(words) => for dropped in words { changed.describes[dropped].fill(false) }
  }

  if changed.has_look_alikes() { none } else { changed }
}

// This is 0 for a useless word, 1 for an optional one and 2 for a needed one.
fn score(asked: AskedRange) -> Int {
  Int(asked.least.numerator > 0) + Int(asked.most.numerator > 0)
}

// Returns none if the change doesn't improve the word's verdict.
fn effect(word: Int, change: Change, before: Solved, after: Solved) -> Suggestion? {
  if score(after.ranges[word]) <= score(before.ranges[word]) { return none }
  harmed = List
    .filled_by(before.ranges.size, other => other)
    .filter(other => score(after.ranges[other]) < score(before.ranges[other]))
  Suggestion { change, asked: after.ranges[word], first_player: after.first_player, harmed }
}

// The most helpful suggestion has the lowest rank. Every chance is a whole number of `parts`.
fn rank(suggestion: Suggestion, parts: Int) -> (Int, Int, Int, Int) {
  AskedRange { least, most } = suggestion.asked
  (
    -score(suggestion.asked),
    suggestion.harmed.size,
    -least.numerator * (parts / least.denominator),
    -most.numerator * (parts / most.denominator),
  )
}

fn best_changes<E>(
  grid: Grid,
  word: Int,
  before: Solved,
  solve: fn(Grid) -> Solved fails E,
) -> List<Suggestion> {
  parts = 2 * (grid.size * (grid.size + 1)).pow(2)
  best = all_changes(grid, word).filter_map(kind => {
    helpful = kind.filter_map(change => {
      changed = try changed_grid(grid, word, change)
      effect(word, change, before, solve(changed))
    })

    copy helpful.sorted_by(suggestion => rank(suggestion, parts)).first()
  })

  best.sorted_by(suggestion => rank(suggestion, parts))
}

// It tries the word that describes nobody, and the first and the last optional word. One crew does
// them all, as in a report. Every change is solved by `quickly`, and the best ones by `surely` too.
fn check_deck<n, E>(
  grid: Grid,
  quickly: fn(Grid) -> Solved fails E,
  surely: fn(Grid) -> Solved fails E,
) {
  (game, before) = (game_of(grid), surely(grid))
  var crew = Crew<n>(game, cores: 3), words: List<Int> = [grid.describes.size - 1]
  if before.ranges.find_where(asked => score(asked) == 1) is some(word) { words.push(word) }
  if before.ranges.find_last_where(asked => score(asked) == 1) is some(word) {
    words.push_unique(word)
  }

  for word in words {
    found = changes.suggest(game, edit crew, before.ranges.map(asked => asked.verdict()), word)
    compare(grid, "w{word}", found, best_changes(grid, word, before, quickly))
    for suggestion in found {
      changed = changed_grid(grid, word, suggestion.change) else panic("it's one of the best")
      after = surely(changed)
      expected = effect(word, suggestion.change, before, after) else fail checks.Disagreement {}
      compare(grid, "a change for w{word}", suggestion, expected)
    }
  }
}

fn check_decks<E>(
  kinds: [(Recipe, Int)],
  quickly: fn(Grid) -> Solved fails E,
  surely: fn(Grid) -> Solved fails E,
) {
  for (recipe, seeds) in kinds {
    for seed in 0..seeds {
      var rng = random.new(u64(seed))
      grid = recipe.grid(edit rng)
      if grid.size < 64 {
        check_deck<1>(grid, quickly, surely)
      } else {
        check_deck<2>(grid, quickly, surely)
      }
    }
  }
}

fn main() {
  check_decks(recipes, by_reference, by_reference)
  check_decks(large_recipes, by_full_walk, by_reference)
  check_decks(noun_recipes, by_full_walk, by_plain_walk)
}
