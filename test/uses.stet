// Compares each word's use with that of test/reference.stet, which follows both players' real
// pictures, and with the range in the report.
import big { Nat }
import random
import ../src/asked_range
import ../src/chance { Chance }
import ../src/long_chance { LongChance }
import ../src/practice
import ../src/solver { Solver }
import ./checks { compare, game_of }
import ./decks { Recipe }
import ./reference { Grid, Reference, prime }

// Each recipe is tried with this many seeds.
const recipes: List<(Recipe, Int)> = [
  (Recipe { size: 11, extras: 6, percent: 30 }, 200),
  (Recipe { size: 15, extras: 7, percent: 30 }, 50),
  // Faces.
  (Recipe { size: 24, features: [2, 5, 3, 3], extras: 11, percent: 20 }, 1),
  (Recipe { size: 48, features: [2, 4, 3], extras: 5, percent: 30 }, 1),
  // Rare words, which leave many ties.
  (Recipe { size: 20, extras: 12, percent: 12 }, 5),
  // Nouns, which make twins.
  (Recipe { size: 8, nouns: 7 }, 1),
  (Recipe { size: 9, features: [3], nouns: 8 }, 10),
  (Recipe { size: 16, extras: 4, percent: 33, nouns: 13 }, 4),
  // Most mixes of some features, whose large sets have stand-ins too.
  (Recipe { size: 14, features: [4, 4] }, 5),
  (Recipe { size: 34, features: [3, 3, 4] }, 1),
  // This needs a second limb.
  (Recipe { size: 70, extras: 8, percent: 40, nouns: 2 }, 1),
]

// The reference can't solve these.
const hard_recipes: List<(Recipe, Int)> = [
  (Recipe { size: 48, features: [2, 5, 3, 3], extras: 11, percent: 20 }, 10),
  (Recipe { size: 48, extras: 8, percent: 33, nouns: 48 }, 10),
  (Recipe { size: 30, features: [5], nouns: 30 }, 3),
  (Recipe { size: 48, nouns: 48 }, 1),
]

fn residue(digits: Str) -> Int {
  var number = 0
  for digit in digits.bytes { number = (10 * number + Int(digit - '0')) % prime }
  number
}

fn check_fractions(grid: Grid, uses: [LongChance]) {
  var reference = Reference(grid)
  for word, expected in reference.uses() {
    printed = "{uses[word]}"
    (top, bottom) = printed.cut('/')
    found = residue(top)
    compare(grid, "w{word}'s {printed}", found, expected * residue(bottom else "1") % prime)
  }
}

fn long(short: Chance) -> LongChance {
  LongChance.of(Nat.from_u64(u64(short.numerator)), Nat.from_u64(u64(short.denominator)))
}

fn check_ranges(grid: Grid, uses: [LongChance]) {
  game = game_of(grid)
  var solver = Solver<2>(game)
  ranges = asked_range.measure(game, edit solver)
  for word, use in uses {
    range = asked_range.of_word(game, ranges, word)
    is_outside = long(range.least).is_above(use) or use.is_above(long(range.most))
    compare(grid, "w{word}'s {use} being outside {range}", is_outside, false)
    compare(grid, "w{word} being unused", use == LongChance.zero(), range.verdict() == :useless)
  }
}

fn main() {
  for at, (recipe, seeds) in recipes + hard_recipes {
    for seed in 0..seeds {
      var rng = random.new(u64(seed))
      grid = recipe.grid(edit rng)
      uses = practice.uses<2>(game_of(grid))
      check_ranges(grid, uses)
      if at < recipes.size { check_fractions(grid, uses) }
    }
  }
}
