import ../test/helpers { game_from }
import ./asked_range { AskedRange }
import ./plain { Grid, Model, SmallSize }

fn expect_tallies(grid: Grid, expected: fn(Int) -> AskedRange) {
  game = game_from(grid.file())
  var solver = Solver<1>(game), crew = Crew<1>(game, cores: 2)
  judged = verdicts(game, edit crew)
  for index, word in game.deck.words {
    AskedRange { least, most } = expected(index)
    expect judged[index] == AskedRange { least, most }.verdict()
    describes = Mask<1>.of(word.describes)
    expect is_asked(edit solver, describes, :least) == (least.numerator > 0)
    expect is_asked(edit solver, describes, :most) == (most.numerator > 0)
    expect not falls_short(edit solver, describes, least)
    expect chance(edit solver, describes, :least) == least
    expect chance(edit solver, describes, :most) == most
  }
}

test "a word is asked as often as in the plain version" (
  seed: u32,
  size: SmallSize,
  has_nouns: Bool,
) {
  set_time_limit(120s)  // The plain version is slow on ten pictures.
  grid = if has_nouns {
    plain.sample_with_nouns(seed, min(size, 6))
  } else {
    plain.sample(seed, size, 4)
  }

  var model = Model { grid }
  expect_tallies(grid, word => {
    (least, most) = model.asked_range(word)
    AskedRange { least: Chance.of(least.top, least.bottom), most: Chance.of(most.top, most.bottom) }
  })
}

test "in a larger deck, it's asked as often as the full walk says" (seed: u32, has_nouns: Bool) {
  size = 8 + Int(seed % 11)
  grid = if has_nouns { plain.sample_with_nouns(seed, size) } else { plain.sample(seed, size, 4) }
  game = game_from(grid.file())
  var solver = Solver<1>(game)
  ranges = asked_range.measure(game, edit solver)
  expect_tallies(grid, word => asked_range.of_word(game, ranges, word))
}

// Hat is asked in at least 3/16 of the games.
test "a word falls short of a target that one way of breaking ties misses" {
  game = game_from("Anna: hat, happy, glasses\nBen: hat\nCleo: happy\nDev:")
  var solver = Solver<1>(game)
  hat = Mask<1>.of(game.deck.words[0].describes)
  expect falls_short(edit solver, hat, Chance.of(1, 5))
    and not falls_short(edit solver, hat, Chance.of(3, 16))
}
