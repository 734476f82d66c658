import ../test/helpers { game_from }
import ./plain { Grid, Model, SmallSize }
import ./questions { Questions }
import ./shapes { Shapes }

fn ranges_by_word(text: Str, patience: Int = 16) -> List<AskedRange> {
  game = game_from(text)
  var solver = Solver<2>(game)
  solver.shapes = Shapes(Questions<2>.of(game), patience)
  ranges = measure(game, edit solver)
  List.filled_by(game.deck.words.size, word => of_word(game, ranges, word))
}

fn expect_plain_ranges(grid: Grid, patience: Int) {
  var model = Model { grid }
  for word, range in ranges_by_word(grid.file(), patience) {
    (least, most) = model.asked_range(word)
    expect range.least == Chance.of(least.top, least.bottom)
    expect range.most == Chance.of(most.top, most.bottom)
  }
}

test "each word is asked as often as in the plain version" (
  seed: u32,
  size: SmallSize,
  is_patient: Bool,
) {
  set_time_limit(120s)  // The plain version is slow on ten pictures.
  expect_plain_ranges(plain.sample(seed, size, 4), Int(is_patient))
}

test "ranges are the plain version's when pictures can trade places" (seed: u32, is_patient: Bool) {
  expect_plain_ranges(plain.sample_with_nouns(seed, 4 + Int(seed % 3)), Int(is_patient))
}

test "the order of the pictures doesn't matter, even across limbs" {
  describes = List.filled_by(7, bit => List.filled_by(70, picture => (picture >> bit) & 1 == 1))
  expect ranges_by_word(Grid { size: 70, describes }.file())
    == ranges_by_word(Grid { size: 70, describes: describes.map(word => word.reversed()) }.file())
}

// The first player halves her pictures with hat or happy, so the second has to gamble on glasses,
// which wins a quarter of the time. Otherwise the first asks again, and if her first answer was yes
// she may use glasses too.
test "a deck that was worked out by hand" {
  text = """
    words: hat, happy, glasses, person
    Anna: person, hat, happy, glasses
    Ben: person, hat
    Cleo: person, happy
    Dev: person
    """
  expect ranges_by_word(text).map(range => "{range.least} to {range.most}, {range.verdict().name}")
    == ["3/16 to 1/2, needed", "3/16 to 1/2, needed", "1/2 to 11/16, needed", "0 to 0, useless"]
}
