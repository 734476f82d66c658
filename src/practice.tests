import ../test/helpers { game_from }
import ./asked_range
import ./plain { Grid, Model }

type PlainSize = Int where 2 <= it <= 8

fn uses_in(text: Str) -> List<LongChance> { uses<2>(game_from(text)) }

fn expect_plain_uses(grid: Grid) {
  var model = Model { grid }
  expect uses_in(grid.file()).map(use => "{use}") == model.uses().map(use => "{use}")
}

test "each word is used as much as in the plain version" (seed: u32, size: PlainSize) {
  set_time_limit(120s)
  expect_plain_uses(plain.sample(seed, size, 4))
}

test "uses are the plain version's when pictures can trade places" (seed: u32) {
  set_time_limit(120s)
  expect_plain_uses(plain.sample_with_nouns(seed, 2 + Int(seed % 5)))
}

test "a use is within the report's range, and is 0 only if the word is useless" (
  seed: u32,
  has_nouns: Bool,
) {
  size = 2 + Int(seed % 13)
  grid = if has_nouns { plain.sample_with_nouns(seed, size) } else { plain.sample(seed, size, 6) }
  game = game_from(grid.file())
  var solver = Solver<1>(game)
  ranges = asked_range.measure(game, edit solver)
  for word, use in uses<1>(game) {
    range = asked_range.of_word(game, ranges, word)
    [least, most] = [range.least, range.most].map(
      end => LongChance.of(whole_number(end.numerator), whole_number(end.denominator))
    ) else panic("there are two")
    expect not least.is_above(use) and not use.is_above(most)
    expect (use == LongChance.zero()) == (range.verdict() == :useless)
  }
}

// The first player asks hat or happy, and then the other, or glasses if it tells Anna from Ben. The
// second gambles on glasses, and wins a quarter of the games before the first can ask again.
test "a deck that was worked out by hand" {
  text = "Anna: hat, happy, glasses, person\nBen: hat, person\nCleo: happy, person\nDev: person"
  expect uses_in(text).map(use => "{use}") == ["25/64", "25/64", "19/32", "0"]
}

test "a picture with no noun isn't taken for a twin" {
  expect uses_in("a:\nb: bee\nc: cat").map(use => "{use}") == ["19/36", "19/36"]
}

// Each question finds one card, until the last tells two apart. So a player asks a kth question if
// neither secret has been found by then, and each noun gets an equal share of those.
test "flash cards with just a noun each follow a formula" {
  cards = each(3, 20, 48, 70)
  deals = List
    .filled_by(cards - 1, asked => {
      left = cards - asked
      left * left + left * (left - 1) * Int(left > 2)
    })
    .sum()
  expected = LongChance.of(whole_number(deals), whole_number(2 * cards.pow(3)))
  text = List.filled_by(cards, card => "card{card}: noun{card}\n").join("")
  expect uses_in(text) == List.filled(cards, expected)
}
