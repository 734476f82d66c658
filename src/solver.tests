import ../test/helpers { game_from, masked }
import ./mask { Mask }
import ./plain { Grid, Model, SmallSize, ratio }

fn opening_wins(grid: Grid) -> Int {
  game = game_from(grid.file())
  var solver = Solver<2>(game)
  start = solver.shapes.shape_of(Mask.of(game.deck.all_pictures()))
  solver.wins(start, start)
}

// Word w describes the first w pictures, so any number of pictures can be split off.
fn ladder(size: Int) -> Grid {
  Grid {
    size,
    describes: List.filled_by(size, word => List.filled_by(size, picture => picture < word)),
  }
}

// With no patience, the solver merges another set at each position.
fn expect_plain_chances(grid: Grid, patience: Int) {
  var model = Model { grid }
  _ = model.chance(grid.everyone(), grid.everyone())
  game = game_from(grid.file())
  var solver = Solver { ..Solver<1>(game), shapes: Shapes(Questions<1>.of(game), patience) }
  for (mine, theirs), chance in model.known {
    mover = solver.shapes.shape_of(masked(mine))
    rival = solver.shapes.shape_of(masked(theirs))
    expect ratio(solver.wins(mover, rival), deals(mover, rival)) == chance
  }
}

test "every position has the plain version's chance" (
  seed: u32,
  size: SmallSize,
  is_patient: Bool,
) {
  expect_plain_chances(plain.sample(seed, size, 4), Int(is_patient))
}

test "chances are the plain version's when pictures can trade places" (
  seed: u32,
  is_patient: Bool,
) {
  expect_plain_chances(plain.sample_with_nouns(seed, 4 + Int(seed % 4)), Int(is_patient))
}

test "if every question halves the pictures, the first player always wins" {
  bits = each(1..=7)
  size = 1 << bits
  describes =
    List.filled_by(bits, bit => List.filled_by(size, picture => (picture >> bit) & 1 == 1))
  expect opening_wins(Grid { size, describes }) == size * size
}

// With a word for each picture, a player needs 1, 2, … or n - 1 questions, and the last count
// covers two pictures. The first player wins unless she needs more than the second.
test "if every question names one picture, the race is pure luck" {
  size = each(2..=40)
  describes = List.filled_by(size, word => List.filled_by(size, picture => picture == word))
  needed = List.filled_by(size, picture => min(picture + 1, size - 1))
  expect opening_wins(Grid { size, describes })
    == needed.sum(first => needed.count(second => first <= second))
}

// Mihai Nica, "Optimal Strategy in 'Guess Who?': Beyond Binary Search", gives the chance when any
// question may be asked. With 2^k < n <= 2^(k + 1) pictures each, it's
// 1 - 2^k / n + (2 / 3) (4^k + 2) / n^2.
test "if any split can be made, the chance is the published one" {
  n = each(2, 3, 4, 5, 8, 9, 16, 17, 24, 33, 64, 65, 70)
  power = 1 << ((n - 1).bit_width() - 1)
  expect 3 * opening_wins(ladder(n)) == 3 * (n * n - power * n) + 2 * (power * power + 2)
}
