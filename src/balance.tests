import ../test/helpers { game_from }
import ./deck { Deck }
import ./plain { Grid, LongRatio, Model }

// Returns the targets' uses and the targets, from the least used up.
fn plain_ranking(grid: Grid, targets: [Int]) -> List<(LongRatio, Int)> {
  var model = Model { grid }
  var ranking = List<(LongRatio, Int)>()
  for word, use in model.uses() {
    if targets.has(word) {
      ranking.insert(ranking.count(earlier => not earlier.0.is_above(use)), (use, word))
    }
  }

  ranking
}

fn is_plainly_better(a: [(LongRatio, Int)], b: [(LongRatio, Int)]) -> Bool {
  if a.is_empty() { return false }
  if a[0].0 == b[0].0 { is_plainly_better(a[1..], b[1..]) } else { a[0].0.is_above(b[0].0) }
}

// Returns the picture that the next step redraws, and the deck that it makes.
fn plain_step(
  grid: Grid,
  apart: [List<Int>],
  full: [List<Int>],
  targets: [Int],
  done: [Int],
) -> (Int, Grid)? {
  now = plain_ranking(grid, targets)
  for (_, word) in now {
    helpful = grid.everyone().filter_map(picture => {
      after = try grid.after_redraw(apart, full, word, picture)
      ranking = plain_ranking(after, targets)
      if done.has(picture) or not is_plainly_better(ranking, now) { return none }
      some((picture, after, ranking))
    })

    for (picture, after, ranking) in helpful {
      if not helpful.any(other => is_plainly_better(other.2, ranking)) { return (picture, after) }
    }
  }

  none
}

fn expect_plain_steps(given: Grid, seed: u32, named: [u8]) {
  var grid = copy given, done = List<Int>()
  apart = given.some_families(seed)
  words = grid.describes.size
  targets = if named.is_empty() {
    List.filled_by(words, word => word)
  } else {
    named.map(word => Int(word) % words)
  }

  game = game_from(grid.file() + plain.never_together_lines(apart))
  var balance = Balance<1>(game, targets)
  while plain_step(grid, apart, given.full_families(apart), targets, done)
      is some((picture, after)) {
    expect balance.step()?.picture == picture
    expect balance.game.deck.words == Deck.parse(after.file()).words
    expect balance.uses == practice.uses<1>(balance.game)
    expect "{balance.least_use()}" == "{plain_ranking(after, targets)[0].0}"
    grid = after
    done.push(picture)
  }

  expect balance.step() is none
}

test "each step is that of the plain version" (seed: u32, named: List<u8>) {
  set_time_limit(300s)  // The plain version solves every redraw.
  expect_plain_steps(plain.sample_with_synonyms(seed, 2 + Int(seed % 4)), seed, named)
}

test "each step is the plain version's when each picture has a color" (seed: u32, named: List<u8>) {
  set_time_limit(300s)
  expect_plain_steps(plain.sample(seed, 2 + Int(seed % 4), 1).with_colors(seed), seed, named)
}

test "a tie goes to the earlier word and the earlier picture, however the targets are named" {
  game = game_from("words: hat, happy, tie, cap\nA: hat, happy\nB: hat\nC: happy\nD:")
  var balance = Balance<1>(game, [3, 2, 3])
  expect balance.step() == Redraw { picture: 0, gained: [2], lost: [] }
}
