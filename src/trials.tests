import ../test/helpers { game_from }
import ./plain { Grid }

// Tries every redraw, and checks it against solving that deck by itself.
fn checked_trials(grid: Grid) -> Trials<1> {
  game = game_from(grid.file())
  var trials = Trials<1>()
  for word in 0..grid.describes.size {
    for picture, uses in trials.uses_after(game, word, grid.everyone()) {
      expect uses == redraw.attempt(game, word, picture).map(made => practice.uses<1>(made.1))
    }
  }

  trials
}

test "each redraw gets the uses of its own deck" (seed: u32, has_nouns: Bool) {
  set_time_limit(120s)
  size = 2 + Int(seed % 8)
  _ = checked_trials(
    if has_nouns {
      plain.sample_with_nouns(seed, size)
    } else {
      plain.sample_with_synonyms(seed, size)
    }
  )
}

// A card may lose its noun or its group, or gain another group, or a noun from its own or another.
test "the redraws of flash cards in groups make five games" {
  nouns = List.filled_by(12, own => List.filled_by(12, card => card == own))
  groups = List.filled_by(3, own => List.filled_by(12, card => card / 4 == own))
  expect checked_trials(Grid { size: 12, describes: nouns + groups }).solved.size == 5
}
