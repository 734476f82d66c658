import ../src/plain { Model, ratio }

test "the second solver agrees with the plain version" (seed: u32, has_nouns: Bool) {
  size = 2 + Int(seed % 6)
  grid = if has_nouns {
    plain.sample_with_nouns(seed, min(size, 6))
  } else {
    plain.sample(seed, size, 4)
  }

  var model = Model { grid }
  var reference = Reference(Grid { size: grid.size, describes: grid.describes })
  (everyone, deals) = (grid.everyone(), grid.size * grid.size)
  expect ratio(reference.opening_wins(), deals) == model.chance(everyone, everyone)
  for (mine, theirs) in model.known.keys() {
    ratings = reference.ratings(mine, theirs)
    expect ratings.map(((word, _)) => word) == grid.open_words(mine)
    for (word, wins) in ratings {
      expect ratio(wins, mine.size * theirs.size) == model.chance_after(word, mine, theirs)
    }
  }

  for word, Asked { least, most } in reference.asked_counts() {
    expect (ratio(least, 2 * deals), ratio(most, 2 * deals)) == model.asked_range(word)
  }
}
