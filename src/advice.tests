import ../test/helpers { game_from, packed }
import ./plain { Model, SmallSize, ratio }

test "each word is rated and recommended as in the plain version" (seed: u32, size: SmallSize) {
  var model = Model { grid: plain.sample(seed, size, 4) }
  _ = model.chance(model.grid.everyone(), model.grid.everyone())
  game = game_from(model.grid.file())
  var crew = Crew<1>(game, cores: 2)
  for (mine, theirs) in model.known.keys().last_items(40) {
    advice = Advice.of(game, edit crew, packed(mine, size), packed(theirs, size))
    recommended = advice.recommended().flat_map(rating => game.questions[rating.question].words)
    expect recommended.sorted() == model.best_words(mine, theirs)
    rated = advice.ratings.flat_map(rating => game.questions[rating.question].words)
    expect rated.sorted() == model.grid.open_words(mine)
    for rating in advice.ratings {
      for word in game.questions[rating.question].words {
        expect ratio(rating.wins, advice.deals) == model.chance_after(word, mine, theirs)
      }
    }
  }
}

// Plays one game in which both follow the advice, and returns whether the first player wins.
fn first_wins(game: Game, edit crew: Crew<1>, secrets: [Int; 2]) -> Bool {
  var left = [game.deck.all_pictures(), game.deck.all_pictures()], turn = 0
  loop {
    advice = Advice.of(game, edit crew, left[turn], left[1 - turn])
    describes = game.questions[advice.recommended()[0].question].describes
    (yes, no) = left[turn].divided(describes)
    left[turn] = if describes.has(secrets[1 - turn]) { yes } else { no }
    if left[turn].list() == [secrets[1 - turn]] { return turn == 0 }
    turn = 1 - turn
  }
}

test "playing out every deal wins exactly the promised share" (seed: u32) {
  size = 2 + Int(seed % 15)
  game = game_from(plain.sample(seed, size, 8).file())
  var crew = Crew<1>(game, cores: 2), won = 0
  for first in 0..size {
    for second in 0..size {
      if first_wins(game, edit crew, [first, second]) { won += 1 }
    }
  }

  all = game.deck.all_pictures()
  expect Advice.of(game, edit crew, all, all).chance() == Chance.of(won, size * size)
}

// Each pair is a question's smaller side, out of 8 pictures, and the deals that it wins.
fn is_gamble_among(is_behind: Bool, questions: [(Int, Int)]) -> Bool {
  ratings = questions.map(((yes, wins)) => Rating { question: yes, yes, no: 8 - yes, wins })
  Advice { deals: 32, is_behind, ratings }.is_gamble()
}

test "it's a gamble only if the player is behind, and no evenest question is as good" {
  expect is_gamble_among(true, [(2, 9), (4, 8)])
  expect not is_gamble_among(false, [(2, 9), (4, 8)])
  expect not is_gamble_among(true, [(2, 9), (4, 9)])
  expect not is_gamble_among(true, [(2, 9), (1, 8)])
}
