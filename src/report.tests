import ../test/helpers { game_from }
import ./advice { Rating }

// No deck is known that favors the second player, so these chances are made up.
test "the advantage goes to whoever has the higher chance" {
  game = game_from("Anna: hat\nBen:")
  (wins, line) = each(
    (1, "The second player's advantage is 1/2 (50%)."),
    (2, "Neither player has an advantage."),
    (4, "The first player's advantage is 1 (100%)."),
  )
  opening = Advice {
    deals: 4,
    is_behind: false,
    ratings: [Rating { question: 0, yes: 1, no: 1, wins }],
  }

  expect advantage(game, opening).lines()[1] == line
}

test "it says so when no change helps" {
  expect suggestions(Deck.parse("Anna: hat\nBen:"), 0, :optional, [])
    == "\n'hat' is optional. No change to one picture or one question was found that helps.\n"
}
