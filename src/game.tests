import ../test/helpers { game_from }

fn question_names(text: Str) -> List<Text> {
  game = game_from(text)
  List.filled_by(game.questions.size, question => game.question_name(question))
}

test "synonyms and opposites are merged, and words that divide nothing are left out" {
  text = """
    words: happy, person, hat, sad, cap, beard
    Anna: person, happy, hat, cap
    Ben: person, happy
    Cleo: person, sad
    """
  expect question_names(text) == ["happy / sad", "hat / cap"]
  game = game_from(text)
  expect game.question_of(3) == 0 and game.question_of(4) == 1
  expect game.question_of(1) is none and game.question_of(5) is none
}

test "each group of look-alikes is reported once" {
  deck = Deck.parse("a: hat\nb:\nc: hat\nd: beard\ne:\nf: hat")
  expect Game.new(deck) fails LookAlikes { groups: [[0, 2, 5], [1, 4]] }
  expect game_from("a:\nb:") fails LookAlikes { groups: [[0, 1]] }
}
