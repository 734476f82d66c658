import ../test/helpers { game_from }
import ./shape { ideal }

test "a question is returned only if nothing else separates the pair" {
  text = "a: hat, tall\nb: hat\nc: tall\nd:\ne: cat\nf: dog"
  questions = Questions<1>.of(game_from(text))
  expect only_question_between(questions, 0, 2) == 0 and only_question_between(questions, 0, 1) == 1
  expect only_question_between(questions, 3, 4) == 2
  expect only_question_between(questions, 0, 3) is none
    and only_question_between(questions, 4, 5) is none
}

// The rival finds one of their three pictures at once, and either of the others a turn later.
test "the endgames against three pictures" {
  expect Endgame.of(:mine, 2, ideal(3)) == Endgame { least: 6, most: 6 }
  expect Endgame.of(:rival, 2, ideal(3)) == Endgame { least: 4, most: 4 }
  expect Endgame.of(:mine, 3, ideal(3)) == Endgame { least: 4, most: 9 }
  expect Endgame.of(:rival, 3, ideal(3)) == Endgame { least: 0, most: 6 }
}
