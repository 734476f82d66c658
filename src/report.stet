// The text that the teacher reads.
import ./deck { Deck }
import ./game { Game, LookAlikes }

pub fn look_alikes(deck: Deck, found: LookAlikes) -> Text {
  var text = "No question separates these pictures, so some games could never be finished:\n"
  for group in found.groups { text += "  {picture_names(deck, group)}\n" }
  text + "Add words that tell them apart, or keep only one picture of each group.\n"
}

pub fn heading(game: Game) -> Text {
  words = game.deck.words.size.with_noun("word", "words")
  questions = game.questions.size.with_noun("different question", "different questions")
  "{game.deck.pictures.size} pictures, {words}, {questions}.\n"
}

fn picture_names(deck: Deck, pictures: [Int]) -> Text {
  pictures.map(picture => deck.pictures[picture]).join(", ")
}
